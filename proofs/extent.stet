// Why a near place is never more than one district away.

part of extent

// The first and the last districts adjoin too, around the edge.
proof fn districts_adjoin(side: Side, one: Int, other: Int, reach: Size) {
  require reach > 0, 0 <= one < side.length, 0 <= other < side.length
  require side.distance(other, one) < reach

  spec apart = (side.district(other, reach) - side.district(one, reach)).abs()
  claim apart <= 1 or apart == side.district(side.length - 1, reach)

  (low, high) = (min(one, other), max(one, other))
  if high - low < reach {
    prove low / reach <= high / reach <= low / reach + 1
  } else {
    // They're near around the edge, so one is in the first district and the other in the last.
    prove low / reach == 0 and high / reach >= side.length / reach - 1
  }
}
