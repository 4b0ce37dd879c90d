// Why a near place is never more than one district away.

part of places

// The first and the last districts adjoin too, around the edge.
proof fn districts_adjoin(side: Side, one: Int, other: Int, spacing: Size) {
  require spacing > 0, 0 <= one < side.length, 0 <= other < side.length
  require side.distance(other, one) < spacing

  spec apart = (side.district(other, spacing) - side.district(one, spacing)).abs()
  claim apart <= 1 or apart == side.district(side.length - 1, spacing)

  (low, high) = (min(one, other), max(one, other))
  if high - low < spacing {
    prove low / spacing <= high / spacing <= low / spacing + 1
  } else {
    // They're near around the edge, so one is in the first district and the other in the last.
    prove low / spacing == 0 and high / spacing >= side.length / spacing - 1
  }
}
