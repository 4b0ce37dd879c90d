// Keeps a part of the sample from showing twice close together.

part of quilt

// Takes the follow-ons that spacing doesn't set aside for a place, and draws from the other
// candidates that remain. `places` has the corners of the patches so far. Returns none if the place
// is crowded, which is when no candidate remains.
fn draw_spaced(
  stock: Stock,
  follow_ons: Set<Candidate>,
  patches: [Patch],
  places: Places,
  at: Position,
  is_repair: Bool,
  count: Positive,
  edit rng: random.Rng,
) -> List<Candidate>? {
  spec spacing = spacing_of(places, is_repair)

  proved require places.has(at), places.corners.size == patches.size
  proved require every number, patch in patches { places.corners[number] == patch.at }
  proved require every candidate in follow_ons { stock.has(candidate) }
  claim if result is some(drawn) {
    stock.could_draw_beside(
      drawn,
      candidate => follow_ons.has(candidate),
      count,
      candidate => spacing.leaves(candidate, at, patches),
    )
  } else {
    every candidate: Candidate {
      if stock.has(candidate) { not spacing.leaves(candidate, at, patches) }
    }
  }

  if places.spacing == 0 { return stock.draw_beside(follow_ons, count, edit rng) }

  neighbors = places.near(at).map(number => patches[number])
  prove every patch in patches {
    places.has(patch.at) and places.are_near(patch.at, at) == spacing.are_near(patch.at, at)
  }

  prove every candidate: Candidate {
    spacing.leaves(candidate, at, patches) == spacing.leaves(candidate, at, neighbors)
  }

  drawn = stock.draw_beside_where(follow_ons, count, edit rng, candidate => {
    remains(candidate, at, neighbors, places, is_repair)
  })

  if drawn.is_empty() { none } else { drawn }
}

// The neighbors are the earlier patches that are near the place.
fn remains(
  candidate: Candidate,
  at: Position,
  neighbors: [Patch],
  places: Places,
  is_repair: Bool,
) -> Bool {
  spec spacing = spacing_of(places, is_repair)

  claim if places.spacing > 0 and every patch in neighbors { spacing.are_near(patch.at, at) } {
    result == spacing.leaves(candidate, at, neighbors)
  }

  // In a repair, the block itself still shows where it is in the picture.
  if is_repair and places.are_near(candidate.corner, at) { return false }
  not neighbors.any(patch => is_repeat(patch, candidate, at, places))
}

// Whether a candidate in this place would show more than half of a patch's block over again. It
// doesn't if each shared cell lands where the patch put it, since then it only continues the patch.
fn is_repeat(patch: Patch, candidate: Candidate, at: Position, places: Places) -> Bool {
  claim every is_repair: Bool {
    result == spacing_of(places, is_repair).repeats(patch, candidate, at)
  }

  (first, second) = (patch.source, candidate.corner)
  (first_width, first_height) = patch.pose.block_size(patch.width, patch.height)
  (second_width, second_height) = candidate.pose.block_size(patch.width, patch.height)
  (left, right) = (max(first.x, second.x), min(first.x + first_width, second.x + second_width))
  (top, bottom) = (max(first.y, second.y), min(first.y + first_height, second.y + second_height))
  if right <= left or bottom <= top { return false }
  if 2 * (right - left) * (bottom - top) <= patch.width * patch.height { return false }

  spec frame = frame_of(places)
  for y in top..bottom {
    invariant every row in top..y {
      every column in left..right { frame.lands_alike(column, row, patch, candidate, at) }
    }

    for x in left..right {
      invariant every column in left..x { frame.lands_alike(column, y, patch, candidate, at) }

      one = patch.pose.landing(x - first.x, y - first.y, patch.width, patch.height)
      other = candidate.pose.landing(x - second.x, y - second.y, patch.width, patch.height)
      if not places.across.is_same(patch.at.x + one.x, at.x + other.x)
          or not places.down.is_same(patch.at.y + one.y, at.y + other.y) {
        return true
      }
    }
  }

  false
}
