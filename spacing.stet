// Keeps a part of the sample from showing twice close together.

part of quilt

// Draws from the candidates that spacing doesn't set aside for a place. `places` has the corners of
// the patches so far. Returns none if the place is crowded, which is when no candidate remains.
fn draw_spaced(
  stock: Stock,
  patches: [Patch],
  places: Places,
  at: Position,
  is_repair: Bool,
  count: Positive,
  edit rng: random.Rng,
) -> List<Candidate>? {
  if places.spacing == 0 { return stock.draw(count, edit rng) }

  neighbors = places.near(at).map(number => patches[number])
  drawn = stock.draw_where(count, edit rng, candidate => {
    // In a repair, the block itself still shows where it is in the picture.
    not (is_repair and places.are_near(candidate.corner, at))
      and not neighbors.any(patch => is_repeat(patch, candidate, at, places))
  })

  if drawn.is_empty() { none } else { drawn }
}

// Whether a candidate in this place would show more than half of a patch's block over again. It
// doesn't if each shared cell lands where the patch put it, since then it only continues the patch.
fn is_repeat(patch: Patch, candidate: Candidate, at: Position, places: Places) -> Bool {
  (first, second) = (patch.source, candidate.corner)
  (first_width, first_height) = patch.pose.block_size(patch.width, patch.height)
  (second_width, second_height) = candidate.pose.block_size(patch.width, patch.height)
  (left, right) = (max(first.x, second.x), min(first.x + first_width, second.x + second_width))
  (top, bottom) = (max(first.y, second.y), min(first.y + first_height, second.y + second_height))
  if right <= left or bottom <= top { return false }
  if 2 * (right - left) * (bottom - top) <= patch.width * patch.height { return false }

  for y in top..bottom {
    for x in left..right {
      one = patch.pose.landing(x - first.x, y - first.y, patch.width, patch.height)
      other = candidate.pose.landing(x - second.x, y - second.y, patch.width, patch.height)
      if not places.across.is_same(patch.at.x + one.x, at.x + other.x)
          or not places.down.is_same(patch.at.y + one.y, at.y + other.y) {
        return true
      }
    }
  }

  false
}
