import quilt { Grid, Options }
import random
import ./jobs { distance }

fn bricks(x: Int, y: Int) -> Int { (x + 2 * (y / 2)) % 4 + 4 * (y % 2) }

test "a hole in a regular pattern is restored exactly, even at an edge" (seed: Int) {
  var rng = random.new(seed)
  (left, top) = (rng.between(-4, 27), rng.between(-4, 21))
  holes = Grid<Bool>.filled_by(28, 22, (x, y) => left <= x < left + 9 and top <= y < top + 7)
  damaged = Grid<Int>.filled_by(28, 22, (x, y) => if holes.at(x, y) { 99 } else { bricks(x, y) })
  made = quilt.repair(damaged, holes, Options { patch_size: 5 }, edit rng, distance)
  expect made.grid == Grid<Int>.filled_by(28, 22, bricks) and made.worst_seams.is_empty()
  expect made.sources.map(source => source is not none) == holes
}

test "a repair copies neither the holes nor what's excluded, and keeps what's excluded" (
  seed: Int,
) {
  var rng = random.new(seed)
  picture = Grid<Int>.filled_by(16, 12, (_, _) => rng.below(50))
  holes = Grid<Bool>.filled_by(16, 12, (x, y) => 5 <= x < 9 and 4 <= y < 8)
  excluded = Grid<Bool>.filled_by(16, 12, (x, _) => x >= 11)
  made = quilt.repair(picture, holes, Options { patch_size: 4, excluded }, edit rng, distance)
  for index, source in made.sources.cells {
    expect (source is not none) == holes.cells[index]
    if source is some(from) {
      expect not holes.at(from.x, from.y) and from.x < 11
    } else {
      expect made.grid.cells[index] == picture.cells[index]
    }
  }
}

test "a repair needs masks that fit, and something to copy" {
  var rng = random.new(1)
  picture = Grid<Int>.filled(6, 4, 0)
  (fits, turned) = (Grid<Bool>.filled(6, 4, true), Grid<Bool>.filled(4, 6, true))
  options = Options { patch_size: 3 }
  expect quilt.repair(picture, turned, options, edit rng, distance) fails :mask_size_differs
  expect quilt.repair(
    picture,
    fits,
    Options { ..options, excluded: turned },
    edit rng,
    distance,
  ) fails :mask_size_differs
  expect quilt.repair(picture, fits, options, edit rng, distance) fails :no_room_for_patch(3, 3)
}
