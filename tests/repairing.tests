import quilt { Grid, Options }
import random
import ./helpers { distance }

fn bricks(x: Int, y: Int) -> Int { (x + 2 * (y / 2)) % 4 + 4 * (y % 2) }

test "a hole in a regular pattern is restored exactly, even at an edge" (seed: Int) {
  var rng = random.new(seed)
  (left, top) = (rng.between(-4, 27), rng.between(-4, 21))
  holes = Grid<Bool>.filled_by(28, 22, (x, y) => left <= x < left + 9 and top <= y < top + 7)
  damaged = Grid<Int>.filled_by(28, 22, (x, y) => if holes.at(x, y) { 99 } else { bricks(x, y) })
  made = quilt.repair(damaged, holes, Options { patch_size: 5 }, edit rng, distance)
  expect made.grid == Grid<Int>.filled_by(28, 22, bricks) and made.worst_seams.is_empty()
  expect made.sources.map(source => source is not none) == holes
}

test "a repair copies neither the holes nor what's excluded, and keeps what's excluded" (
  seed: Int,
) {
  var rng = random.new(seed)
  picture = Grid<Int>.filled_by(16, 12, (_, _) => rng.below(50))
  holes = Grid<Bool>.filled_by(16, 12, (x, y) => 5 <= x < 9 and 4 <= y < 8)
  excluded = Grid<Bool>.filled_by(16, 12, (x, _) => x >= 11)
  made = quilt.repair(picture, holes, Options { patch_size: 4, excluded }, edit rng, distance)
  for index, source in made.sources.cells {
    expect (source is not none) == holes.cells[index]
    if source is some(from) {
      expect not holes.at(from.x, from.y) and from.x < 11
    } else {
      expect made.grid.cells[index] == picture.cells[index]
    }
  }
}

test "nothing that's made depends on what was in the holes, or in a part that's excluded" (
  seed: Int,
) {
  var rng = random.new(seed)
  picture = Grid<Int>.filled_by(20, 12, (_, _) => rng.below(50))
  holes = Grid<Bool>.filled_by(20, 12, (x, y) => 5 <= x < 9 and 4 <= y < 8)
  excluded = Grid<Bool>.filled_by(20, 12, (x, _) => x >= 13)
  is_hidden = holes.combine(excluded, (is_hole, is_excluded) => is_hole or is_excluded)
  other = picture.combine(is_hidden, (cell, hides) => if hides { 1000 } else { cell })

  options = Options { patch_size: 4, excluded }
  var twin = copy rng
  first = quilt.repair(picture, holes, options, edit rng, distance)
  second = quilt.repair(other, holes, options, edit twin, (a, b) => {
    if a == 1000 or b == 1000 { panic("a hole or an excluded cell was compared") }
    distance(a, b)
  })

  expect first == quilt.Quilt { ..second, grid: first.grid }
}

test "a repair blends into the excluded cells around a hole, since they stay in the output" (
  seed: Int,
) {
  var rng = random.new(seed)
  picture = Grid<Int>.filled_by(24, 12, bricks)
  holes = Grid<Bool>.filled_by(24, 12, (x, y) => 17 <= x < 21 and 4 <= y < 8)
  options = Options { patch_size: 5, excluded: Grid<Bool>.filled_by(24, 12, (x, _) => x >= 10) }
  made = quilt.repair(picture, holes, options, edit rng, distance)
  expect made.grid == picture
  expect made.sources.cells.all(source => (source?.x else 0) < 10)
}

// Mortar is 1 and brick is 0, so a single cell says little about where the courses run.
fn wall(x: Int, y: Int) -> Int { Int(y % 2 == 0 or (x + 2 * (y / 2)) % 4 == 0) }

test "a speck that survives in a hole doesn't put the pattern out of step" {
  var rng = random.new(each(0..5))
  picture = Grid<Int>.filled_by(60, 20, wall)
  holes = Grid<Bool>.filled_by(60, 20, (x, y) => x >= 20 and (x, y) != (50, 11))
  made = quilt.repair(picture, holes, Options { patch_size: 16 }, edit rng, distance)
  expect made.grid == picture and made.worst_seams.is_empty()
}

test "a wide overlap doesn't make one small hole slow to mend" {
  var rng = random.new(1)
  picture = Grid<Int>.filled_by(400, 400, bricks)
  holes = Grid<Bool>.filled_by(400, 400, (x, y) => x == 200 and y == 200)
  options = Options { patch_size: 129, overlap: 64, max_candidates: 100 }
  made = quilt.repair(picture, holes, options, edit rng, distance)
  expect made.grid == picture and made.patches.size == 1
}

// This fails by running out of steps, if the work for each intact cell grows with the patch.
test "a large picture with one small hole is quick to mend, whatever its shape and options" {
  var rng = random.new(1)
  (width, height, patch_size) = each((400, 400, 129), (100_000, 1, 30_001), (1, 100_000, 30_001))
  overlap = each(none, some(Size(patch_size / 2 - 1)), some(Size(patch_size / 2)))
  picture = Grid<Int>.filled_by(width, height, bricks)
  (left, top) = (rng.below(width), rng.below(height))
  holes = Grid<Bool>.filled_by(width, height, (x, y) => x == left and y == top)
  options = Options { patch_size, overlap, max_candidates: 100, wrap: each(:neither, :both) }
  made = quilt.repair(picture, holes, options, edit rng, distance)
  expect made.grid == picture and made.patches.size == 1
}
