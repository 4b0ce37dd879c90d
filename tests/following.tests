import quilt { Grid, Options, Position, Quilt }
import random
import ./jobs { distance }

fn counting(width: Size, height: Size = 1) -> Grid<Int> {
  Grid<Int>.filled_by(width, height, (x, y) => y * width + x + 1)
}

fn examined(made: Quilt<Int>) -> List<Size> { made.patches.map(patch => patch.examined) }

const one_drawn = Options { patch_size: 3, overlap: 1, max_candidates: 1, follow_ons: true }

// Extends 1, 2, … 100 to a row of six, with enough seeds for the first patch to take every block.
fn rows_of_six(options: Options) -> List<Quilt<Int>> {
  rows = List.filled_by(1000, seed => {
    var rng = random.new(seed)
    quilt.extend(counting(100), 6, 1, options, edit rng, distance)
  })

  expect Set.of(rows.map(made => made.patches[0].source)).size == 98
  rows
}

test "a row carries on from its first patch, until it would run off the sample's edge" {
  for made in rows_of_six(one_drawn) {
    first = made.patches[0].source.x
    if first <= 94 {
      expect made.grid.cells == List.filled_by(6, n => first + 1 + n)
      expect made.worst_seams.is_empty() and examined(made) == [1, 2, 2, 2, 2, 2]
    } else if first == 97 {
      expect examined(made)[..3] == [1, 2, 1]
    }
  }
}

test "a mirrored row carries on backward" {
  for made in rows_of_six(Options { ..one_drawn, poses: [:mirrored] }) {
    first = made.patches[0].source.x
    if first >= 3 {
      expect made.grid.cells == List.filled_by(6, n => first + 3 - n)
      expect made.worst_seams.is_empty()
    }
  }
}

test "a patch across a wrapped edge offers a follow-on too" {
  for made in rows_of_six(Options { ..one_drawn, wrap: :horizontal }) {
    if 2 <= made.patches[0].source.x <= 92 { expect examined(made) == [1, 2, 2, 2, 3, 3] }
  }
}

test "a patch that overlaps a place at both ends offers one for each, or four if it's diagonal" {
  // There are four patches of 5, which are 3 apart in each direction around an output of 6.
  var rng = random.new(1), inside = 0
  options = Options { ..one_drawn, patch_size: 5, wrap: :both }
  for _ in 0..100 {
    made = quilt.extend(counting(40, 40), 6, 6, options, edit rng, distance)
    (above, diagonal) = (made.patches[0].source, made.patches[1].source)
    if [above, diagonal].all(source => 3 <= source.x <= 32 and 3 <= source.y <= 32) {
      inside += 1
      offered = [-3, 3].flat_map(down => {
        [
          (above.x, above.y + down),
          (diagonal.x - 3, diagonal.y + down),
          (diagonal.x + 3, diagonal.y + down),
        ]
      })

      expect examined(made)[..3] == [1, 3, Set.of(offered).size + 1]
    }
  }

  expect inside > 30
}

test "patches that only touch offer none" (seed: Int) {
  var rng = random.new(seed)
  options = Options { ..one_drawn, patch_size: 2, overlap: 0 }
  made = quilt.extend(counting(100), 12, 1, options, edit rng, distance)
  expect examined(made) == [1, 1, 1, 1, 1, 1]
}

test "a turned block carries on in both directions" {
  var rng = random.new(1), inside = 0
  (sample, options) = (counting(20, 20), Options { ..one_drawn, poses: [:quarter_turn] })
  for _ in 0..200 {
    made = quilt.extend(sample, 6, 6, options, edit rng, distance)
    Position { x: left, y: top } = made.patches[0].source
    if left <= 14 and top >= 3 {
      inside += 1
      expect made.worst_seams.is_empty()
      expect made.grid == Grid<Int>.filled_by(6, 6, (x, y) => sample.at(left + y, top + 2 - x))
    }
  }

  expect inside > 100
}

test "a follow-on isn't drawn again from the rest" (seed: Int) {
  var rng = random.new(seed), target = Grid<Int?>.filled(6, 1, none)
  target.set(0, 0, 1)
  options = Options { patch_size: 3, overlap: 1, follow_ons: true }
  made = quilt.fill(counting(6), target, options, edit rng, distance)
  expect made.grid == counting(6) and examined(made) == [4, 4, 4, 4, 4]
}
