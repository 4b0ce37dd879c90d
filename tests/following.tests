import quilt { Grid, Options, Position, Quilt }
import random
import /demo/gravel
import ./helpers { counting, distance, repair_row }

fn examined(made: Quilt<Int>) -> List<Size> { made.patches.map(patch => patch.examined) }

const one_drawn = Options { patch_size: 3, overlap: 1, max_candidates: 1, follow_ons: true }

// Extends 1, 2, … 100 to a row of six, with enough seeds for the first patch to take every block.
fn rows_of_six(options: Options) -> List<Quilt<Int>> {
  rows = List.filled_by(1000, seed => {
    var rng = random.new(seed)
    quilt.extend(counting(100), 6, 1, options, edit rng, distance)
  })

  expect Set.of(rows.map(made => made.patches[0].source)).size == 98
  rows
}

test "a row carries on from its first patch, until it would run off the sample's edge" {
  for made in rows_of_six(one_drawn) {
    first = made.patches[0].source.x
    if first <= 94 {
      expect made.grid.cells == List.filled_by(6, n => first + 1 + n)
      expect made.worst_seams.is_empty() and examined(made) == [1, 2, 2, 2, 2, 2]
    } else if first == 97 {
      expect examined(made)[..3] == [1, 2, 1]
    }
  }
}

test "a mirrored row carries on backward" {
  for made in rows_of_six(Options { ..one_drawn, poses: [:mirrored] }) {
    first = made.patches[0].source.x
    if first >= 3 {
      expect made.grid.cells == List.filled_by(6, n => first + 3 - n)
      expect made.worst_seams.is_empty()
    }
  }
}

test "a patch across a wrapped edge offers a follow-on too" {
  for made in rows_of_six(Options { ..one_drawn, wrap: :horizontal }) {
    if 2 <= made.patches[0].source.x <= 92 { expect examined(made) == [1, 2, 2, 2, 3, 3] }
  }
}

test "a patch that overlaps a place at both ends offers one for each, or four if it's diagonal" {
  // There are four patches of 5, which are 3 apart in each direction around an output of 6.
  var rng = random.new(1), inside = 0
  options = Options { ..one_drawn, patch_size: 5, wrap: :both }
  for _ in 0..100 {
    made = quilt.extend(counting(40, 40), 6, 6, options, edit rng, distance)
    (above, diagonal) = (made.patches[0].source, made.patches[1].source)
    if [above, diagonal].all(source => 3 <= source.x <= 32 and 3 <= source.y <= 32) {
      inside += 1
      offered = [-3, 3].flat_map(down => {
        [
          (above.x, above.y + down),
          (diagonal.x - 3, diagonal.y + down),
          (diagonal.x + 3, diagonal.y + down),
        ]
      })

      expect examined(made)[..3] == [1, 3, Set.of(offered).size + 1]
    }
  }

  expect inside > 30
}

test "patches that only touch offer none" (seed: Int) {
  var rng = random.new(seed)
  options = Options { ..one_drawn, patch_size: 2, overlap: 0 }
  made = quilt.extend(counting(100), 12, 1, options, edit rng, distance)
  expect examined(made) == [1, 1, 1, 1, 1, 1]
}

test "a turned block carries on in both directions" {
  var rng = random.new(1), inside = 0
  (sample, options) = (counting(20, 20), Options { ..one_drawn, poses: [:quarter_turn] })
  for _ in 0..200 {
    made = quilt.extend(sample, 6, 6, options, edit rng, distance)
    Position { x: left, y: top } = made.patches[0].source
    if left <= 14 and top >= 3 {
      inside += 1
      expect made.worst_seams.is_empty()
      expect made.grid == Grid<Int>.filled_by(6, 6, (x, y) => sample.at(left + y, top + 2 - x))
    }
  }

  expect inside > 100
}

// Fills a row that starts with a fixed 1 from the numbers that count up to `last`.
fn fill_from_one(last: Size, options: Options, seed: Int) -> Quilt<Int> {
  var rng = random.new(seed), target = Grid<Int?>.filled(6, 1, none)
  target.set(0, 0, 1)
  quilt.fill(counting(last), target, options, edit rng, distance)
}

test "a follow-on isn't drawn again from the rest" (seed: Int) {
  options = Options { patch_size: 3, overlap: 1, follow_ons: true }
  made = fill_from_one(6, each(options, Options { ..options, max_candidates: 1 << 56 }), seed)
  expect made.grid == counting(6) and examined(made) == [4, 4, 4, 4, 4]
}

test "fixed cells offer none" (seed: Int) {
  expect fill_from_one(100, one_drawn, seed).patches[0].examined == 1
}

test "a block that has an excluded cell is no follow-on" {
  excluded = Grid<Bool>.filled_by(100, 1, (x, _) => x % 4 == 3)
  var rng = random.new(each(0..20))
  made = quilt.extend(counting(100), 6, 1, Options { ..one_drawn, excluded }, edit rng, distance)
  expect examined(made)[..3] == [1, 2, 1] and made.grid.cells.all(value => value % 4 != 0)
}

test "a follow-on and the rest that tie are each laid as often as any other" {
  // The second patch is in the first one's place, so its follow-on is the same block. That's one of
  // the three that are examined, and each of the other four blocks is drawn half of the time.
  var rng = random.new(1), times = Map<Int, Int>()
  options = Options { ..one_drawn, max_candidates: 2 }
  for _ in 0..3000 {
    patches = quilt.extend(Grid<Int>.filled(7, 1, 0), 3, 1, options, edit rng, distance).patches
    expect patches[1].examined == 3
    times.increment((patches[1].source.x - patches[0].source.x).floor_mod(5))
  }

  expect times.size == 5
  expect times.all((apart, total) => if apart == 0 {
    900 <= total <= 1100
  } else {
    420 <= total <= 580
  })
}

test "a patch isn't crowded while its follow-on remains" (seed: Int) {
  // Of the two blocks, the one that the first patch didn't take would be its twin.
  var rng = random.new(seed)
  made = quilt.extend(counting(4), 3, 1, Options { ..one_drawn, spacing: 9 }, edit rng, distance)
  expect made.patches.all(patch => patch.examined == 1 and not patch.is_crowded)
}

test "a follow-on that would reach a hole is no candidate" {
  // The holes are repaired by two patches that are one cell apart.
  seconds = List
    .filled_by(100, seed => repair_row(14, one_drawn, seed))
    .map(made => (made.patches[0].source.x, made.patches[1].examined))
  expect Set.of(seconds)
    == Set.of([(0, 2), (1, 1), (6, 2), (7, 2), (8, 2), (9, 2), (10, 2), (11, 1)])
}

test "a crowded patch still examines its follow-on" (seed: Int) {
  crowded = repair_row(14, Options { ..one_drawn, spacing: 20 }, seed)
  expect crowded.patches.all(patch => patch.is_crowded)
  expect crowded.patches[1].examined == if crowded.patches[0].source.x is 1 | 11 { 1 } else { 2 }
}

test "spacing sets aside a follow-on that's another patch's twin" {
  // A run that starts again after the sample's edge may lead back over the first run's blocks.
  var rng = random.new(1), set_aside = 0
  options = Options { ..one_drawn, spacing: 20 }
  for _ in 0..500 {
    patches = quilt.extend(counting(30), 12, 1, options, edit rng, distance).patches
    for number in 1..patches.size {
      (before, patch) = (patches[number - 1], patches[number])
      next = before.source.x + patch.at.x - before.at.x
      is_twin = patches[..number].any(other => {
        (other.source.x - next).abs() <= 1 and other.source.x - next != other.at.x - patch.at.x
      })

      if is_twin {
        set_aside += 1
        expect patch.source.x != next and not patch.is_crowded
      }
    }
  }

  expect set_aside > 10
}

fn gravel_mismatch(follow_ons: Bool) -> Int {
  var rng = random.new(1)
  swatch = gravel.paint_gravel(128, edit rng)
  options = Options { patch_size: 32, max_seams: 1 << 56, follow_ons }
  made = quilt.extend(swatch, 384, 384, options, edit rng, gravel.difference)
  made.worst_seams.sum(seam => seam.mismatch)
}

test "the gravel's seams add up to at least a fifth less" {
  set_time_limit(120s)
  expect 5 * gravel_mismatch(true) <= 4 * gravel_mismatch(false)
}
