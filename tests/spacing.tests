import quilt { Grid, Options, Patch, Quilt }
import random
import ./helpers { counting, distance, numbers, repair_row }

const pairs = Options { patch_size: 2, overlap: 0 }

// Extends 1 2 3 4 5 6 to a row of 12.
fn extend_row(options: Options, seed: Int) -> List<Patch> {
  var rng = random.new(seed)
  quilt.extend(counting(6), 12, 1, options, edit rng, distance).patches
}

fn crowded(patches: [Patch]) -> List<Int> {
  numbers(0, patches.size).filter(number => patches[number].is_crowded)
}

test "each near patch takes a block away, and one that's left with none is crowded" (seed: Int) {
  patches = extend_row(Options { ..pairs, spacing: 11 }, seed)
  expect Set.of(patches[..5].map(patch => patch.source)).size == 5
  expect patches.map(patch => patch.examined) == [5, 4, 3, 2, 1, 5] and crowded(patches) == [5]
}

test "a block is taken away in all of its poses" (seed: Int) {
  patches = extend_row(Options { ..pairs, spacing: 11, poses: [:upright, :mirrored] }, seed)
  expect patches.map(patch => patch.examined) == [10, 8, 6, 4, 2, 10] and crowded(patches) == [5]
}

test "places that are just the spacing apart aren't near, unless it's shorter around" (seed: Int) {
  patches = extend_row(Options { ..pairs, spacing: 10 }, seed)
  expect patches[5].examined == 1 and patches[5].source == patches[0].source
  expect crowded(patches).is_empty()
  expect crowded(extend_row(Options { ..pairs, spacing: 10, wrap: :horizontal }, seed)) == [5]
}

test "the largest spacing works, and a spacing of 0 sets nothing aside" {
  wrap = each(quilt.Wrap.all)
  expect crowded(extend_row(Options { ..pairs, spacing: 1 << 56, wrap }, 1)) == [5]
  expect extend_row(Options { ..pairs, wrap }, 1)
    .all(patch => patch.examined == 5 and not patch.is_crowded)
}

test "a patch may continue another" (seed: Int) {
  var rng = random.new(seed), target = Grid<Int?>.filled(6, 1, none)
  target.set(0, 0, 1)
  options = Options { patch_size: 3, overlap: 1, spacing: 100 }
  made = quilt.fill(counting(6), target, options, edit rng, distance)
  expect made.grid == counting(6) and crowded(made.patches).is_empty()
}

// The one patch that repairs columns 4 and 5 of a row of 12.
fn repairing_patch(options: Options, seed: Int) -> Patch {
  patches = repair_row(12, options, seed).patches
  expect patches.size == 1
  patches[0]
}

test "a repair doesn't copy from nearby, unless it's crowded" (seed: Int) {
  far = repairing_patch(Options { ..pairs, spacing: 5 }, seed)
  expect far.examined == 2 and far.source.x is 9 | 10 and not far.is_crowded
  near = repairing_patch(Options { ..pairs, spacing: 7 }, seed)
  expect near.examined == 8 and near.is_crowded
}

test "a repair measures the short way around too" (seed: Int) {
  // Column 10 is 6 away in both directions.
  patch = repairing_patch(Options { ..pairs, spacing: 6, wrap: :horizontal }, seed)
  expect patch.examined == 1 and patch.source.x == 10

  var rng = random.new(seed)
  holes = Grid<Bool>.filled_by(12, 1, (x, _) => x < 2)
  options = Options { ..pairs, spacing: 6, wrap: :horizontal }
  made = quilt.repair(counting(12), holes, options, edit rng, distance)
  expect made.patches.map(each => (each.examined, each.source.x)) == [(1, 6)]
}

test "a fill may copy from its own place, since its sample is another picture" (seed: Int) {
  var rng = random.new(seed)
  target = counting(12).map(value => if value is 5 | 6 { none } else { some(value) })
  made = quilt.fill(counting(12), target, Options { ..pairs, spacing: 7 }, edit rng, distance)
  expect made.patches[0].examined == 11 and not made.patches[0].is_crowded
}
