// Each option has to reach the code that it controls, so these go through the public calls.
import quilt { Grid, Options, Patch, Position }
import random
import ./helpers { distance }
import ./jobs { random_job }
import ./model { poison }

fn patches_on_flat_sample(width: Size, height: Size, options: Options) -> List<Patch> {
  var rng = random.new(1)
  side = options.patch_size + 2
  quilt.extend(Grid<Int>.filled(side, side, 0), width, height, options, edit rng, distance).patches
}

test "the defaults are those in the README" {
  expect Options { patch_size: 8 } == Options {
    patch_size: 8,
    overlap: none,
    tolerance_percent: 10,
    max_candidates: 2000,
    wrap: :neither,
    excluded: none,
    max_seams: 10,
    poses: [:upright],
    spacing: 0,
    follow_ons: false,
  }
}

// How far the first patch of an output that wraps reaches back over its left and top edges.
fn reach(patch_size: quilt.Positive, overlap: Size?) -> (Int, Int) {
  // The cores of all the patches below divide this evenly.
  side = 240
  first = patches_on_flat_sample(side, side, Options { patch_size, overlap, wrap: :both })[0]
  ((side - first.at.x) % side, (side - first.at.y) % side)
}

test reach {
  12, 0    => (0, 0)
  12, 2    => (2, 2)
  13, 4    => (4, 4)
  6, none  => (1, 1)  // The default is the nearest to a quarter, and a tie rounds down.
  7, none  => (2, 2)
  12, none => (3, 3)
  32, none => (8, 8)
}

test "candidates are drawn afresh for each patch, from all over the sample" {
  // Each of the 9 blocks matches perfectly, so each should be laid about 100 times.
  max_candidates = each(1, 2, 9, 10)
  patches = patches_on_flat_sample(30, 30, Options { patch_size: 3, max_candidates })
  expect patches.size == 900 and patches.all(patch => patch.examined == min(max_candidates, 9))
  for y in 0..3 {
    for x in 0..3 {
      expect 60 <= patches.count(patch => patch.source == Position { x, y }) <= 140
    }
  }
}

test "the best of the drawn candidates is chosen, so more of them give closer matches" {
  // Two of the four blocks are drawn. The best is in 3 of those 6 pairs, and the worst never wins.
  scores = scores_beside_zero([1, 2, 3, 4], Options { patch_size: 3, max_candidates: 2 })
  expect 260 <= scores.count(score => score == 1) <= 340
  expect 160 <= scores.count(score => score == 2) <= 240
  expect 60 <= scores.count(score => score == 3) <= 140
  expect not scores.has(4)
}

// Fills the cell that follows a fixed 0, many times over, from a row that has a block for each of
// these values. Returns the value that landed on the 0 each time, which is the block's score.
fn scores_beside_zero(values: List<Int>, options: Options) -> List<Int> {
  var rng = random.new(1), target = Grid<Int?>.filled(2, 1, none)
  target.set(0, 0, 0)
  sample = Grid<Int>.filled_by(values.size + 1, 1, (x, _) => values.get(x) else 0)
  List.filled_by(600, _ => {
    values[quilt.fill(sample, target, options, edit rng, distance).patches[0].source.x]
  })
}

fn chosen_with(tolerance_percent: u32) -> List<Int> {
  options = Options { patch_size: 3, tolerance_percent }
  Set.of(scores_beside_zero([111, 110, 201, 100, 105, 200], options)).keys().sorted()
}

test chosen_with {
  0   => [100]
  9   => [100, 105]
  10  => [100, 105, 110]
  100 => [100, 105, 110, 111, 200]
}

test "extend is a fill with no fixed cells, whatever the options" (seed: Int) {
  job = random_job(seed)
  options = Options { ..job.options, max_seams: each(1, 1000) }
  var rng = random.new(seed), twin = random.new(seed)
  blank = Grid<Int?>.filled(job.target.width, job.target.height, none)
  expect quilt.extend(job.sample, blank.width, blank.height, options, edit rng, distance)
    == quilt.fill(job.sample, blank, options, edit twin, distance)
}

test "repair is a fill of the holes that excludes them too, whatever the options but spacing" (
  seed: Int,
) {
  // Half of the cells that the job excludes become holes, so there's still room for a patch.
  job = random_job(seed)
  picture = job.sample
  var rng = random.new(seed)
  holes = picture.map(cell => cell == poison and rng.chance(0.5))
  excluded = picture.combine(holes, (cell, is_hole) => cell == poison and not is_hole)
  target = picture.combine(holes, (cell, is_hole) => if is_hole { none } else { some(cell) })
  options = Options { ..job.options, max_seams: each(1, 1000), spacing: 0 }
  var twin = copy rng
  expect quilt.repair(picture, holes, Options { ..options, excluded }, edit rng, distance)
    == quilt.fill(picture, target, options, edit twin, distance)
}
