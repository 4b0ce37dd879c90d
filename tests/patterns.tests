// The limits within which README.md says that a regular pattern comes out without a flaw.
import quilt { Grid, Options, Pose, Quilt, Wrap }
import random
import ./helpers { distance }

// A pattern that has no two cells alike within one repeat.
data Repeat { width: Int, height: Int }

fn Repeat.grid(self, width: Size, height: Size, first: Int = 0) -> Grid<Int> {
  Grid<Int>.filled_by(width, height, (x, y) => {
    (x + first) % @width + @width * ((y + first / @width) % @height)
  })
}

fn Repeat.is_continued_by(self, made: Quilt<Int>) -> Bool {
  made.grid == @grid(made.grid.width, made.grid.height, made.grid.at(0, 0))
    and made.worst_seams.is_empty()
    and made.patches.all(patch => patch.score == 0)
}

test "a pattern has no flaw if the sample has each alignment of it, and all are examined" (
  seed: Int,
) {
  var rng = random.new(seed)
  repeat = Repeat { width: rng.between(1, 6), height: rng.between(1, 6) }
  patch_size = rng.between(3, 9)
  sample = repeat.grid(patch_size + repeat.width - 1, patch_size + repeat.height - 1)
  options = Options {
    patch_size,
    overlap: Size(rng.between(1, (patch_size - 1) / 2)),
    tolerance_percent: u32(rng.below(1000)),
    max_candidates: repeat.width * repeat.height,
    wrap: Wrap.all[rng.below(4)],
    follow_ons: each(false, true),
  }

  (width, height) = (patch_size + rng.between(1, 12), patch_size + rng.between(1, 12))
  made = quilt.extend(
    sample,
    if options.wrap.joins_sides { width.round_up(repeat.width) } else { width },
    if options.wrap.joins_top_and_bottom { height.round_up(repeat.height) } else { height },
    options,
    edit rng,
    distance,
  )
  expect repeat.is_continued_by(made)
}

test "a long repeat in a large sample needs more candidates than the default" {
  set_time_limit(120s)
  var rng = random.new(1)
  repeat = Repeat { width: 40, height: 40 }
  sample = repeat.grid(160, 160)
  drawn = quilt.extend(sample, 256, 256, Options { patch_size: 32 }, edit rng, distance)
  expect not repeat.is_continued_by(drawn)

  // The flaws aren't hidden from the caller.
  expect drawn.patches.any(patch => patch.score > 0) and not drawn.worst_seams.is_empty()

  options = Options { patch_size: 32, max_candidates: sample.cells.size }
  expect repeat.is_continued_by(quilt.extend(sample, 256, 256, options, edit rng, distance))
}

test "follow-ons leave far fewer patches of a long repeat out of step, but may leave some" {
  set_time_limit(120s)
  sample = Repeat { width: 40, height: 40 }.grid(160, 160)
  flawed = [false, true].map(follow_ons => {
    var rng = random.new(1)
    made =
      quilt.extend(sample, 256, 256, Options { patch_size: 32, follow_ons }, edit rng, distance)
    made.patches.count(patch => patch.score > 0)
  })

  expect flawed[0] > 128 and 0 < flawed[1] < flawed[0] / 4
}

// A pattern of two shades, so that it may take a whole repeat to tell its alignment.
fn Repeat.two_toned(self, side: Size, edit rng: random.Rng) -> Grid<Int> {
  shades = Grid<Int>.filled_by(@width, @height, (_, _) => rng.below(2))
  Grid<Int>.filled_by(side, side, (x, y) => shades.at(x % @width, y % @height))
}

// Each overlap and each core is wide enough to hold a whole repeat.
const roomy = Options { patch_size: 12, overlap: 3 }

test "a pattern is restored exactly, whatever else survives beside an intact part" (seed: Int) {
  var rng = random.new(seed)
  picture = Repeat { width: rng.between(1, 3), height: rng.between(1, 3) }.two_toned(42, edit rng)
  (left, top) = (rng.below(25), rng.below(25))
  surviving_share = [0.002, 0.02, 0.3][rng.below(3)]
  holes = Grid<Bool>.filled_by(42, 42, (x, y) => {
    not (left <= x < left + 18 and top <= y < top + 18) and not rng.chance(surviving_share)
  })

  options = Options { ..roomy, wrap: Wrap.all[rng.below(4)] }
  made = quilt.repair(picture, holes, options, edit rng, distance)
  expect made.grid == picture and made.worst_seams.is_empty()
}

test "a pattern lines up with one fixed repeat, and so with any stray fixed cells" (seed: Int) {
  var rng = random.new(seed), target = Grid<Int?>.filled(42, 42, none)
  picture = Repeat { width: rng.between(1, 3), height: rng.between(1, 3) }.two_toned(42, edit rng)
  (left, top) = (rng.below(40), rng.below(40))
  for y in top..top + 3 {
    for x in left..left + 3 { target.set(x, y, picture.at(x, y)) }
  }

  // No patch reaches both the repeat and a stray cell, even across an edge that wraps.
  for _ in 0..rng.between(1, 8) {
    (x, y) = ((left + rng.between(14, 30)) % 42, rng.below(42))
    target.set(x, y, picture.at(x, y))
  }

  options = Options { ..roomy, wrap: Wrap.all[rng.below(4)] }
  made = quilt.fill(picture, target, options, edit rng, distance)
  expect made.grid == picture and made.worst_seams.is_empty()
}

test "with poses, the first patch sets the pattern's pose, and the rest keep to it" (seed: Int) {
  var rng = random.new(seed)
  repeat = Repeat { width: rng.between(3, 4), height: rng.between(3, 4) }
  sample = repeat.grid(9, 9)
  options = Options { patch_size: 6, overlap: 2, poses: Pose.all, max_candidates: 8 * 81 }
  made = quilt.extend(sample, 12, 10, options, edit rng, distance)
  expect made.worst_seams.is_empty() and Set.of(made.poses.cells).size == 1
}

test "with poses, a repair still restores a pattern the right way up" (seed: Int) {
  var rng = random.new(seed)
  picture = Repeat { width: 3, height: 4 }.grid(18, 14)
  holes = Grid<Bool>.filled_by(18, 14, (x, y) => 10 <= x < 14 and 8 <= y < 12)
  options = Options { patch_size: 6, overlap: 2, poses: Pose.all, max_candidates: 8 * 18 * 14 }
  expect quilt.repair(picture, holes, options, edit rng, distance).grid == picture
}

test "spacing spoils a pattern if it sets aside every block that lines up" {
  var rng = random.new(each(0..5))
  repeat = Repeat { width: 4, height: 4 }
  options = Options { patch_size: 6, overlap: 1, spacing: 5 }

  // This sample has just one block for each alignment, and each patch needs the same alignment.
  spoiled = quilt.extend(repeat.grid(9, 9), 24, 24, options, edit rng, distance)
  expect not repeat.is_continued_by(spoiled) and not spoiled.worst_seams.is_empty()

  // Blocks that don't line up still remain, so a patch can be out of step without being crowded.
  expect spoiled.patches.any(patch => patch.score > 0 and not patch.is_crowded)

  // This one has enough to spare.
  expect repeat.is_continued_by(
    quilt.extend(repeat.grid(30, 30), 24, 24, options, edit rng, distance)
  )
}
