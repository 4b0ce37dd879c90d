// The limits within which README.md says that a regular pattern comes out without a flaw.
import quilt { Grid, Options, Pose, Position, Quilt, Wrap }
import random
import ./helpers { distance }
import ./model

data Pattern { repeat: Grid<Int> }

// No two cells of a repeat are alike, so any one tells the alignment.
fn numbered(width: Size, height: Size) -> Pattern {
  Pattern { repeat: Grid<Int>.filled_by(width, height, (x, y) => x + width * y) }
}

// It may take a whole repeat to tell the alignment.
fn two_toned(width: Size, height: Size, edit rng: random.Rng) -> Pattern {
  Pattern { repeat: Grid<Int>.filled_by(width, height, (_, _) => rng.below(2)) }
}

// Thin stripes, where a few cells may look the same in several alignments.
fn slanted(side: Size, across: Int, down: Int) -> Pattern {
  Pattern {
    repeat: Grid<Int>.filled_by(side, side, (x, y) => Int((across * x + down * y) % side == 0)),
  }
}

// A part of the pattern. Its alignment is the index in the repeat of its first cell.
fn Pattern.part(self, width: Size, height: Size, alignment: Int = 0) -> Grid<Int> {
  Grid<Int>.filled_by(width, height, (x, y) => {
    @repeat.at((x + alignment) % @repeat.width, (y + alignment / @repeat.width) % @repeat.height)
  })
}

// The different parts of this size that the pattern has, in any of these poses.
fn Pattern.parts(self, poses: [Pose], width: Size, height: Size) -> Set<List<Int>> {
  require @repeat.width == @repeat.height

  var parts = Set<List<Int>>()
  for pose in poses {
    block = model.posed_block(Position { x: 0, y: 0 }, pose, @repeat.width, @repeat.height)
    posed = Pattern { repeat: block.map(at => @repeat.at(at.x, at.y)) }
    for alignment in 0..@repeat.cells.size { parts.add(posed.part(width, height, alignment).cells) }
  }

  parts
}

fn Pattern.has(self, poses: [Pose], grid: Grid<Int>) -> Bool {
  @parts(poses, grid.width, grid.height).has(grid.cells)
}

// This is for a numbered pattern, whose first cell is its alignment.
fn Pattern.is_continued_by(self, made: Quilt<Int>) -> Bool {
  made.grid == @part(made.grid.width, made.grid.height, made.grid.at(0, 0))
    and made.worst_seams.is_empty()
    and made.patches.all(patch => patch.score == 0)
}

const weave = numbered(4, 3)

test "a repeating pattern is continued without a flaw" (seed: Int) {
  var rng = random.new(seed)
  options = Options { patch_size: 6, wrap: each(Wrap.all) }
  made = quilt.extend(weave.part(10, 9), 20, 15, options, edit rng, distance)
  expect made.grid == weave.part(20, 15, made.grid.at(0, 0))
  expect made.worst_seams.is_empty()
}

test "a repeating pattern lines up with a fixed cell, wherever that is" (seed: Int) {
  var rng = random.new(seed), target = Grid<Int?>.filled(21, 17, none)
  picture = weave.part(21, 17)
  (x, y) = (rng.below(21), rng.below(17))
  target.set(x, y, picture.at(x, y))
  made = quilt.fill(weave.part(10, 9), target, Options { patch_size: 6 }, edit rng, distance)
  expect made.grid == picture
}

test "a pattern has no flaw if the sample has each alignment of it, and all are examined" (
  seed: Int,
) {
  var rng = random.new(seed)
  pattern = numbered(rng.between(1, 6), rng.between(1, 6))
  repeat = pattern.repeat
  patch_size = rng.between(3, 9)
  sample = pattern.part(patch_size + repeat.width - 1, patch_size + repeat.height - 1)
  options = Options {
    patch_size,
    overlap: Size(rng.between(1, (patch_size - 1) / 2)),
    tolerance_percent: u32(rng.below(1000)),
    max_candidates: repeat.width * repeat.height,
    wrap: Wrap.all[rng.below(4)],
    follow_ons: each(false, true),
  }

  (width, height) = (patch_size + rng.between(1, 12), patch_size + rng.between(1, 12))
  made = quilt.extend(
    sample,
    if options.wrap.joins_sides { width.round_up(repeat.width) } else { width },
    if options.wrap.joins_top_and_bottom { height.round_up(repeat.height) } else { height },
    options,
    edit rng,
    distance,
  )
  expect pattern.is_continued_by(made)
}

test "a long repeat in a large sample needs more candidates than the default" {
  set_time_limit(120s)
  var rng = random.new(1)
  pattern = numbered(40, 40)
  sample = pattern.part(160, 160)
  drawn = quilt.extend(sample, 256, 256, Options { patch_size: 32 }, edit rng, distance)
  expect not pattern.is_continued_by(drawn)

  // The flaws aren't hidden from the caller.
  expect drawn.patches.any(patch => patch.score > 0) and not drawn.worst_seams.is_empty()

  options = Options { patch_size: 32, max_candidates: sample.cells.size }
  expect pattern.is_continued_by(quilt.extend(sample, 256, 256, options, edit rng, distance))
}

test "follow-ons leave far fewer patches of a long repeat out of step, but may leave some" {
  set_time_limit(120s)
  sample = numbered(40, 40).part(160, 160)
  flawed = [false, true].map(follow_ons => {
    var rng = random.new(1)
    made =
      quilt.extend(sample, 256, 256, Options { patch_size: 32, follow_ons }, edit rng, distance)
    made.patches.count(patch => patch.score > 0)
  })

  expect flawed[0] > 128 and 0 < flawed[1] < flawed[0] / 4
}

// Each overlap and each core is wide enough to hold a whole repeat.
const roomy = Options { patch_size: 12, overlap: 3 }

test "a pattern is restored exactly, whatever else survives beside an intact part" (seed: Int) {
  var rng = random.new(seed)
  picture = two_toned(rng.between(1, 3), rng.between(1, 3), edit rng).part(42, 42)
  (left, top) = (rng.below(25), rng.below(25))
  surviving_share = [0.002, 0.02, 0.3][rng.below(3)]
  holes = Grid<Bool>.filled_by(42, 42, (x, y) => {
    not (left <= x < left + 18 and top <= y < top + 18) and not rng.chance(surviving_share)
  })

  options = Options { ..roomy, wrap: Wrap.all[rng.below(4)] }
  made = quilt.repair(picture, holes, options, edit rng, distance)
  expect made.grid == picture and made.worst_seams.is_empty()
}

test "a pattern lines up with one fixed repeat, and so with any stray fixed cells" (seed: Int) {
  var rng = random.new(seed), target = Grid<Int?>.filled(42, 42, none)
  picture = two_toned(rng.between(1, 3), rng.between(1, 3), edit rng).part(42, 42)
  (left, top) = (rng.below(40), rng.below(40))
  for y in top..top + 3 {
    for x in left..left + 3 { target.set(x, y, picture.at(x, y)) }
  }

  // No patch reaches both the repeat and a stray cell, even across an edge that wraps.
  for _ in 0..rng.between(1, 8) {
    (x, y) = ((left + rng.between(14, 30)) % 42, rng.below(42))
    target.set(x, y, picture.at(x, y))
  }

  options = Options { ..roomy, wrap: Wrap.all[rng.below(4)] }
  made = quilt.fill(picture, target, options, edit rng, distance)
  expect made.grid == picture and made.worst_seams.is_empty()
}

test "with poses, the first patch sets the pattern's pose, and the rest keep to it" (seed: Int) {
  var rng = random.new(seed)
  pattern = numbered(rng.between(3, 4), rng.between(3, 4))
  sample = pattern.part(9, 9)
  options = Options { patch_size: 6, overlap: 2, poses: Pose.all, max_candidates: 8 * 81 }
  made = quilt.extend(sample, 12, 10, options, edit rng, distance)
  expect made.worst_seams.is_empty() and Set.of(made.poses.cells).size == 1
}

test "with poses, a repair still restores a pattern the right way up" (seed: Int) {
  var rng = random.new(seed)
  picture = numbered(3, 4).part(18, 14)
  holes = Grid<Bool>.filled_by(18, 14, (x, y) => 10 <= x < 14 and 8 <= y < 12)
  options = Options { patch_size: 6, overlap: 2, poses: Pose.all, max_candidates: 8 * 18 * 14 }
  expect quilt.repair(picture, holes, options, edit rng, distance).grid == picture
}

test "spacing spoils a pattern if it sets aside every block that lines up" {
  var rng = random.new(each(0..5))
  pattern = numbered(4, 4)
  options = Options { patch_size: 6, overlap: 1, spacing: 5 }

  // This sample has just one block for each alignment, and each patch needs the same alignment.
  spoiled = quilt.extend(pattern.part(9, 9), 24, 24, options, edit rng, distance)
  expect not pattern.is_continued_by(spoiled) and not spoiled.worst_seams.is_empty()

  // Blocks that don't line up still remain, so a patch can be out of step without being crowded.
  expect spoiled.patches.any(patch => patch.score > 0 and not patch.is_crowded)

  // This one has enough to spare.
  expect pattern.is_continued_by(
    quilt.extend(pattern.part(30, 30), 24, 24, options, edit rng, distance)
  )
}

// Squares of this side only look alike where the whole pattern does.
fn Pattern.is_told_by(self, poses: [Pose], side: Size) -> Bool {
  @parts(poses, side, side).size == @parts(poses, @repeat.width, @repeat.height).size
}

// README.md's limits on the telling square.
fn Pattern.is_within_limit(self, options: Options, width: Size, height: Size) -> Bool {
  overlap = options.overlap else ((options.patch_size + 1) / 4)
  side = min(overlap, options.patch_size.ceil_div(2) - overlap)
  @is_told_by(options.poses, side) and width >= side and height >= side
}

const stripes = slanted(8, 1, 1)

test "stripes 8 apart are outside the limit with a patch of 8, and may be uneven with no seam" {
  expect not stripes.is_within_limit(Options { patch_size: 8, overlap: each(2, 3) }, 32, 32)

  var rng = random.new(14)
  made = quilt.extend(stripes.part(20, 20), 32, 32, Options { patch_size: 8 }, edit rng, distance)
  expect made.grid.row(0) == List.filled_by(32, x => Int(x is 7 | 16 | 23 | 31))
  expect made.worst_seams.is_empty()
}

test "a square of 4 tells them apart, so a patch of 15 is the first that's within the limit" {
  patch_size: quilt.Positive = each(1..=40)
  expect stripes.is_within_limit(Options { patch_size }, 80, 80) == (patch_size >= 15)
}

test "with a patch of 24, every square output from 25 to 80 has a stripe every 8 cells" {
  set_time_limit(120s)
  (side, options) = (each(25..=80), Options { patch_size: 24 })
  var rng = random.new(side)
  made = quilt.extend(stripes.part(40, 40), side, side, options, edit rng, distance)
  expect stripes.is_within_limit(options, side, side) and stripes.has([:upright], made.grid)
}

fn random_pattern(edit rng: random.Rng) -> Pattern {
  side: Size = rng.between(2, 6)
  match rng.below(3) {
    0 => slanted(side, rng.below(side), rng.below(side))
    1 => Pattern { repeat: Grid<Int>.filled_by(side, side, (x, y) => Int(x + y == 0)) }
    else => Pattern { repeat: Grid<Int>.filled_by(side, side, (_, _) => Int(rng.chance(0.2))) }
  }
}

// Draws requests that meet README.md's other limits, until one meets those on the telling square
// too. The patch grows slowly, so that most only just do.
fn random_request(pattern: Pattern, edit rng: random.Rng) -> (Options, Size, Size) {
  poses: List<Pose> = if rng.chance(0.7) { [:upright] } else { rng.sample(Pose.all, 2) }
  var tries = 0
  loop {
    tries += 1
    patch_size = 3 + tries / 4
    options = Options {
      patch_size,
      overlap: if rng.chance(0.7) { Size(rng.between(1, (patch_size - 1) / 2)) } else { none },
      tolerance_percent: u32(rng.below(1000)),
      wrap: Wrap.all[rng.below(4)],
      poses,
      follow_ons: rng.chance(0.5),
    }

    width = random_side(pattern, patch_size, options.wrap.joins_sides, edit rng)
    height = random_side(pattern, patch_size, options.wrap.joins_top_and_bottom, edit rng)
    if pattern.is_within_limit(options, width, height) { return (options, width, height) }
  }
}

fn random_side(pattern: Pattern, patch_size: Int, wraps: Bool, edit rng: random.Rng) -> Size {
  if not wraps { return rng.between(1, patch_size + 8) }
  (patch_size + rng.between(1, 8)).round_up(pattern.repeat.width)
}

test "a slanted or sparse pattern within the limits has no flaw" (seed: Int) {
  set_time_limit(120s)
  var rng = random.new(seed)
  pattern = random_pattern(edit rng)
  (options, width, height) = random_request(pattern, edit rng)
  side = options.patch_size + pattern.repeat.width - 1
  made = quilt.extend(pattern.part(side, side), width, height, options, edit rng, distance)
  expect pattern.has(options.poses, made.grid) and made.worst_seams.is_empty()
}

test "it lines up with an intact square that's two patches across" (seed: Int) {
  set_time_limit(120s)
  var rng = random.new(seed)
  pattern = random_pattern(edit rng)
  (drawn, _, _) = random_request(pattern, edit rng)
  (options, intact) = (Options { ..drawn, poses: [:upright] }, 2 * drawn.patch_size)
  side = (intact + rng.between(1, 8)).round_up(pattern.repeat.width)
  picture = pattern.part(side, side)
  (left, top) = (rng.between(0, side - intact), rng.between(0, side - intact))
  holes = Grid<Bool>.filled_by(side, side, (x, y) => {
    not (left <= x < left + intact and top <= y < top + intact) and rng.chance(0.95)
  })

  target = picture.combine(holes, (cell, is_hole) => if is_hole { none } else { some(cell) })
  sample_side = options.patch_size + pattern.repeat.width - 1
  sample = pattern.part(sample_side, sample_side)
  expect quilt.fill(sample, target, options, edit rng, distance).grid == picture
}
