// Slanted and sparse patterns, where a few cells may look the same in several alignments.
import quilt { Grid, Options, Pose, Position, Wrap }
import random
import ./helpers { distance }
import ./model

// One repeat of a pattern, which is square.
data Motif { cells: Grid<Int> }

fn slanted(side: Size, across: Int, down: Int) -> Motif {
  Motif {
    cells: Grid<Int>.filled_by(side, side, (x, y) => Int((across * x + down * y) % side == 0)),
  }
}

// A part of the pattern. Its alignment is the index in the repeat of its first cell.
fn Motif.part(self, alignment: Int, width: Size, height: Size) -> Grid<Int> {
  side = @cells.width
  Grid<Int>.filled_by(width, height, (x, y) => {
    @cells.at((x + alignment) % side, (y + alignment / side) % side)
  })
}

// The different parts of this size that the pattern has, in any of these poses.
fn Motif.parts(self, poses: [Pose], width: Size, height: Size) -> Set<List<Int>> {
  var parts = Set<List<Int>>()
  for pose in poses {
    block = model.posed_block(Position { x: 0, y: 0 }, pose, @cells.width, @cells.height)
    posed = Motif { cells: block.map(at => @cells.at(at.x, at.y)) }
    for alignment in 0..@cells.cells.size { parts.add(posed.part(alignment, width, height).cells) }
  }

  parts
}

fn Motif.has(self, poses: [Pose], grid: Grid<Int>) -> Bool {
  @parts(poses, grid.width, grid.height).has(grid.cells)
}

// Squares of this side only look alike where the whole pattern does.
fn Motif.is_told_by(self, poses: [Pose], side: Size) -> Bool {
  @parts(poses, side, side).size == @parts(poses, @cells.width, @cells.height).size
}

// README.md's limits on the telling square.
fn Motif.is_within_limit(self, options: Options, width: Size, height: Size) -> Bool {
  overlap = options.overlap else ((options.patch_size + 1) / 4)
  side = min(overlap, options.patch_size.ceil_div(2) - overlap)
  @is_told_by(options.poses, side) and width >= side and height >= side
}

const stripes = slanted(8, 1, 1)

test "stripes 8 apart are outside the limit with a patch of 8, and may be uneven with no seam" {
  expect not stripes.is_within_limit(Options { patch_size: 8, overlap: each(2, 3) }, 32, 32)

  var rng = random.new(14)
  made =
    quilt.extend(stripes.part(0, 20, 20), 32, 32, Options { patch_size: 8 }, edit rng, distance)
  expect made.grid.row(0) == List.filled_by(32, x => Int(x is 7 | 16 | 23 | 31))
  expect made.worst_seams.is_empty()
}

test "a square of 4 tells them apart, so a patch of 15 is the first that's within the limit" {
  patch_size: quilt.Positive = each(1..=40)
  expect stripes.is_within_limit(Options { patch_size }, 80, 80) == (patch_size >= 15)
}

test "with a patch of 24, every square output from 25 to 80 has a stripe every 8 cells" {
  set_time_limit(120s)
  (side, options) = (each(25..=80), Options { patch_size: 24 })
  var rng = random.new(side)
  made = quilt.extend(stripes.part(0, 40, 40), side, side, options, edit rng, distance)
  expect stripes.is_within_limit(options, side, side) and stripes.has([:upright], made.grid)
}

fn random_motif(edit rng: random.Rng) -> Motif {
  side: Size = rng.between(2, 6)
  match rng.below(3) {
    0 => slanted(side, rng.below(side), rng.below(side))
    1 => Motif { cells: Grid<Int>.filled_by(side, side, (x, y) => Int(x + y == 0)) }
    else => Motif { cells: Grid<Int>.filled_by(side, side, (_, _) => Int(rng.chance(0.2))) }
  }
}

// Draws requests that meet README.md's other limits, until one meets those on the telling square
// too. The patch grows slowly, so that most only just do.
fn random_request(motif: Motif, edit rng: random.Rng) -> (Options, Size, Size) {
  poses: List<Pose> = if rng.chance(0.7) { [:upright] } else { rng.sample(Pose.all, 2) }
  var tries = 0
  loop {
    tries += 1
    patch_size = 3 + tries / 4
    options = Options {
      patch_size,
      overlap: if rng.chance(0.7) { Size(rng.between(1, (patch_size - 1) / 2)) } else { none },
      tolerance_percent: u32(rng.below(1000)),
      wrap: Wrap.all[rng.below(4)],
      poses,
      follow_ons: rng.chance(0.5),
    }

    width = random_side(motif, patch_size, options.wrap.joins_sides, edit rng)
    height = random_side(motif, patch_size, options.wrap.joins_top_and_bottom, edit rng)
    if motif.is_within_limit(options, width, height) { return (options, width, height) }
  }
}

fn random_side(motif: Motif, patch_size: Int, wraps: Bool, edit rng: random.Rng) -> Size {
  if not wraps { return rng.between(1, patch_size + 8) }
  (patch_size + rng.between(1, 8)).round_up(motif.cells.width)
}

test "a slanted or sparse pattern within the limits has no flaw" (seed: Int) {
  set_time_limit(120s)
  var rng = random.new(seed)
  motif = random_motif(edit rng)
  (options, width, height) = random_request(motif, edit rng)
  side = options.patch_size + motif.cells.width - 1
  made = quilt.extend(motif.part(0, side, side), width, height, options, edit rng, distance)
  expect motif.has(options.poses, made.grid) and made.worst_seams.is_empty()
}

test "it lines up with an intact square that's two patches across" (seed: Int) {
  set_time_limit(120s)
  var rng = random.new(seed)
  motif = random_motif(edit rng)
  (drawn, _, _) = random_request(motif, edit rng)
  (options, intact) = (Options { ..drawn, poses: [:upright] }, 2 * drawn.patch_size)
  side = (intact + rng.between(1, 8)).round_up(motif.cells.width)
  picture = motif.part(0, side, side)
  (left, top) = (rng.between(0, side - intact), rng.between(0, side - intact))
  holes = Grid<Bool>.filled_by(side, side, (x, y) => {
    not (left <= x < left + intact and top <= y < top + intact) and rng.chance(0.95)
  })

  target = picture.combine(holes, (cell, is_hole) => if is_hole { none } else { some(cell) })
  sample_side = options.patch_size + motif.cells.width - 1
  sample = motif.part(0, sample_side, sample_side)
  expect quilt.fill(sample, target, options, edit rng, distance).grid == picture
}
