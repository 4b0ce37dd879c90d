// Extends a small sample of any values into a larger grid, by laying overlapping patches of it and
// cutting each overlap where the join shows least.
//
// This file has the public types and calls, and what they promise. terms.stet defines the words of
// those claims, and engine.stet does the work.

pub module

part dealer, engine, follow_ons, spacing, terms
part proofs/dealer, proofs/follow_ons, proofs/quilt, proofs/spacing, proofs/terms

import random
import ./canvas { Canvas, Covered, Tile }
import ./extent { Extent }
import ./grid
import ./layout { Axis }
import ./neighborhood { Neighborhood }
import ./order
import ./places { Places }
import ./pose
import ./search { Run, Trial }
import ./seams
import ./stitch
import ./stock { Stock }
import ./swatch { Swatch }
import ./tally { Tally }

pub type Grid<T: Owned + Copy> = grid.Grid<T>
pub type Position = grid.Position
pub type Pose = pose.Pose
pub type Candidate = pose.Candidate
pub type Seam = seams.Seam
pub type Join = seams.Join
pub type Positive = Size where it >= 1

// This is the language's own limit. Memory runs out long before it.
const longest_list = 1 << 48

// Which edges of the output have to meet their opposites, so that copies of it can be tiled.
pub table Wrap | joins_sides: Bool | joins_top_and_bottom: Bool {
  neither      | false             | false
  horizontal   | true              | false
  vertical     | false             | true
  both         | true              | true
}

pub data Options {
  // The side of a patch, with its overlaps. Try three times the size of the sample's features.
  patch_size: Positive,

  // How far a patch reaches over its neighbors on each side. It has to be less than half of
  // patch_size, and by default it's about a quarter.
  overlap: Size? = none,

  // How far above the best score a chosen patch's score may be. More gives more variety.
  tolerance_percent: u32 = 10,

  // How many candidates are examined for each patch, on top of any follow-ons. One is a block of
  // the sample in an allowed pose. If there are more than this, they're drawn afresh each time.
  max_candidates: Positive = 2000,

  wrap: Wrap = :neither,

  // A grid of the sample's size, which is true where the sample must not be used.
  excluded: Grid<Bool>? = none,

  // How many of the worst seams to report.
  max_seams: Size = 10,

  // The ways in which a block may be laid, in any order. `Pose.all` has all eight.
  poses: List<Pose> = [:upright],

  // Patches that are less than this many cells apart, both across and down, avoid sharing more than
  // half of a block. A repair also avoids copying from that close by. 0 turns it off.
  spacing: Size = 0,

  // Always examines the blocks that would carry on from the earlier patches that overlap a place.
  // That leaves fewer seams, and longer stretches of the sample show whole.
  follow_ons: Bool = false,
}

// A patch that was laid. Its score is the sum of the differences between its cells and those that
// were already under it.
pub data Patch {
  // The top left corner in the output. In an output that wraps, the patch may run over the edge.
  at: Position,

  // The top left corner of its block in the sample, and how that block was laid.
  source: Position,
  pose: Pose,

  // The size in the output. A block that's turned on its side has these swapped.
  width: Size,
  height: Size,
  score: Int,

  // The lowest score of the candidates that were examined, and how many those were.
  best_score: Int,
  examined: Size,

  // Spacing set every candidate aside, so this patch was chosen as if there were no spacing.
  is_crowded: Bool,
}

pub data Quilt<T: Owned + Copy> {
  grid: Grid<T>,

  // Where in the sample each cell came from, or none for a fixed cell.
  sources: Grid<Position?>,

  // The pose of the patch that each cell came from, or none for a fixed cell. Values are copied as
  // they are, so one that has a direction, such as a road tile, is yours to turn.
  poses: Grid<Pose?>,

  // In the order in which they were laid.
  patches: List<Patch>,

  // The worst first. A seam that has no mismatch is never listed.
  worst_seams: List<Seam>,
}

pub type Problem =
  | overlap_too_large
  | mask_size_differs
  | too_many_cells
  | no_poses
  | no_room_for_patch(width: Size, height: Size)

Problem is Shown {
  fn text(self) -> Text {
    match self {
      :overlap_too_large => "the overlap has to be less than half of patch_size"
      :mask_size_differs => "the mask isn't the same size as the sample"
      :too_many_cells => "the output has more cells than a list can hold"
      :no_poses => "poses has to list at least one way to lay a block"
      :no_room_for_patch(width, height) =>
        "the sample has no usable block of {width} by {height} cells, so try a smaller patch_size"
    }
  }
}

// Makes a new grid with the sample's texture. `difference` says how unlike two cells are, and
// should be 0 for cells that look the same.
pub fn extend<T: Owned + Copy>(
  sample: Grid<T>,
  width: Size,
  height: Size,
  options: Options,
  edit rng: random.Rng,
  difference: fn(T, T) -> u32,
) -> Quilt<T> fails Problem uses nothing {
  spec shape = options.shape(width, height)

  claim if width * height > 1 << 48 {
    fails :too_many_cells
  } else if not options.has_valid_overlap() {
    fails :overlap_too_large
  } else if not options.has_mask_for(sample) {
    fails :mask_size_differs
  } else if options.poses.is_empty() {
    fails :no_poses
  } else if width > 0 and height > 0 and not options.has_room(sample, none, shape) {
    fails :no_room_for_patch(across, down) and (across, down) == shape
  } else {
    succeeds
  }

  claim if succeeds { result.has_size(width, height) }
  claim if succeeds {
    every index in 0..width * height { result.copies(index, sample) }
  }

  claim if succeeds and options.excluded is some(mask) { result.avoids(mask) }
  claim if succeeds {
    every patch in result.patches { patch.is_within(options.tolerance_percent) }
  }

  // Each patch examines `max_candidates` if there are that many, and misses no follow-on.
  claim if succeeds {
    result.has_full_draws_and_true_scores(sample, none, options, difference)
  }

  claim if succeeds { result.is_spaced(sample, none, options) }

  if i128(width) * height > longest_list { fail :too_many_cells }
  fill(sample, Grid<T?>.filled(width, height, none), options, edit rng, difference)
}

// Fills each cell of the target that's none, and blends the texture into the others, which are
// fixed.
pub fn fill<T: Owned + Copy>(
  sample: Grid<T>,
  target: Grid<T?>,
  options: Options,
  edit rng: random.Rng,
  difference: fn(T, T) -> u32,
) -> Quilt<T> fails Problem uses nothing {
  spec shape = options.shape(target.width, target.height)

  claim if not options.has_valid_overlap() {
    fails :overlap_too_large
  } else if not options.has_mask_for(sample) {
    fails :mask_size_differs
  } else if options.poses.is_empty() {
    fails :no_poses
  } else if target.cells.any(cell => cell is none) and not options.has_room(sample, none, shape) {
    fails :no_room_for_patch(across, down) and (across, down) == shape
  } else {
    succeeds
  }

  claim if succeeds { result.has_size(target.width, target.height) }
  claim if succeeds {
    every index, cell in target.cells {
      if cell is some(value) { result.keeps(index, value) } else { result.copies(index, sample) }
    }
  }

  claim if succeeds and options.excluded is some(mask) { result.avoids(mask) }
  claim if succeeds {
    every patch in result.patches { patch.is_within(options.tolerance_percent) }
  }

  // Each patch examines `max_candidates` if there are that many, and misses no follow-on.
  claim if succeeds {
    result.has_full_draws_and_true_scores(sample, none, options, difference)
  }

  claim if succeeds { result.is_spaced(sample, none, options) }

  fill_target(sample, none, target, options, edit rng, difference)
}

// Fills the holes in a picture from the rest of it. `holes` is true at each cell to replace, and
// those cells are excluded along with any that the options exclude.
pub fn repair<T: Owned + Copy>(
  picture: Grid<T>,
  holes: Grid<Bool>,
  options: Options,
  edit rng: random.Rng,
  difference: fn(T, T) -> u32,
) -> Quilt<T> fails Problem uses nothing {
  spec shape = options.shape(picture.width, picture.height)

  claim if not options.has_mask_for(picture)
      or (holes.width, holes.height) != (picture.width, picture.height) {
    fails :mask_size_differs
  } else if not options.has_valid_overlap() {
    fails :overlap_too_large
  } else if options.poses.is_empty() {
    fails :no_poses
  } else if holes.cells.has(true) and not options.has_room(picture, holes, shape) {
    fails :no_room_for_patch(across, down) and (across, down) == shape
  } else {
    succeeds
  }

  claim if succeeds {
    result.has_size(picture.width, picture.height) and holes.is_same_size(picture)
  }

  claim if succeeds {
    every index, cell in picture.cells {
      if holes.cells[index] { result.copies(index, picture) } else { result.keeps(index, cell) }
    }
  }

  claim if succeeds { result.avoids(holes) }
  claim if succeeds and options.excluded is some(mask) { result.avoids(mask) }
  claim if succeeds {
    every patch in result.patches { patch.is_within(options.tolerance_percent) }
  }

  // Each patch examines `max_candidates` if there are that many, and misses no follow-on.
  claim if succeeds {
    result.has_full_draws_and_true_scores(picture, holes, options, difference)
  }

  claim if succeeds { result.is_spaced(picture, holes, options) }

  if not holes.is_same_size(picture) or not mask_fits(picture, options) { fail :mask_size_differs }

  target = picture.combine(holes, (cell, is_hole) => if is_hole { none } else { some(cell) })
  fill_target(picture, holes, target, options, edit rng, difference)
}
