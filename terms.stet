// The terms that the claims of `extend`, `fill` and `repair` are written in.

part of quilt

pub spec fn Quilt.has_size(self, width: Int, height: Int) -> Bool {
  @grid.width == width
    and @grid.height == height
    and @sources.width == width
    and @sources.height == height
    and @poses.width == width
    and @poses.height == height
}

// The cell has this value, and is recorded as fixed.
pub spec fn Quilt.keeps(self, index: Int, value: T) -> Bool {
  @sources.cells[index] is none
    and @poses.cells[index] is none
    and identical(@grid.cells[index], value)
}

// The cell has a pose and a source in the sample, and is exactly what's there.
pub spec fn Quilt.copies(self, index: Int, sample: Grid<T>) -> Bool {
  @poses.cells[index] is not none
    and @sources.cells[index] is some(source)
    and 0 <= source.x < sample.width
    and 0 <= source.y < sample.height
    and identical(@grid.cells[index], sample.cells[source.y * sample.width + source.x])
}

// No cell comes from a place where the mask is true.
pub spec fn Quilt.avoids(self, mask: Grid<Bool>) -> Bool {
  every cell in @sources.cells {
    if cell is some(source) { mask.cells.get(source.y * mask.width + source.x) == false }
  }
}

pub spec fn Patch.is_within(self, tolerance_percent: Int) -> Bool {
  @best_score <= @score and 100 * @score <= (100 + tolerance_percent) * @best_score
}

// The patches' records are a true account of how the quilt was made:
// - Each patch examined `max_candidates` different candidates, or all that there were, and missed
//   no follow-on besides (`Options.could_draw`).
// - Its score is its own, and its best score is the least of those candidates' (`Stage.ranks`).
// - Laying them in turn led from the fixed cells to the finished grid (`Stage.leads_to`).
//
// The result doesn't list the candidates, so separate terms couldn't say that those that were drawn
// are the ones that were scored.
pub spec fn Quilt.has_full_draws_and_true_scores(
  self,
  sample: Grid<T>,
  holes: Grid<Bool>?,
  options: Options,
  difference: fn(T, T) -> u32,
) -> Bool {
  shape = options.shape(@grid.width, @grid.height)
  spacing = options.spacing_in(@grid.width, @grid.height, holes is not none)
  every patch in @patches { (patch.width, patch.height) == shape } and any history: History<T> {
    history.explains(@patches, sample, difference)
      and @runs_between(history.before(0), history.last)
      and every number, step in history.steps {
        options.could_draw(
          step.candidates,
          sample,
          holes,
          spacing,
          @patches[number],
          @patches[..number],
        )
      }
  }
}

// Another name for the same promises, which is kept because callers' own claims may use it.
pub spec fn Quilt.has_true_scores(
  self,
  sample: Grid<T>,
  holes: Grid<Bool>?,
  options: Options,
  difference: fn(T, T) -> u32,
) -> Bool {
  @has_full_draws_and_true_scores(sample, holes, options, difference)
}

// Each patch is a usable block in an allowed pose, and keeps to the spacing unless it's crowded.
pub spec fn Quilt.is_spaced(self, sample: Grid<T>, holes: Grid<Bool>?, options: Options) -> Bool {
  spacing = options.spacing_in(@grid.width, @grid.height, holes is not none)
  every number, patch in @patches {
    options.is_spaced(patch, @patches[..number], sample, holes, spacing)
  }
}

// The patch is a candidate. It's one that spacing left, unless it's marked as crowded, and then
// spacing left none.
pub spec fn Options.is_spaced<T: Owned + Copy>(
  self,
  patch: Patch,
  earlier: [Patch],
  sample: Grid<T>,
  holes: Grid<Bool>?,
  spacing: Spacing,
) -> Bool {
  opaque

  shape = @shape(spacing.frame.width, spacing.frame.height)
  @offers(sample, holes, patch.candidate(), shape)
    and if patch.is_crowded {
      every candidate: Candidate {
        if @offers(sample, holes, candidate, shape) {
          not spacing.leaves(candidate, patch.at, earlier)
        }
      }
    } else {
      spacing.leaves(patch.candidate(), patch.at, earlier)
    }
}

// What each patch found and examined, and what the last one left. The code doesn't keep these.
pub spec data History<T: Owned + Copy> { steps: List<Step<T>>, last: Stage<T> }
pub spec data Step<T: Owned + Copy> { before: Stage<T>, candidates: List<Candidate> }

pub spec fn History.before(self, number: Int) -> Stage<T> {
  if 0 <= number < @steps.size { @steps[number].before } else { @last }
}

pub spec fn History.explains(
  self,
  patches: [Patch],
  sample: Grid<T>,
  difference: fn(T, T) -> u32,
) -> Bool {
  @steps.size == patches.size and every number, step in @steps {
    step.before.ranks(patches[number], step.candidates, sample, difference)
      and step.before.leads_to(@before(number + 1), patches[number], sample)
  }
}

// The first stage has just the fixed cells, and the last is the finished grid.
pub spec fn Quilt.runs_between(self, first: Stage<T>, last: Stage<T>) -> Bool {
  opaque

  (first.width, first.height) == (@grid.width, @grid.height)
    and first.cells.size == last.cells.size == @grid.cells.size == @sources.cells.size
    and every index, value in @grid.cells {
      identical(last.cells[index], some(value))
        and if @sources.cells[index] is none {
          identical(first.cells[index], some(value))
        } else {
          first.cells[index] is none
        }
    }
}

// A patch's candidates are all different, and may be used. Unless it's crowded, spacing leaves each
// of them. They include every such follow-on. Besides those there are `max_candidates`, or else all
// that there are.
pub spec fn Options.could_draw<T: Owned + Copy>(
  self,
  candidates: [Candidate],
  sample: Grid<T>,
  holes: Grid<Bool>?,
  spacing: Spacing,
  patch: Patch,
  earlier: [Patch],
) -> Bool {
  opaque

  shape = @shape(spacing.frame.width, spacing.frame.height)
  drawn =
    candidates.count(candidate => not @is_follow_on(candidate, patch.at, earlier, spacing.frame))
  drawn <= @max_candidates
    and candidates.all_distinct(candidate => candidate)
    and every candidate in candidates {
      @offers(sample, holes, candidate, shape) and spacing.admits(candidate, patch, earlier)
    }
    and every candidate: Candidate {
      if @offers(sample, holes, candidate, shape)
          and spacing.admits(candidate, patch, earlier)
          and (@is_follow_on(candidate, patch.at, earlier, spacing.frame)
            or drawn < @max_candidates) {
        candidates.has(candidate)
      }
    }
}

// With the option off, nothing is a follow-on.
pub spec fn Options.is_follow_on(
  self,
  candidate: Candidate,
  at: Position,
  earlier: [Patch],
  frame: Frame,
) -> Bool {
  opaque

  @follow_ons and any patch in earlier { frame.carries_on(patch, candidate, at) }
}

// In this place, the candidate has the patch's pose, and puts a cell of the sample just where the
// patch put it. That's what makes it a follow-on. One shared cell is enough.
pub spec fn Frame.carries_on(self, patch: Patch, candidate: Candidate, at: Position) -> Bool {
  opaque

  (width, height) = patch.pose.turned_shape((patch.width, patch.height))
  columns = in_both(patch.source.x, width, candidate.corner.x, width)
  rows = in_both(patch.source.y, height, candidate.corner.y, height)
  candidate.pose == patch.pose and any y in rows.0..rows.1 {
    any x in columns.0..columns.1 { @lands_alike(x, y, patch, candidate, at) }
  }
}

// The output's size, and which of its edges meet.
pub spec data Frame { width: Int, height: Int, wraps_across: Bool, wraps_down: Bool }

// The spacing, and the output that it's measured in.
pub spec data Spacing { cells: Int, frame: Frame, is_repair: Bool }

pub spec fn Options.spacing_in(self, width: Int, height: Int, is_repair: Bool) -> Spacing {
  frame = Frame {
    width,
    height,
    wraps_across: @wrap is :horizontal | :both and width > 1,
    wraps_down: @wrap is :vertical | :both and height > 1,
  }

  Spacing { cells: @spacing, frame, is_repair }
}

pub spec fn Spacing.admits(self, candidate: Candidate, patch: Patch, earlier: [Patch]) -> Bool {
  patch.is_crowded or @leaves(candidate, patch.at, earlier)
}

// In this place, the candidate doesn't repair from nearby, and is no earlier patch's twin.
pub spec fn Spacing.leaves(self, candidate: Candidate, at: Position, earlier: [Patch]) -> Bool {
  opaque

  not (@is_repair and @are_near(candidate.corner, at))
    and every patch in earlier { not @are_twins(patch, candidate, at) }
}

pub spec fn Spacing.are_near(self, one: Position, other: Position) -> Bool {
  @frame.are_within(@cells, one, other)
}

// They're less than the reach apart, both across and down, the short way around if that wraps.
pub spec fn Frame.are_within(self, reach: Int, one: Position, other: Position) -> Bool {
  (across, down) = ((one.x - other.x).abs(), (one.y - other.y).abs())
  reach > 0
    and (across < reach or (@wraps_across and @width - across < reach))
    and (down < reach or (@wraps_down and @height - down < reach))
}

pub spec fn Spacing.are_twins(self, patch: Patch, candidate: Candidate, at: Position) -> Bool {
  @are_near(patch.at, at) and @repeats(patch, candidate, at)
}

// The blocks share more than half of their cells, and one of those lands in two different places.
pub spec fn Spacing.repeats(self, patch: Patch, candidate: Candidate, at: Position) -> Bool {
  opaque

  shape = (patch.width, patch.height)
  (one, other) = (patch.pose.turned_shape(shape), candidate.pose.turned_shape(shape))
  columns = in_both(patch.source.x, one.0, candidate.corner.x, other.0)
  rows = in_both(patch.source.y, one.1, candidate.corner.y, other.1)
  2 * (columns.1 - columns.0) * (rows.1 - rows.0) > patch.width * patch.height
    and any y in rows.0..rows.1 {
      any x in columns.0..columns.1 { not @frame.lands_alike(x, y, patch, candidate, at) }
    }
}

// This cell of the sample lands on the same cell of the output in the patch and in the candidate.
pub spec fn Frame.lands_alike(
  self,
  x: Int,
  y: Int,
  patch: Patch,
  candidate: Candidate,
  at: Position,
) -> Bool {
  shape = (patch.width, patch.height)
  @landing(x, y, patch.candidate(), patch.at, shape) == @landing(x, y, candidate, at, shape)
}

// The start and the end of what two stretches of columns or rows have in common.
pub spec fn in_both(start: Int, size: Int, other_start: Int, other_size: Int) -> (Int, Int) {
  first = max(start, other_start)
  (first, max(first, min(start + size, other_start + other_size)))
}

// The cell of the output that a cell of the sample lands on, if a candidate is laid in this place.
pub spec fn Frame.landing(
  self,
  x: Int,
  y: Int,
  candidate: Candidate,
  at: Position,
  shape: (Int, Int),
) -> (Int, Int) {
  (right, down) = candidate.pose.moved(x - candidate.corner.x, y - candidate.corner.y, shape)
  (wrapped(at.x + right, @width, @wraps_across), wrapped(at.y + down, @height, @wraps_down))
}

pub spec fn wrapped(coordinate: Int, length: Int, wraps: Bool) -> Int {
  if wraps and length > 0 { coordinate.floor_mod(length) } else { coordinate }
}

// The output between two patches. A cell is none while it's empty.
pub spec data Stage<T: Owned + Copy> { width: Int, height: Int, cells: List<T?> }

pub spec fn Patch.candidate(self) -> Candidate { Candidate { corner: @source, pose: @pose } }

// How wide a block has to be to make this patch in this pose.
pub spec fn Patch.block_width(self, pose: Pose) -> Int { pose.turned_shape((@width, @height)).0 }

// The index of the cell that a block's nth, in reading order, lands on in a patch's place. It may
// be across an edge that wraps.
pub spec fn Stage.under(self, patch: Patch, pose: Pose, n: Int) -> Int {
  across = patch.block_width(pose)
  if @width <= 0 or @height <= 0 or across == 0 { return 0 }
  (x, y) = pose.moved(n % across, n / across, (patch.width, patch.height))
  (patch.at.y + y).floor_mod(@height) * @width + (patch.at.x + x).floor_mod(@width)
}

// The index in the sample of the nth cell of a candidate's block, for a patch of this size.
pub spec fn Patch.in_block(self, candidate: Candidate, n: Int, sample_width: Int) -> Int {
  across = @block_width(candidate.pose)
  if across == 0 { return 0 }
  (candidate.corner.y + n / across) * sample_width + candidate.corner.x + n % across
}

// What a candidate scores in a patch's place: the sum of its differences from all that's under it.
pub spec fn Stage.score(
  self,
  patch: Patch,
  candidate: Candidate,
  sample: Grid<T>,
  difference: fn(T, T) -> u32,
) -> Int {
  opaque

  range_list(0, patch.width * patch.height)
    .sum(n => @nth_score(patch, candidate, n, sample, difference))
}

pub spec fn Stage.nth_score(
  self,
  patch: Patch,
  candidate: Candidate,
  n: Int,
  sample: Grid<T>,
  difference: fn(T, T) -> u32,
) -> Int {
  cell = @cells.get(@under(patch, candidate.pose, n)) else return 0
  laid = cell else return 0
  landing = sample.cells.get(patch.in_block(candidate, n, sample.width)) else return 0
  search.difference_of(laid, landing, difference)
}

// The patch is one of the candidates. Its score is what it truly scores, and its best score is the
// least that any of them does.
pub spec fn Stage.ranks(
  self,
  patch: Patch,
  candidates: [Candidate],
  sample: Grid<T>,
  difference: fn(T, T) -> u32,
) -> Bool {
  opaque

  candidates.size == patch.examined
    and candidates.has(patch.candidate())
    and patch.score == @score(patch, patch.candidate(), sample, difference)
    and every candidate in candidates {
      patch.best_score <= @score(patch, candidate, sample, difference)
    }
    and any candidate in candidates {
      patch.best_score == @score(patch, candidate, sample, difference)
    }
}

// Each cell of the next stage is as it was, or is the cell of the patch's block that lands on it.
pub spec fn Stage.leads_to(self, next: Stage<T>, patch: Patch, sample: Grid<T>) -> Bool {
  opaque

  (next.width, next.height, next.cells.size) == (@width, @height, @cells.size)
    and every index, cell in next.cells {
      identical(cell, @cells[index]) or any n in 0..patch.width * patch.height {
        index == @under(patch, patch.pose, n)
          and identical(cell, sample.cells.get(patch.in_block(patch.candidate(), n, sample.width)))
      }
    }
}

// The overlap is under half of a patch. The default always is.
pub spec fn Options.has_valid_overlap(self) -> Bool {
  if @overlap is some(overlap) { 2 * overlap < @patch_size }
}

pub spec fn Options.has_mask_for<T: Owned + Copy>(self, sample: Grid<T>) -> Bool {
  if @excluded is some(mask) { mask.width == sample.width and mask.height == sample.height }
}

// The width and the height of each patch, in an output of this size.
pub spec fn Options.shape(self, width: Int, height: Int) -> (Int, Int) {
  (
    patch_side(@patch_size, width, @wrap is :horizontal | :both),
    patch_side(@patch_size, height, @wrap is :vertical | :both),
  )
}

pub spec fn patch_side(patch_size: Int, length: Int, wraps: Bool) -> Int {
  min(patch_size, if wraps and length > 1 { length - 1 } else { length })
}

// The block of this shape lies in the sample, and has no hole and no excluded cell.
pub spec fn Options.allows<T: Owned + Copy>(
  self,
  sample: Grid<T>,
  holes: Grid<Bool>?,
  corner: Position,
  shape: (Int, Int),
) -> Bool {
  every y in corner.y..corner.y + shape.1 {
    every x in corner.x..corner.x + shape.0 {
      0 <= x < sample.width
        and 0 <= y < sample.height
        and not is_marked(@excluded, x, y)
        and not is_marked(holes, x, y)
    }
  }
}

// The pose is allowed, and so is the block that it would make into a patch of this shape.
pub spec fn Options.offers<T: Owned + Copy>(
  self,
  sample: Grid<T>,
  holes: Grid<Bool>?,
  candidate: Candidate,
  shape: (Int, Int),
) -> Bool {
  @poses.has(candidate.pose)
    and @allows(sample, holes, candidate.corner, candidate.pose.turned_shape(shape))
}

pub spec fn Options.has_room<T: Owned + Copy>(
  self,
  sample: Grid<T>,
  holes: Grid<Bool>?,
  shape: (Int, Int),
) -> Bool {
  any candidate: Candidate { @offers(sample, holes, candidate, shape) }
}

pub spec fn is_marked(mask: Grid<Bool>?, x: Int, y: Int) -> Bool {
  mask is some(marks) and marks.cells.get(y * marks.width + x) == true
}
