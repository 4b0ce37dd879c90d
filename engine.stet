// Makes a quilt for the public calls: checks the request, and then lays a patch at a time.

part of quilt

// Does the work of `fill` and `repair`. Only a repair has holes, and its sample is its picture.
fn fill_target<T: Owned + Copy>(
  sample: Grid<T>,
  holes: Grid<Bool>?,
  target: Grid<T?>,
  options: Options,
  edit rng: random.Rng,
  difference: fn(T, T) -> u32,
) -> Quilt<T> fails Problem {
  spec shape = options.shape(target.width, target.height)

  proved require if holes is some(mask) { mask.is_same_size(sample) }
  claim if not options.has_valid_overlap() {
    fails :overlap_too_large
  } else if not options.has_mask_for(sample) {
    fails :mask_size_differs
  } else if options.poses.is_empty() {
    fails :no_poses
  } else if target.cells.any(cell => cell is none) and not options.has_room(sample, holes, shape) {
    fails :no_room_for_patch(across, down) and (across, down) == shape
  } else {
    succeeds
  }

  claim if succeeds { result.has_size(target.width, target.height) }
  claim if succeeds {
    every index, cell in target.cells {
      if cell is some(value) { result.keeps(index, value) } else { result.copies(index, sample) }
    }
  }

  claim if succeeds and holes is some(mask) { result.avoids(mask) }
  claim if succeeds and options.excluded is some(mask) { result.avoids(mask) }
  claim if succeeds {
    every patch in result.patches { patch.is_within(options.tolerance_percent) }
  }

  claim if succeeds {
    result.has_full_draws_and_true_scores(sample, holes, options, difference)
  }

  claim if succeeds { result.is_spaced(sample, holes, options) }

  overlap = options.overlap else ((options.patch_size + 1) / 4)
  if 2 * overlap >= options.patch_size { fail :overlap_too_large }
  if not mask_fits(sample, options) { fail :mask_size_differs }
  if options.poses.is_empty() { fail :no_poses }

  // A target with no cells may still have a side that's far too long to divide into patches.
  if target.cells.all(cell => cell is not none) {
    made = unchanged(target)
    proof needs_no_history(made, sample, holes, options, difference)
    return made
  }

  columns = Axis.new(target.width, options.wrap.joins_sides, options.patch_size, overlap)
  rows = Axis.new(target.height, options.wrap.joins_top_and_bottom, options.patch_size, overlap)
  excluded = excluded_from(sample, holes, options)
  swatch = Swatch { grid: sample, excluded }
  stock = Stock.new(swatch, options.poses, columns.patch_size, rows.patch_size)
  proof blocks_are_allowed(stock, swatch, holes, options, shape)
  if stock.poses.is_empty() { fail :no_room_for_patch(columns.patch_size, rows.patch_size) }

  var output = Canvas<T>.new(swatch, target, columns, rows)
  spec first = output
  spec spacing = options.spacing_in(target.width, target.height, holes is not none)
  prove spacing_on(output, options.spacing, holes is not none) == spacing
  patches = lay_patches(edit output, stock, holes is not none, options, edit rng, difference)
  prove any history: History<T> {
    history.records(first, output, patches, stock, spacing, options, difference)
  }

  worst_seams = seams.worst(output, options.max_seams, difference)
  (values, sources) = output.finish()
  made = Quilt { grid: values, sources, poses: output.poses(), patches, worst_seams }
  prove made.runs_between(stage_of(first), stage_of(output))
  proof history_tells_all(made, first, output, stock, holes, options, spacing, difference)
  made
}

fn mask_fits<T: Owned + Copy>(sample: Grid<T>, options: Options) -> Bool {
  if options.excluded is some(mask) { mask.is_same_size(sample) } else { true }
}

fn excluded_from<T: Owned + Copy>(
  sample: Grid<T>,
  holes: Grid<Bool>?,
  options: Options,
) -> Grid<Bool> {
  excluded = options.excluded else sample.map(_ => false)
  gaps = holes else return excluded
  excluded.combine(gaps, (is_excluded, is_hole) => is_excluded or is_hole)
}

// The result for a target that has nothing to fill.
fn unchanged<T: Owned + Copy>(target: Grid<T?>) -> Quilt<T> {
  Quilt {
    grid: target.map(cell => cell else panic("every cell is fixed")),
    sources: Grid<Position?>.filled(target.width, target.height, none),
    poses: Grid<Pose?>.filled(target.width, target.height, none),
    patches: [],
    worst_seams: [],
  }
}

// Fills every empty cell, and returns the patches in the order that they were laid.
fn lay_patches<T: Owned + Copy>(
  edit output: Canvas<T>,
  stock: Stock,
  is_repair: Bool,
  options: Options,
  edit rng: random.Rng,
  difference: fn(T, T) -> u32,
) -> List<Patch> {
  spec spacing = spacing_on(old output, options.spacing, is_repair)

  proved require every candidate: Candidate {
    if stock.has(candidate) { output.can_use(candidate) }
  }

  claim every patch in result { patch.is_within(options.tolerance_percent) }
  claim output.is_complete()
  claim every patch in result {
    (patch.width, patch.height) == (output.columns.patch_size, output.rows.patch_size)
  }

  claim any history: History<T> {
    history.records(old output, output, result, stock, spacing, options, difference)
  }

  var patches = List<Patch>()
  var dealer = Dealer.new(output, stock, options, is_repair)
  spec var history = History<T> { steps: [], last: stage_of(output) }
  tiles = order.tiles_to_fill(output)
  for number, tile in tiles {
    invariant every at: Position {
      if output.fixed.has(at.x, at.y) and not output.is_filled(at.x, at.y) {
        any later in number..tiles.size { tiles[later].has_in_core(at) }
      }
    }

    invariant history.records(old output, output, patches, stock, spacing, options, difference)

    // Each draw takes account of every earlier patch.
    invariant dealer.tracks(patches)

    draw = dealer.draw(output.place_of(tile), patches, edit rng)
    patch =
      choose_patch(output, tile, stock.poses, draw, options.tolerance_percent, edit rng, difference)
    lay_patch(edit output, tile, patch, number, difference)
    prove is_drawn_from(draw.candidates, stock, spacing, patch, patches, options)
    dealer.add(patch)
    patches.push(patch)

    spec history = History<T> {
      steps: history.steps + [Step<T> { before: history.last, candidates: draw.candidates }],
      last: stage_of(output),
    }
  }

  patches
}

// Scores a draw's candidates in a tile's place, and picks one. Each is in one of these poses.
fn choose_patch<T: Owned + Copy>(
  output: Canvas<T>,
  tile: Tile,
  poses: [Pose],
  draw: Draw,
  tolerance_percent: u32,
  edit rng: random.Rng,
  difference: fn(T, T) -> u32,
) -> Patch {
  proved require output.has_tile(tile)
  claim result.is_within(tolerance_percent)
  claim is_placed(output, tile, result)
  claim draw.candidates.has(result.candidate()) and result.is_crowded == draw.is_crowded
  claim stage_of(output).ranks(result, draw.candidates, output.swatch.grid, difference)

  sample = output.swatch.grid
  runs_by_pose = runs_in_poses(output, tile, poses, difference)
  trials = draw.candidates.map(candidate => Trial {
    corner: candidate.corner.y * sample.width + candidate.corner.x,
    pose_index: poses.find(candidate.pose) else panic("each candidate is in one of the poses"),
  })

  choice =
    search.choose(sample.cells, trials, runs_by_pose, tolerance_percent, edit rng, difference)
  chosen = draw.candidates[choice.candidate]
  patch = Patch {
    at: output.place_of(tile),
    source: chosen.corner,
    pose: chosen.pose,
    width: output.columns.patch_size,
    height: output.rows.patch_size,
    score: choice.score,
    best_score: choice.best_score,
    examined: draw.candidates.size,
    is_crowded: draw.is_crowded,
  }

  prove every n, candidate in draw.candidates {
    stage_of(output).score(patch, candidate, sample, difference)
      == search.trial_score(sample.cells, trials[n], runs_by_pose, difference)
  } by {
    prove scores_truly(output, tile, candidate.pose, runs_by_pose[trials[n].pose_index], difference)
  }

  patch
}

// For each pose, lists the cells that a block is scored against in a tile's place.
fn runs_in_poses<T: Owned + Copy>(
  output: Canvas<T>,
  tile: Tile,
  poses: [Pose],
  difference: fn(T, T) -> u32,
) -> List<List<Run<T>>> {
  proved require output.has_tile(tile)
  claim result.size == poses.size
  claim every n, runs in result { scores_truly(output, tile, poses[n], runs, difference) }

  var runs_by_pose = List<List<Run<T>>>()
  for done, way in poses {
    // Each pose so far has its runs, at the same index.
    invariant runs_by_pose.size == done
      and every n, runs in runs_by_pose { scores_truly(output, tile, poses[n], runs, difference) }

    covered = output.covered(tile, way)
    runs = output.runs_under(covered, difference)
    proof runs_score_truly(output, tile, way, covered, runs, difference)
    runs_by_pose.push(runs)
  }

  runs_by_pose
}

// Cuts a patch's overlaps, and copies the cells that are on its side of the cut.
fn lay_patch<T: Owned + Copy>(
  edit output: Canvas<T>,
  tile: Tile,
  patch: Patch,
  number: Size,
  difference: fn(T, T) -> u32,
) {
  proved require is_placed(output, tile, patch), output.can_use(patch.candidate())
  claim stage_of(old output).leads_to(stage_of(output), patch, output.swatch.grid)
  claim every at: Position {
    if tile.has_in_core(at) or (old output).is_filled(at.x, at.y) { output.is_filled(at.x, at.y) }
  }

  spec before = output
  block = Candidate { corner: patch.source, pose: patch.pose }
  taken = stitch.cells_to_take(output, tile, block, difference)
  output.paste(taken, block, number)
  proof pasting_leads_on(before, output, tile, patch, taken)
}
