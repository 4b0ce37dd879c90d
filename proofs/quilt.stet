// Why what's proved of the canvas holds of the stages that the public claims are about.

part of quilt

// The patch's record has the tile's place and size.
spec fn is_placed<T: Owned + Copy>(output: Canvas<T>, tile: Tile, patch: Patch) -> Bool {
  output.has_tile(tile)
    and patch.width == output.columns.patch_size
    and patch.height == output.rows.patch_size
    and patch.at.x == tile.columns.start.floor_mod(output.columns.length)
    and patch.at.y == tile.rows.start.floor_mod(output.rows.length)
}

proof fn spot_is_nth<T: Owned + Copy>(
  output: Canvas<T>,
  tile: Tile,
  patch: Patch,
  way: Pose,
  spot: Covered,
) {
  spec across = patch.block_width(way)
  spec n = spot.down * across + spot.right

  require is_placed(output, tile, patch), output.is_under(tile, way, spot)

  claim 0 <= n < patch.width * patch.height
  claim n % across == spot.right and n / across == spot.down
  claim stage_of(output).under(patch, way, n) == output.index_of(spot.at)

  (x, y) = way.moved(spot.right, spot.down, output.patch_shape())

  // The patch's corner is recorded after wrapping, and wrapping again comes to the same column.
  wraps_once(tile.columns.start, x, output.columns.length)

  // The rows go the same way.
  wraps_once(tile.rows.start, y, output.rows.length)
}

proof fn scores_agree<T: Owned + Copy>(
  output: Canvas<T>,
  tile: Tile,
  patch: Patch,
  covered: [Covered],
  candidate: Candidate,
  corner: Int,
  difference: fn(T, T) -> u32,
) {
  spec sample = output.swatch.grid

  require is_placed(output, tile, patch),
    corner == candidate.corner.y * sample.width + candidate.corner.x
  require covered.size == patch.width * patch.height
  require every spot in covered { output.is_under(tile, candidate.pose, spot) }
  require every n, spot in covered {
    n == spot.down * patch.block_width(candidate.pose) + spot.right
  }

  claim stage_of(output).score(patch, candidate, sample, difference)
    == covered.sum(spot => output.spot_score(spot, corner, difference))

  prove every n, spot in covered {
    stage_of(output).nth_score(patch, candidate, n, sample, difference)
      == output.spot_score(spot, corner, difference)
  } by {
    spot_is_nth(output, tile, patch, candidate.pose, spot)
  }
}

// Any block in this pose scores the same against the runs as it does against the stage.
spec fn scores_truly<T: Owned + Copy>(
  output: Canvas<T>,
  tile: Tile,
  way: Pose,
  runs: [Run<T>],
  difference: fn(T, T) -> u32,
) -> Bool {
  opaque

  sample = output.swatch.grid
  every patch: Patch, candidate: Candidate, corner: Size {
    if is_placed(output, tile, patch)
        and candidate.pose == way
        and corner == candidate.corner.y * sample.width + candidate.corner.x {
      stage_of(output).score(patch, candidate, sample, difference)
        == search.full_score(sample.cells, corner, runs, difference)
    }
  }
}

proof fn runs_score_truly<T: Owned + Copy>(
  output: Canvas<T>,
  tile: Tile,
  way: Pose,
  covered: [Covered],
  runs: [Run<T>],
  difference: fn(T, T) -> u32,
) {
  spec sample = output.swatch.grid

  require covered.size == output.columns.patch_size * output.rows.patch_size
  require every spot in covered { output.is_under(tile, way, spot) }
  require every n, spot in covered { n == spot.down * output.block_shape(way).0 + spot.right }
  require every corner: Size {
    search.full_score(sample.cells, corner, runs, difference)
      == covered.sum(spot => output.spot_score(spot, corner, difference))
  }

  claim scores_truly(output, tile, way, runs, difference)

  prove every patch: Patch, candidate: Candidate, corner: Size {
    if is_placed(output, tile, patch)
        and candidate.pose == way
        and corner == candidate.corner.y * sample.width + candidate.corner.x {
      stage_of(output).score(patch, candidate, sample, difference)
        == search.full_score(sample.cells, corner, runs, difference)
    }
  } by {
    scores_agree(output, tile, patch, covered, candidate, corner, difference)
  }
}

proof fn pasting_leads_on<T: Owned + Copy>(
  before: Canvas<T>,
  after: Canvas<T>,
  tile: Tile,
  patch: Patch,
  taken: [Covered],
) {
  spec sample = before.swatch.grid

  require is_placed(before, tile, patch),
    every spot in taken { before.is_under(tile, patch.pose, spot) }
  require after.fixed.is_same_size(before.fixed), identical(after.swatch.grid, sample)
  require every index in 0..after.fixed.cells.size {
    identical(after.value(index), before.value(index))
      or any spot in taken { after.is_pasted(index, spot, patch.source) }
  }

  claim stage_of(before).leads_to(stage_of(after), patch, sample)

  prove every spot in taken, index in 0..after.fixed.cells.size {
    if after.is_pasted(index, spot, patch.source) {
      any n in 0..patch.width * patch.height {
        index == stage_of(before).under(patch, patch.pose, n)
          and identical(
            after.value(index),
            sample.cells.get(patch.in_block(patch.candidate(), n, sample.width)),
          )
      }
    }
  } by {
    spot_is_nth(before, tile, patch, patch.pose, spot)
  }
}

// The candidates are a full draw for this patch's place, and it's one of them.
spec fn is_drawn_from(
  candidates: [Candidate],
  stock: Stock,
  spacing: Spacing,
  patch: Patch,
  earlier: [Patch],
  options: Options,
) -> Bool {
  opaque

  is_full_draw(candidates, patch.is_crowded, stock, options, spacing, patch.at, earlier)
    and candidates.has(patch.candidate())
}

// The history leads from one canvas to the other by these patches.
spec fn History.records(
  self,
  start: Canvas<T>,
  end: Canvas<T>,
  patches: [Patch],
  stock: Stock,
  spacing: Spacing,
  options: Options,
  difference: fn(T, T) -> u32,
) -> Bool {
  @explains(patches, end.swatch.grid, difference)
    and identical(@before(0), stage_of(start))
    and identical(@last, stage_of(end))
    and every number, step in @steps {
      is_drawn_from(step.candidates, stock, spacing, patches[number], patches[..number], options)
    }
}

// The stock's candidates are just those that the options offer.
proof fn blocks_are_allowed<T: Owned + Copy>(
  stock: Stock,
  swatch: Swatch<T>,
  holes: Grid<Bool>?,
  options: Options,
  shape: (Int, Int),
) {
  require every candidate: Candidate {
    (width, height) = candidate.pose.turned_shape(shape)
    stock.has(candidate)
      == (options.poses.has(candidate.pose) and swatch.is_clear(candidate.corner, width, height))
  }

  require every x: Int, y: Int {
    swatch.allows(x, y)
      == (swatch.grid.has(x, y)
        and not is_marked(options.excluded, x, y)
        and not is_marked(holes, x, y))
  }

  claim every candidate: Candidate {
    stock.has(candidate) == options.offers(swatch.grid, holes, candidate, shape)
  }
}

// What a history records about the canvas and the stock holds of the quilt and the options too.
proof fn history_tells_all<T: Owned + Copy>(
  made: Quilt<T>,
  start: Canvas<T>,
  end: Canvas<T>,
  stock: Stock,
  holes: Grid<Bool>?,
  options: Options,
  spacing: Spacing,
  difference: fn(T, T) -> u32,
) {
  spec sample = end.swatch.grid
  spec shape = options.shape(made.grid.width, made.grid.height)

  require spacing == options.spacing_in(made.grid.width, made.grid.height, holes is not none)
  require any history: History<T> {
    history.records(start, end, made.patches, stock, spacing, options, difference)
  }

  require made.runs_between(stage_of(start), stage_of(end))
  require every patch in made.patches { (patch.width, patch.height) == shape }
  require every candidate: Candidate {
    stock.has(candidate) == options.offers(sample, holes, candidate, shape)
  }

  claim made.has_full_draws_and_true_scores(sample, holes, options, difference)
  claim made.is_spaced(sample, holes, options)

  prove every history: History<T> {
    if history.records(start, end, made.patches, stock, spacing, options, difference) {
      made.has_full_draws_and_true_scores(sample, holes, options, difference)
        and made.is_spaced(sample, holes, options)
    }
  } by {
    prove every number, patch in made.patches {
      options.could_draw(
        history.steps[number].candidates,
        sample,
        holes,
        spacing,
        patch,
        made.patches[..number],
      ) and options.is_spaced(patch, made.patches[..number], sample, holes, spacing)
    } by {
      draw_tells_all(
        history.steps[number].candidates,
        stock,
        sample,
        holes,
        options,
        spacing,
        patch,
        made.patches[..number],
      )
    }
  }
}

proof fn draw_tells_all<T: Owned + Copy>(
  candidates: [Candidate],
  stock: Stock,
  sample: Grid<T>,
  holes: Grid<Bool>?,
  options: Options,
  spacing: Spacing,
  patch: Patch,
  earlier: [Patch],
) {
  spec shape = options.shape(spacing.frame.width, spacing.frame.height)

  require is_drawn_from(candidates, stock, spacing, patch, earlier, options)
  require every candidate: Candidate {
    stock.has(candidate) == options.offers(sample, holes, candidate, shape)
  }

  claim options.could_draw(candidates, sample, holes, spacing, patch, earlier)
  claim options.is_spaced(patch, earlier, sample, holes, spacing)
}

proof fn needs_no_history<T: Owned + Copy>(
  made: Quilt<T>,
  sample: Grid<T>,
  holes: Grid<Bool>?,
  options: Options,
  difference: fn(T, T) -> u32,
) {
  require made.patches.is_empty(), made.has_size(made.grid.width, made.grid.height)
  require every source in made.sources.cells { source is none }
  claim made.has_full_draws_and_true_scores(sample, holes, options, difference)

  cells = made.grid.cells.map(value => some(value))
  history = History<T> {
    steps: [],
    last: Stage<T> { width: made.grid.width, height: made.grid.height, cells },
  }

  prove history.explains(made.patches, sample, difference)
    and made.runs_between(history.before(0), history.last)
}
