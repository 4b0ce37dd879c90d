// Why what's proved of the canvas holds of the stages that the public claims are about.

part of quilt

spec fn stage_of<T: Owned + Copy>(output: Canvas<T>) -> Stage<T> {
  Stage { width: output.fixed.width, height: output.fixed.height, cells: output.values() }
}

// The patch's record has the tile's place and size.
spec fn is_placed<T: Owned + Copy>(output: Canvas<T>, tile: Tile, patch: Patch) -> Bool {
  output.has_tile(tile)
    and patch.width == output.columns.patch_size
    and patch.height == output.rows.patch_size
    and patch.at.x == tile.columns.start.floor_mod(output.columns.length)
    and patch.at.y == tile.rows.start.floor_mod(output.rows.length)
}

proof fn wraps_once(start: Int, offset: Int, length: Int) {
  require length >= 1
  claim (start.floor_mod(length) + offset).floor_mod(length) == (start + offset).floor_mod(length)
}

proof fn spot_is_nth<T: Owned + Copy>(
  output: Canvas<T>,
  tile: Tile,
  patch: Patch,
  way: Pose,
  spot: Covered,
) {
  spec across = patch.block_width(way)
  spec n = spot.down * across + spot.right

  require is_placed(output, tile, patch), output.is_under(tile, way, spot)

  claim 0 <= n < patch.width * patch.height
  claim n % across == spot.right and n / across == spot.down
  claim stage_of(output).under(patch, way, n) == output.index_of(spot.at)

  unfold output.is_under(tile, way, spot)
  (x, y) = way.moved(spot.right, spot.down, output.patch_shape())

  // The patch's corner is recorded after wrapping, and wrapping again comes to the same column.
  wraps_once(tile.columns.start, x, output.columns.length)

  // The rows go the same way.
  wraps_once(tile.rows.start, y, output.rows.length)
}

proof fn scores_agree<T: Owned + Copy>(
  output: Canvas<T>,
  tile: Tile,
  patch: Patch,
  covered: [Covered],
  candidate: Candidate,
  corner: Int,
  difference: fn(T, T) -> u32,
) {
  spec sample = output.swatch.grid

  require is_placed(output, tile, patch),
    corner == candidate.corner.y * sample.width + candidate.corner.x
  require covered.size == patch.width * patch.height
  require every spot in covered { output.is_under(tile, candidate.pose, spot) }
  require every n, spot in covered {
    n == spot.down * patch.block_width(candidate.pose) + spot.right
  }

  claim stage_of(output).score(patch, candidate, sample, difference)
    == covered.sum(spot => output.spot_score(spot, corner, difference))

  prove every n, spot in covered {
    stage_of(output).nth_score(patch, candidate, n, sample, difference)
      == output.spot_score(spot, corner, difference)
  } by {
    spot_is_nth(output, tile, patch, candidate.pose, spot)
  }
}

proof fn pasting_leads_on<T: Owned + Copy>(
  before: Canvas<T>,
  after: Canvas<T>,
  tile: Tile,
  patch: Patch,
  taken: [Covered],
) {
  spec sample = before.swatch.grid

  require is_placed(before, tile, patch),
    every spot in taken { before.is_under(tile, patch.pose, spot) }
  require after.fixed.is_same_size(before.fixed), identical(after.swatch.grid, sample)
  require every index in 0..after.fixed.cells.size {
    identical(after.value(index), before.value(index))
      or any spot in taken { after.is_pasted(index, spot, patch.source) }
  }

  claim stage_of(before).leads_to(stage_of(after), patch, sample)

  prove every spot in taken, index in 0..after.fixed.cells.size {
    if after.is_pasted(index, spot, patch.source) {
      any n in 0..patch.width * patch.height {
        index == stage_of(before).under(patch, patch.pose, n)
          and identical(
            after.value(index),
            sample.cells.get(patch.in_block(patch.candidate(), n, sample.width)),
          )
      }
    }
  } by {
    spot_is_nth(before, tile, patch, patch.pose, spot)
  }
}

spec fn is_drawn_from(candidates: [Candidate], stock: Stock, count: Int) -> Bool {
  candidates.size <= count
    and candidates.all_distinct(candidate => candidate)
    and every candidate in candidates { stock.has(candidate) }
    and (candidates.size == count or every candidate: Candidate {
      if stock.has(candidate) { candidates.has(candidate) }
    })
}

// The history leads from one canvas to the other by these patches.
spec fn History.records(
  self,
  start: Canvas<T>,
  end: Canvas<T>,
  patches: [Patch],
  stock: Stock,
  max_candidates: Int,
  difference: fn(T, T) -> u32,
) -> Bool {
  @explains(patches, end.swatch.grid, difference)
    and identical(@before(0), stage_of(start))
    and identical(@last, stage_of(end))
    and every step in @steps { is_drawn_from(step.candidates, stock, max_candidates) }
}

// The stock's candidates are just those that the options offer.
proof fn blocks_are_allowed<T: Owned + Copy>(
  stock: Stock,
  swatch: Swatch<T>,
  options: Options,
  shape: (Int, Int),
) {
  require every candidate: Candidate {
    (width, height) = candidate.pose.turned_shape(shape)
    stock.has(candidate)
      == (options.poses.has(candidate.pose) and swatch.is_clear(candidate.corner, width, height))
  }

  require if options.excluded is some(mask) {
    identical(mask, swatch.excluded)
  } else {
    every is_excluded in swatch.excluded.cells { not is_excluded }
  }

  claim stock.poses.is_empty() != options.has_room(swatch.grid, none, shape)
  claim every step: Step<T> {
    if is_drawn_from(step.candidates, stock, options.max_candidates) {
      options.could_draw(step.candidates, swatch.grid, none, shape)
    }
  }
}

proof fn needs_no_history<T: Owned + Copy>(
  made: Quilt<T>,
  sample: Grid<T>,
  options: Options,
  difference: fn(T, T) -> u32,
) {
  require made.patches.is_empty(), made.has_size(made.grid.width, made.grid.height)
  require every source in made.sources.cells { source is none }
  claim made.has_true_scores(sample, none, options, difference)

  cells = made.grid.cells.map(value => some(value))
  history = History<T> {
    steps: [],
    last: Stage<T> { width: made.grid.width, height: made.grid.height, cells },
  }

  prove history.explains(made.patches, sample, difference)
    and made.runs_between(history.before(0), history.last)
}
