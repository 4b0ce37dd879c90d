// The output while it's being made. It records where each cell comes from, and holds no values of
// its own, so a cell can't differ from its source.

part proofs/canvas

import ./extent { Extent, Side }
import ./grid { Grid, Position }
import ./layout { Axis, Span }
import ./pose { Candidate, Pose }
import ./search { Run }
import ./swatch { Swatch }

// A cell of the output that was taken from the sample. Patches are numbered as they're laid.
pub data Copied { source: Position, pose: Pose, patch: Size }

// A cell that has a value. A fixed one has no source, and stays upright.
pub data Cell<T: Owned + Copy> { value: read T, source: Position?, pose: Pose = :upright }

// The place for one patch.
pub data Tile { columns: Span, rows: Span }

// A cell of the output that lies under a patch. The block's cell that lands on it is this far from
// the block's top left corner in the sample.
pub data Covered { at: Position, right: Size, down: Size }

pub type Canvas<T: Owned + Copy> {
  pub readonly swatch: Swatch<T>,
  pub readonly fixed: read Grid<T?>,
  pub readonly columns: Axis,
  pub readonly rows: Axis,
  pub readonly copied: Grid<Copied?>,
}
  where copied.width == fixed.width == columns.length
    and copied.height == fixed.height == rows.length
  claim every cell in @copied.cells {
    if cell is some(copied) { @swatch.allows(copied.source.x, copied.source.y) }
  }

pub fn Canvas.new(
  swatch: Swatch<T>,
  fixed: Grid<T?>,
  take columns: Axis,
  take rows: Axis,
) -> Canvas<T> {
  require columns.length == fixed.width, rows.length == fixed.height

  Canvas {
    swatch,
    fixed,
    columns,
    rows,
    copied: Grid<Copied?>.filled(fixed.width, fixed.height, none),
  }
}

pub fn Canvas.extent(self) -> Extent {
  Extent {
    across: Side { length: @columns.length, wraps: @columns.wraps },
    down: Side { length: @rows.length, wraps: @rows.wraps },
  }
}

// Returns none if the cell is still empty.
pub fn Canvas.cell(self, at: Position) -> Cell<T>? {
  claim (result is not none) == @is_filled(at.x, at.y)
  claim if result is some(cell) {
    @value(@index_of(at)) is some(value) and identical(value, cell.value)
  } else {
    @value(@index_of(at)) is none
  }

  if @fixed.at(at.x, at.y) is some(value) { return Cell { value, source: none } }
  Copied { source, pose, .. } = try @copied.at(at.x, at.y)
  Cell { value: @swatch.grid.at(source.x, source.y), source, pose }
}

// For use once every tile has been laid.
pub fn Canvas.filled_cell(self, at: Position) -> Cell<T> {
  @cell(at) else panic("the tiles' cores cover the output")
}

// Returns the number of the patch that a cell came from, or none if it's fixed or empty.
pub fn Canvas.patch_at(self, at: Position) -> Size? { @copied.at(at.x, at.y)?.patch }

// Returns the cell of the output that a column and a row fall on, or none if that's off the edge.
pub fn Canvas.locate(self, x: Int, y: Int) -> Position? {
  Position { x: try @columns.locate(x), y: try @rows.locate(y) }
}

// Returns the top left corner of a tile's patch.
pub fn Canvas.place_of(self, tile: Tile) -> Position {
  proved require @has_tile(tile)
  claim result.x == tile.columns.start.floor_mod(@columns.length)
  claim result.y == tile.rows.start.floor_mod(@rows.length)

  @locate(tile.columns.start, tile.rows.start) else panic("a patch lies within the output")
}

// Lists the cells under a tile's patch, a row of its block at a time. So in any pose, cells that
// follow each other here are scored against cells that follow each other in the sample.
pub fn Canvas.covered(self, tile: Tile, pose: Pose) -> List<Covered> {
  proved require @has_tile(tile)
  claim result.size == @columns.patch_size * @rows.patch_size
  claim every spot in result { @is_under(tile, pose, spot) }
  claim every index, spot in result { index == spot.down * @block_shape(pose).0 + spot.right }
  claim every at: Position {
    if tile.has_in_core(at) {
      any spot in result { spot.at == at }
    }
  }

  var covered = List<Covered>()
  (width, height) = pose.block_size(@columns.patch_size, @rows.patch_size)
  for down in 0..height {
    for right in 0..width {
      invariant covered.size == down * width + right
      invariant every spot in covered { @is_under(tile, pose, spot) }

      landing = pose.landing(right, down, @columns.patch_size, @rows.patch_size)
      at = @locate(tile.columns.start + landing.x, tile.rows.start + landing.y)
        else panic("a patch lies within the output")
      covered.push(Covered { at, right, down })
    }
  }

  prove every at: Position {
    if tile.has_in_core(at) {
      any spot in covered { spot.at == at }
    }
  } by {
    core_is_covered(self, tile, pose, covered, at)
  }

  covered
}

pub fn Tile.has_in_core(self, at: Position) -> Bool {
  @columns.core_start <= at.x < @columns.core_end and @rows.core_start <= at.y < @rows.core_end
}

// Lists the cells under a patch that have values, which are what its score is measured against.
// Only the claim uses `_difference`.
pub fn Canvas.runs_under(self, covered: [Covered], _difference: fn(T, T) -> u32) -> List<Run<T>> {
  claim every corner: Size {
    search.full_score(@swatch.grid.cells, corner, result, _difference)
      == covered.sum(spot => @spot_score(spot, corner, _difference))
  }

  var runs = List<Run<T>>()
  for spot in covered {
    cell = @cell(spot.at) else continue
    offset = spot.down * @swatch.grid.width + spot.right
    spec before = runs
    if edit runs.last() is some(run) and run.offset + run.values.size == offset {
      run.values.push(cell.value)
    } else {
      runs.push(Run { offset, values: [cell.value] })
    }

    prove every corner: Size {
      search.full_score(@swatch.grid.cells, corner, runs, _difference)
        == search.full_score(@swatch.grid.cells, corner, before, _difference)
          + @spot_score(spot, corner, _difference)
    }
  }

  runs
}

// Copies these cells from a candidate's block.
pub fn Canvas.paste(edit self, taken: [Covered], candidate: Candidate, patch: Size) {
  proved require @can_use(candidate)
  proved require every spot in taken { @is_in_block(candidate.pose, spot) }
  claim every spot in taken { @is_filled(spot.at.x, spot.at.y) }
  claim every index in 0..@fixed.cells.size {
    identical(@value(index), (old self).value(index))
      or any spot in taken { @is_pasted(index, spot, candidate.corner) }
  }

  claim every x: Int, y: Int {
    if (old self).is_filled(x, y) { @is_filled(x, y) }
  }

  Candidate { corner, pose } = candidate
  for spot in taken {
    invariant every index in 0..@fixed.cells.size {
      identical(@value(index), (old self).value(index))
        or any each in taken { @is_pasted(index, each, corner) }
    }

    source = Position { x: corner.x + spot.right, y: corner.y + spot.down }
    @copied.set(spot.at.x, spot.at.y, Copied { source, pose, patch })
  }
}

// Returns every cell's value and source, once every tile has been laid.
pub fn Canvas.finish(self) -> (Grid<T>, Grid<Position?>) {
  // No cell is left empty.
  proved require @is_complete()
  claim never panics
  claim result.0.is_same_size(@fixed) and result.1.is_same_size(@fixed)
  claim every index in 0..@fixed.cells.size {
    @is_finished_as(index, result.0.cells[index], result.1.cells[index])
  }

  var values = List<T>(), sources = List<Position?>()
  for index, fixed in @fixed.cells {
    invariant values.size == index and sources.size == index

    prove @is_filled(index % @fixed.width, index / @fixed.width)
    if fixed is some(value) {
      values.push(value)
      sources.push(none)
    } else {
      source = @copied.cells[index]?.source else panic("the tiles' cores cover the output")
      values.push(@swatch.grid.at(source.x, source.y))
      sources.push(source)
    }
  }

  (@fixed.with_cells(values), @fixed.with_cells(sources))
}

// Returns the pose of each cell that was taken from the sample.
pub fn Canvas.poses(self) -> Grid<Pose?> {
  @fixed.combine(@copied, (fixed, copied) => if fixed is none { copied?.pose } else { none })
}

// The cell is in the output, and is fixed or has been copied.
pub spec fn Canvas.is_filled(self, x: Int, y: Int) -> Bool {
  0 <= x < @fixed.width
    and 0 <= y < @fixed.height
    and (@fixed.cells[y * @fixed.width + x] is not none
      or @copied.cells[y * @fixed.width + x] is not none)
}

pub spec fn Canvas.index_of(self, at: Position) -> Int { at.y * @fixed.width + at.x }

// The value of a cell, by its index in reading order, or none if it's empty.
pub spec fn Canvas.value(self, index: Int) -> T? {
  if not (0 <= index < @fixed.cells.size) { return none }
  if @fixed.cells[index] is some(value) { return value }
  source = (try @copied.cells[index]).source
  @swatch.grid.cells.get(source.y * @swatch.grid.width + source.x)
}

pub spec fn Canvas.values(self) -> [T?] {
  opaque

  claim result.size == @fixed.cells.size
  claim every index in 0..result.size { identical(result[index], @value(index)) }

  range_list(0, @fixed.cells.size).map(index => @value(index))
}

// The cell with this index is the spot, and has the value that this block has there.
pub spec fn Canvas.is_pasted(self, index: Int, spot: Covered, corner: Position) -> Bool {
  source = (corner.y + spot.down) * @swatch.grid.width + corner.x + spot.right
  index == @index_of(spot.at) and identical(@value(index), @swatch.grid.cells.get(source))
}

// What a cell under a patch adds to the score of the block whose corner has this index.
pub spec fn Canvas.spot_score(
  self,
  spot: Covered,
  corner: Int,
  difference: fn(T, T) -> u32,
) -> Int {
  landing = corner + spot.down * @swatch.grid.width + spot.right
  search.cell_score(@swatch.grid.cells, landing, @value(@index_of(spot.at)), difference)
}

pub spec fn Canvas.is_complete(self) -> Bool {
  every y in 0..@fixed.height {
    every x in 0..@fixed.width { @is_filled(x, y) }
  }
}

pub spec fn Canvas.has_tile(self, tile: Tile) -> Bool {
  tile.columns.fits(@columns.length, @columns.wraps, @columns.patch_size)
    and tile.rows.fits(@rows.length, @rows.wraps, @rows.patch_size)
}

pub spec fn Canvas.patch_shape(self) -> (Int, Int) { (@columns.patch_size, @rows.patch_size) }

pub spec fn Canvas.block_shape(self, pose: Pose) -> (Int, Int) { pose.turned_shape(@patch_shape()) }

pub spec fn Canvas.can_use(self, candidate: Candidate) -> Bool {
  (width, height) = @block_shape(candidate.pose)
  @swatch.is_clear(candidate.corner, width, height)
}

pub spec fn Canvas.is_under(self, tile: Tile, pose: Pose, spot: Covered) -> Bool {
  opaque

  claim if result { @is_in_block(pose, spot) }

  (x, y) = pose.moved(spot.right, spot.down, @patch_shape())
  @is_in_block(pose, spot)
    and spot.at.x == (tile.columns.start + x).floor_mod(@columns.length)
    and spot.at.y == (tile.rows.start + y).floor_mod(@rows.length)
}

pub spec fn Canvas.is_in_block(self, pose: Pose, spot: Covered) -> Bool {
  spot.right < @block_shape(pose).0 and spot.down < @block_shape(pose).1
}

pub spec fn Canvas.is_finished_as(self, index: Int, value: T, source: Position?) -> Bool {
  if @fixed.cells[index] is some(fixed) { return source is none and identical(value, fixed) }
  @copied.cells[index] is some(copied)
    and source is some(from)
    and from == copied.source
    and @swatch.allows(from.x, from.y)
    and 0 <= from.x < @swatch.grid.width
    and 0 <= from.y < @swatch.grid.height
    and identical(value, @swatch.grid.cells[from.y * @swatch.grid.width + from.x])
}
