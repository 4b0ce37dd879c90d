// The sample, and the parts of it that may be used.

import ./grid { Grid, Position }

pub data Swatch<T: Owned + Copy> { grid: read Grid<T>, excluded: read Grid<Bool> }
  where excluded.width == grid.width and excluded.height == grid.height

pub fn Swatch.is_usable(self, x: Int, y: Int) -> Bool { @grid.has(x, y) and not @excluded.at(x, y) }

// Returns the top left corner of each block of this size that has no excluded cell.
pub fn Swatch.clear_blocks(self, width: Size, height: Size) -> List<Position> {
  require width >= 1, height >= 1
  claim every corner in result { @is_clear(corner, width, height) }
  claim every corner: Position {
    if @is_clear(corner, width, height) { result.has(corner) }
  }

  claim every j in 0..result.size {
    every i in 0..j { result[i].is_before(result[j]) }
  }

  // A clear block's first and last cells are in the sample, so it's no larger than that.
  prove every corner: Position {
    if @is_clear(corner, width, height) {
      @allows(corner.x, corner.y) and @allows(corner.x + width - 1, corner.y + height - 1)
    }
  }

  // A sample with no cells may still have a side that's far too long to scan.
  if width > @grid.width or height > @grid.height { return [] }

  var corners = List<Position>()

  // For each column, how many rows in a row have had `width` usable cells ending there.
  var clear_rows = List.filled(@grid.width, 0)
  for y in 0..@grid.height {
    invariant every column in 0..@grid.width {
      @has_clear_rows(column + 1, y, width, clear_rows[column])
    }

    var clear_cells = 0
    for x in 0..@grid.width {
      invariant every column in x - clear_cells..x { @allows(column, y) }
      invariant clear_cells >= 0 and not @allows(x - clear_cells - 1, y)
      invariant every column in 0..x {
        @has_clear_rows(column + 1, y + 1, width, clear_rows[column])
      }

      invariant every corner in corners { ends_before(corner, width, height, x, y) }

      invariant every corner: Position {
        if @is_clear(corner, width, height) and ends_before(corner, width, height, x, y) {
          corners.has(corner)
        }
      }

      clear_cells = if @is_usable(x, y) { clear_cells + 1 } else { 0 }
      clear_rows[x] = if clear_cells >= width { clear_rows[x] + 1 } else { 0 }

      // This column's count now takes in this row.
      prove @has_clear_rows(x + 1, y + 1, width, clear_rows[x])
      if clear_rows[x] >= height {
        corners.push(Position { x: x + 1 - width, y: y + 1 - height })
      }
    }
  }

  corners
}

pub spec fn Swatch.allows(self, x: Int, y: Int) -> Bool {
  0 <= x < @excluded.width
    and 0 <= y < @excluded.height
    and @excluded.cells.get(y * @excluded.width + x) == false
}

pub spec fn Swatch.is_clear(self, corner: Position, width: Int, height: Int) -> Bool {
  @is_clear_up_to(corner.x + width, corner.y + height, width, height)
}

// The block that ends just before this column and row has no excluded cell.
pub spec fn Swatch.is_clear_up_to(self, right: Int, bottom: Int, width: Int, height: Int) -> Bool {
  every y in bottom - height..bottom {
    every x in right - width..right { @allows(x, y) }
  }
}

// Going up from just above `bottom`, exactly this many rows are clear across the width.
spec fn Swatch.has_clear_rows(self, right: Int, bottom: Int, width: Int, count: Int) -> Bool {
  count >= 0
    and @is_clear_up_to(right, bottom, width, count)
    and any x in right - width..right { not @allows(x, bottom - count - 1) }
}

// The block's last cell comes before this one, in reading order.
spec fn ends_before(corner: Position, width: Int, height: Int, x: Int, y: Int) -> Bool {
  corner.y + height <= y or (corner.y + height == y + 1 and corner.x + width <= x)
}
