// The sample, and the parts of it that may be used.

import ./grid { Grid, Position }

pub data Swatch<T: Owned + Copy> { grid: read Grid<T>, excluded: read Grid<Bool> }
  where excluded.width == grid.width and excluded.height == grid.height

pub fn Swatch.is_usable(self, x: Int, y: Int) -> Bool { @grid.has(x, y) and not @excluded.at(x, y) }

// Returns the top left corner of each block of this size that has no excluded cell.
pub fn Swatch.clear_blocks(self, width: Size, height: Size) -> List<Position> {
  require width >= 1, height >= 1

  var corners = List<Position>()

  // For each column, how many rows in a row have had `width` usable cells ending there.
  var clear_rows = List.filled(@grid.width, 0)
  for y in 0..@grid.height {
    var clear_cells = 0
    for x in 0..@grid.width {
      clear_cells = if @is_usable(x, y) { clear_cells + 1 } else { 0 }
      clear_rows[x] = if clear_cells >= width { clear_rows[x] + 1 } else { 0 }
      if clear_rows[x] >= height {
        corners.push(Position { x: x + 1 - width, y: y + 1 - height })
      }
    }
  }

  corners
}
