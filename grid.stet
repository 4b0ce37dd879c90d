// A rectangle of any values.

// x counts columns from the left and y counts rows from the top, both from 0.
pub data Position { x: Int, y: Int }

// In reading order.
internal fn Position.is_before(self, other: Position) -> Bool {
  @y < other.y or (@y == other.y and @x < other.x)
}

// The cells are stored a row at a time, from the top.
pub type Grid<T: Owned + Copy> {
  pub readonly width: Size,
  pub readonly height: Size,
  pub readonly cells: List<T>,
} where cells.size == width * height

Grid is Equal

// Returns none unless there are exactly width * height cells.
pub fn Grid.of_cells(width: Size, height: Size, take cells: List<T>) -> Grid<T>? {
  if width.checked_mul(height) != cells.size { return none }
  Grid { width, height, cells }
}

// Returns none unless all the rows are the same length.
pub fn Grid.of_rows(rows: [List<T>]) -> Grid<T>? {
  claim (result is not none) == every row in rows { row.size == rows[0].size }
  claim if result is some(grid) {
    grid.height == rows.size and every row in rows { row.size == grid.width }
  }

  width = rows.first()?.size else 0
  if rows.any(row => row.size != width) { return none }
  Grid.filled_by(width, rows.size, (x, y) => rows[y][x])
}

pub fn Grid.filled(width: Size, height: Size, value: T) -> Grid<T> {
  Grid { width, height, cells: List.filled(width * height, value) }
}

// Calls cell_at with each x and y, a row at a time.
pub fn Grid.filled_by(width: Size, height: Size, cell_at: fn(Int, Int) -> T) -> Grid<T> {
  cells = List.filled_by(width * height, index => cell_at(index % width, index / width))
  Grid { width, height, cells }
}

pub fn Grid.has(self, x: Int, y: Int) -> Bool { 0 <= x < @width and 0 <= y < @height }

pub fn Grid.is_same_size<T: Owned + Copy, U: Owned + Copy>(self, other: Grid<U>) -> Bool {
  @width == other.width and @height == other.height
}

pub fn Grid.at(self, x: Int, y: Int) -> read T {
  require @has(x, y)

  @cells[y * @width + x]
}

pub fn Grid.set(edit self, x: Int, y: Int, take value: T) {
  require @has(x, y)

  @cells[y * @width + x] = value
}

pub fn Grid.row(self, y: Int) -> [T] {
  require 0 <= y < @height

  @cells[y * @width..(y + 1) * @width]
}

// Returns a grid of the same size that has these cells.
pub fn Grid.with_cells<T: Owned + Copy, U: Owned + Copy>(self, take cells: List<U>) -> Grid<U> {
  require cells.size == @cells.size

  Grid { width: @width, height: @height, cells }
}

pub fn Grid.map<T: Owned + Copy, U: Owned + Copy>(self, convert: fn(T) -> U) -> Grid<U> {
  @with_cells(@cells.map(cell => convert(cell)))
}

// Makes each cell from the two that are in its place in this grid and the other.
pub fn Grid.combine<T: Owned + Copy, U: Owned + Copy, V: Owned + Copy>(
  self,
  other: Grid<U>,
  merge: fn(T, U) -> V,
) -> Grid<V> {
  require @is_same_size(other)

  @with_cells(List.filled_by(@cells.size, index => merge(@cells[index], other.cells[index])))
}
