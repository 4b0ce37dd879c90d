// Why a breadth-first search reaches every cell of a grid.

part of order

spec fn is_marked_or_outside(marks: [Bool], width: Int, height: Int, x: Int, y: Int) -> Bool {
  if 0 <= x < width and 0 <= y < height { marks.get(y * width + x) == true }
}

spec fn is_surrounded(marks: [Bool], width: Int, height: Int, x: Int, y: Int) -> Bool {
  is_marked_or_outside(marks, width, height, x + 1, y)
    and is_marked_or_outside(marks, width, height, x, y + 1)
    and is_marked_or_outside(marks, width, height, x - 1, y)
    and is_marked_or_outside(marks, width, height, x, y - 1)
}

// If the neighbors of each marked cell are marked too, then one mark reaches any other cell.
proof fn spreads(marks: [Bool], width: Int, height: Int, x: Int, y: Int, to_x: Int, to_y: Int) {
  require 0 <= x < width, 0 <= y < height, 0 <= to_x < width, 0 <= to_y < height
  require is_marked_or_outside(marks, width, height, x, y)
  require every row in 0..height {
    every column in 0..width {
      if is_marked_or_outside(marks, width, height, column, row) {
        is_surrounded(marks, width, height, column, row)
      }
    }
  }

  decreases (to_x - x).abs() + (to_y - y).abs()
  claim is_marked_or_outside(marks, width, height, to_x, to_y)

  if x != to_x {
    spreads(marks, width, height, x + (to_x - x).sign(), y, to_x, to_y)
  } else if y != to_y {
    spreads(marks, width, height, x, y + (to_y - y).sign(), to_x, to_y)
  }
}
