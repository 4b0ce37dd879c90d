// Why a breadth-first search reaches every cell of a grid.

part of order

// The queue has only cells of the grid, and has each one that's marked.
spec fn is_queue_of(queue: [Int], marks: [Bool], cell_count: Int) -> Bool {
  marks.size == cell_count
    and every index in queue { 0 <= index < cell_count }
    and every index in 0..cell_count {
      if marks[index] { queue.has(index) }
    }
}

spec fn is_marked_or_outside(marks: [Bool], width: Int, height: Int, x: Int, y: Int) -> Bool {
  if 0 <= x < width and 0 <= y < height { marks.get(y * width + x) == true }
}

spec fn is_surrounded(marks: [Bool], width: Int, height: Int, x: Int, y: Int) -> Bool {
  is_marked_or_outside(marks, width, height, x + 1, y)
    and is_marked_or_outside(marks, width, height, x, y + 1)
    and is_marked_or_outside(marks, width, height, x - 1, y)
    and is_marked_or_outside(marks, width, height, x, y - 1)
}

// If the neighbors of each marked cell are marked too, then one mark reaches any other cell.
proof fn spreads(marks: [Bool], width: Int, height: Int, x: Int, y: Int, to_x: Int, to_y: Int) {
  require 0 <= x < width, 0 <= y < height, 0 <= to_x < width, 0 <= to_y < height
  require is_marked_or_outside(marks, width, height, x, y)
  require every row in 0..height {
    every column in 0..width {
      if is_marked_or_outside(marks, width, height, column, row) {
        is_surrounded(marks, width, height, column, row)
      }
    }
  }

  decreases (to_x - x).abs() + (to_y - y).abs()
  claim is_marked_or_outside(marks, width, height, to_x, to_y)

  if x != to_x {
    spreads(marks, width, height, x + (to_x - x).sign(), y, to_x, to_y)
  } else if y != to_y {
    spreads(marks, width, height, x, y + (to_y - y).sign(), to_x, to_y)
  }
}

proof fn all_are_marked(marks: [Bool], width: Int, height: Int, start: Int) {
  require width >= 1, marks.size == width * height, 0 <= start < marks.size, marks[start]
  require every index in 0..marks.size {
    if marks[index] {
      is_surrounded(marks, width, height, index % width, index / width)
    }
  }

  claim every index in 0..marks.size { marks[index] }

  prove every index in 0..marks.size { marks[index] } by {
    spreads(marks, width, height, start % width, start / width, index % width, index / width)
  }
}
