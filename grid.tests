test "cells are stored a row at a time" {
  grid = Grid<Int>.filled_by(3, 2, (x, y) => 10 * y + x)
  expect grid.cells == [0, 1, 2, 10, 11, 12]
  expect grid.at(2, 1) == 12 and grid.row(1) == [10, 11, 12]
  expect Grid<Int>.of_rows([[0, 1, 2], [10, 11, 12]]) == grid
  expect Grid<Int>.of_cells(3, 2, [0, 1, 2, 10, 11, 12]) == grid
}

test "cells that don't make a rectangle are refused" {
  expect Grid<Int>.of_rows([[1, 2], [3]]) is none
  expect Grid<Int>.of_rows([[1], [2, 3]]) is none
  expect Grid<Int>.of_cells(2, 2, [1, 2, 3]) is none
  expect Grid<Int>.of_cells(1 << 32, 1 << 32, []) is none
}

test "a grid may be empty" {
  expect Grid<Int>.of_rows([]) == Grid<Int>.filled(0, 0, 7)
  expect Grid<Int>.filled_by(0, 3, (x, _) => x).row(2).is_empty()
}

test "set changes one cell, and map changes them all" {
  var grid = Grid<Text>.filled(2, 2, "a")
  grid.set(1, 0, "bcd")
  expect grid.map(text => text.size).cells == [1, 3, 1, 1]
}

test "combine pairs up the cells that are in the same place" {
  columns = Grid<Int>.filled_by(2, 2, (x, _) => x)
  rows = Grid<Int>.filled_by(2, 2, (_, y) => y)
  expect columns.combine(rows, (x, y) => 10 * y + x) == Grid<Int>.of_cells(2, 2, [0, 1, 10, 11])
}
