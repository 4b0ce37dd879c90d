// Small samples and calls that the tests of several subjects use.
import quilt { Grid, Options, Quilt }
import random

pub fn distance(a: Int, b: Int) -> u32 { u32((a - b).abs()) }

// Lists start..end.
pub fn numbers(start: Int, end: Int) -> List<Int> {
  List.filled_by(max(0, end - start), n => start + n)
}

// A grid that counts up from 1, in reading order.
pub fn counting(width: Size, height: Size = 1) -> Grid<Int> {
  Grid<Int>.filled_by(width, height, (x, y) => y * width + x + 1)
}

// Repairs columns 4 and 5 of a row that counts up from 1.
pub fn repair_row(width: Size, options: Options, seed: Int) -> Quilt<Int> {
  var rng = random.new(seed)
  holes = Grid<Bool>.filled_by(width, 1, (x, _) => x is 4 | 5)
  quilt.repair(counting(width), holes, options, edit rng, distance)
}

// Extends 1 2 3 / 4 5 6.
pub fn extend_six(width: Size, height: Size, options: Options) -> Quilt<Int> {
  var rng = random.new(1)
  quilt.extend(counting(3, 2), width, height, options, edit rng, distance)
}
