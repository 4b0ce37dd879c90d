// Measures how much the joins between cells show.

import ./canvas { Cell }
import ./swatch { Swatch }

// Where the second cell of a pair is, from the first.
pub table Direction | x: Int | y: Int {
  right             | 1      | 0
  down              | 0      | 1
}

// How much the join between two neighboring cells shows. Each is compared with the cell that the
// other had beside it in the sample, so an edge that belongs to the texture isn't taken for a seam.
// Where only one of those comparisons can be made it counts twice, and where neither can, the cells
// are compared with each other.
pub fn mismatch<T: Owned + Copy>(
  swatch: Swatch<T>,
  first: Cell<T>,
  second: Cell<T>,
  direction: Direction,
  difference: fn(T, T) -> u32,
) -> Int {
  if first.source is some(from)
      and second.source is some(to)
      and to.x == from.x + direction.x
      and to.y == from.y + direction.y {
    return 0
  }

  after_first = beside(swatch, first, direction.x, direction.y)
  before_second = beside(swatch, second, -direction.x, -direction.y)
  match (after_first, before_second) {
    (some(after), some(before)) =>
      Int(difference(second.value, after)) + difference(first.value, before)
    (some(after), none) => 2 * Int(difference(second.value, after))
    (none, some(before)) => 2 * Int(difference(first.value, before))
    (none, none) => 2 * Int(difference(first.value, second.value))
  }
}

// Returns what a cell had beside it in the sample, if that may be used.
fn beside<T: Owned + Copy>(swatch: Swatch<T>, cell: Cell<T>, right: Int, down: Int) -> read T? {
  source = try cell.source
  if not swatch.is_usable(source.x + right, source.y + down) { return none }
  swatch.grid.at(source.x + right, source.y + down)
}
