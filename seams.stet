// Measures how much the joins between cells show, and finds the seams that show most.

import ./canvas { Canvas, Cell }
import ./grid { Position }
import ./swatch { Swatch }

// Where the second cell of a pair is, from the first.
pub table Direction | x: Int | y: Int {
  right             | 1      | 0
  down              | 0      | 1
}

// Two neighboring cells of the output. The second is to the right of the first or below it, which
// may be across an edge that wraps.
pub data Join { first: Position, second: Position, mismatch: Int }

// The border between two patches, which are given by their positions in the quilt's list.
pub data Seam {
  // This is none for the border between a patch and fixed cells.
  earlier_patch: Size?,
  later_patch: Size,

  // The joins along the border that have any mismatch, a row at a time, and their total.
  joins: List<Join>,
  mismatch: Int,
}

// The earlier patch and the later one.
type Sides = (Size?, Size)

// Returns at most `count` seams, the worst first. Ties go to the one that starts nearest the top.
pub fn worst<T: Owned + Copy>(
  output: Canvas<T>,
  count: Size,
  difference: fn(T, T) -> u32,
) -> List<Seam> {
  if count == 0 { return [] }

  // A large output has millions of joins, so they're only kept once the worst seams are known.
  var totals = Map<Sides, Int>()
  each_visible_join(output, difference, (sides, join) => {
    totals.get_or_insert(sides, 0) += join.mismatch
  })

  var seams = Map<Sides, Seam>()
  for entry in totals.entry_list().sorted_by(entry => -entry.value).first_items(count) {
    (earlier_patch, later_patch) = entry.key
    seams[entry.key] = Seam { earlier_patch, later_patch, joins: [], mismatch: entry.value }
  }

  each_visible_join(output, difference, (sides, join) => {
    if edit seams.get(sides) is some(seam) { seam.joins.push(join) }
  })

  seams.values()
}

fn each_visible_join<T: Owned + Copy>(
  output: Canvas<T>,
  difference: fn(T, T) -> u32,
  visit: fn(Sides, Join),
) {
  for y in 0..output.rows.length {
    for x in 0..output.columns.length {
      first = Position { x, y }
      for direction in Direction.all {
        second = output.locate(x + direction.x, y + direction.y) else continue
        sides = sides_of(output.patch_at(first), output.patch_at(second)) else continue
        amount = mismatch(
          output.swatch,
          output.filled_cell(first),
          output.filled_cell(second),
          direction,
          difference,
        )
        if amount > 0 { visit(sides, Join { first, second, mismatch: amount }) }
      }
    }
  }
}

// Returns none if the cells are from the same patch, or are both fixed.
fn sides_of(first_patch: Size?, second_patch: Size?) -> Sides? {
  match (first_patch, second_patch) {
    (some(a), some(b)) => if a == b { none } else { (some(min(a, b)), max(a, b)) }
    (some(patch), none) | (none, some(patch)) => (none, patch)
    (none, none) => none
  }
}

// How much the join between two neighboring cells shows. Each is compared with the cell that the
// other had beside it in the sample, so an edge that belongs to the texture isn't taken for a seam.
// Where only one of those comparisons can be made it counts twice, and where neither can, the cells
// are compared with each other.
pub fn mismatch<T: Owned + Copy>(
  swatch: Swatch<T>,
  first: Cell<T>,
  second: Cell<T>,
  direction: Direction,
  difference: fn(T, T) -> u32,
) -> Int {
  next = neighbor(first, direction.x, direction.y)
  previous = neighbor(second, -direction.x, -direction.y)
  if next is not none and next == second.source and previous == first.source { return 0 }

  (after_first, before_second) = (usable_value(swatch, next), usable_value(swatch, previous))
  match (after_first, before_second) {
    (some(after), some(before)) =>
      Int(difference(second.value, after)) + difference(first.value, before)
    (some(after), none) => 2 * Int(difference(second.value, after))
    (none, some(before)) => 2 * Int(difference(first.value, before))
    (none, none) => 2 * Int(difference(first.value, second.value))
  }
}

// Returns the place in the sample that would continue a cell, in its own pose, by a step in the
// output.
fn neighbor<T: Owned + Copy>(cell: Cell<T>, right: Int, down: Int) -> Position? {
  source = try cell.source
  step = cell.pose.step_in_sample(right, down)
  Position { x: source.x + step.x, y: source.y + step.y }
}

fn usable_value<T: Owned + Copy>(swatch: Swatch<T>, place: Position?) -> read T? {
  at = try place
  if not swatch.is_usable(at.x, at.y) { return none }
  swatch.grid.at(at.x, at.y)
}
