import ./grid { Grid, Position }
import ./pose { Pose }
import ./tests/helpers { distance }

// The mismatch between two cells of a one-row sample, or a fixed 50 where there's no column.
fn between(first: Int?, second: Int?) -> Int {
  sample = Grid<Int>.filled_by(6, 1, (x, _) => [10, 90, 13, 80, 0, 20][x])
  excluded = sample.map(value => value == 0)
  fixed = 50
  cells = [first, second].map(column => match column {
    some(x) => Cell<Int> { value: sample.at(x, 0), source: Position { x, y: 0 } }
    none => Cell<Int> { value: fixed, source: none }
  })

  mismatch(Swatch<Int> { grid: sample, excluded }, cells[0], cells[1], :right, distance)
}

test between {
  0, 1    => 0    // The sample has this edge too.
  0, 3    => 13   // 80 is where 90 was, and 10 is where 13 was.
  3, 1    => 140  // What followed 80 is excluded, so 80 in place of 10 counts twice.
  0, none => 80
  none, 2 => 80
  5, 0    => 20  // Both are at the sample's edge.
}

// The mismatch when a 2 has a 3 to its right, and both are from the sample 1 2 3 4.
fn between_poses(first: Pose, second: Pose) -> Int {
  sample = Grid<Int>.filled_by(4, 1, (x, _) => x + 1)
  excluded = sample.map(_ => false)
  two = Cell<Int> { value: sample.at(1, 0), source: Position { x: 1, y: 0 }, pose: first }
  three = Cell<Int> { value: sample.at(2, 0), source: Position { x: 2, y: 0 }, pose: second }
  mismatch(Swatch<Int> { grid: sample, excluded }, two, three, :right, distance)
}

test between_poses {
  :upright, :upright            => 0
  :upright, :mirrored_half_turn => 0  // A row is the same upside down.
  :upright, :mirrored           => 2  // The 2 is where 4 was.
  :mirrored, :upright           => 2  // The 3 is where 1 was.
  :mirrored, :mirrored          => 4
  :quarter_turn, :quarter_turn  => 2  // Neither had anything on that side.
}
