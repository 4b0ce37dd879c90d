import ./grid { Grid, Position }

fn distance(a: Int, b: Int) -> u32 { u32((a - b).abs()) }

// The mismatch between two cells of a one-row sample, or a fixed 50 where there's no column.
fn between(first: Int?, second: Int?) -> Int {
  sample = Grid<Int>.filled_by(6, 1, (x, _) => [10, 90, 13, 80, 0, 20][x])
  excluded = sample.map(value => value == 0)
  fixed = 50
  cells = [first, second].map(column => match column {
    some(x) => Cell<Int> { value: sample.at(x, 0), source: Position { x, y: 0 } }
    none => Cell<Int> { value: fixed, source: none }
  })

  mismatch(Swatch<Int> { grid: sample, excluded }, cells[0], cells[1], :right, distance)
}

test between {
  0, 1    => 0    // The sample has this edge too.
  0, 3    => 13   // 80 is where 90 was, and 10 is where 13 was.
  3, 1    => 140  // What followed 80 is excluded, so 80 in place of 10 counts twice.
  0, none => 80
  none, 2 => 80
  5, 0    => 20  // Both are at the sample's edge.
}
