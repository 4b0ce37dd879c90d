test "the clear blocks are exactly those with no excluded cell" (holes: List<u8>) {
  sample = Grid<Int>.filled(6, 5, 0)
  excluded = Grid<Bool>.filled_by(6, 5, (x, y) => holes.first_items(4).has(u8(y * 6 + x)))
  swatch = Swatch<Int> { grid: sample, excluded }
  for width in 1..=7 {
    for height in 1..=6 {
      var expected = List<Position>()
      for top in 0..=5 - height {
        for left in 0..=6 - width {
          var is_clear = true
          for y in top..top + height {
            if excluded.row(y)[left..left + width].has(true) { is_clear = false }
          }

          if is_clear { expected.push(Position { x: left, y: top }) }
        }
      }

      expect swatch.clear_blocks(width, height) == expected
    }
  }
}

test "a block fits on either side of an excluded column" {
  sample = Grid<Int>.filled(5, 2, 0)
  excluded = Grid<Bool>.filled_by(5, 2, (x, _) => x == 2)
  swatch = Swatch<Int> { grid: sample, excluded }
  expect swatch.clear_blocks(2, 2) == [Position { x: 0, y: 0 }, Position { x: 3, y: 0 }]
  expect swatch.clear_blocks(3, 1).is_empty()
}
