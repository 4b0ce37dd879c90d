test "a BMP has its header and then its rows, from the bottom" {
  bytes = bmp(Grid<Color>.filled_by(1, 2, (_, y) => Color { red: u8(y), green: 7, blue: 9 }))
  expect bytes.starts_with("BM") and bytes.le32(2) == 62 and bytes.le32(10) == 54
  expect bytes.le32(18) == 1 and bytes.le32(22) == 2
  expect bytes[54..] == [9, 7, 1, 255, 9, 7, 0, 255]
}

// How many cells in a hundred have another copy of their source within 32 cells, across and down.
fn percent_repeated(made: quilt.Quilt<Color>) -> Int {
  side = made.grid.width
  var copies = Map<quilt.Position?, List<Int>>()
  for index, source in made.sources.cells { copies.get_or_insert(source, []).push(index) }

  var repeated = 0
  for _, cells in copies {
    repeated += cells.count(one => cells.any(other => {
      gaps = [(one % side - other % side).abs(), (one / side - other / side).abs()]
      one != other and gaps.all(gap => min(gap, side - gap) <= 32)
    }))
  }

  100 * repeated / made.grid.cells.size
}

fn demo_picture(spacing: Size) -> quilt.Quilt<Color> {
  var rng = random.new(1)
  sample = paint_gravel(128, edit rng)
  quilt.extend(sample, 512, 512, Options { ..options, spacing }, edit rng, difference)
}

test "with no spacing, over a third of the cells have a copy close by" {
  set_time_limit(120s)
  expect percent_repeated(demo_picture(0)) > 33
}

test "with the demo's spacing, fewer than one in ten do" {
  set_time_limit(120s)
  expect options.spacing == 48 and percent_repeated(demo_picture(options.spacing)) < 10
}
