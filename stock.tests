import ./grid { Grid }

// A sample of 8 by 3 has 6 blocks that are 3 by 3, 12 that are 3 by 2, and 7 that are 2 by 3.
fn stock_of(poses: [Pose], width: Size, height: Size) -> Stock {
  sample = Grid<Int>.filled(8, 3, 0)
  excluded = sample.map(_ => false)
  Stock.new(Swatch { grid: sample, excluded }, poses, width, height)
}

fn count_all(poses: List<Pose>, width: Size, height: Size) -> Int {
  var rng = random.new(1)
  stock_of(poses, width, height).draw(Set(), 1000, edit rng).size
}

test count_all {
  [:upright], 3, 2                                 => 12
  [:quarter_turn], 3, 2                            => 7
  [:quarter_turn, :upright, :quarter_turn], 3, 2   => 19
  [:upright, :mirrored, :three_quarter_turn], 3, 3 => 18
  [:upright, :quarter_turn], 1, 4                  => 15  // Only a block on its side fits.
  [:upright, :half_turn], 1, 4                     => 0
  [], 1, 1                                         => 0
}

test "each wanted candidate is drawn as often as any other, whichever shape its block is" {
  // A small count is usually found by guessing, and a large one never is.
  (count, columns) = each((1, 8), (4, 8), (20, 8), (1, 1), (3, 3))
  stock = stock_of([:upright, :mirrored, :quarter_turn], 3, 2)
  wanted = 4 * min(columns, 6) + min(columns, 7)
  var rng = random.new(1), times = Map<Candidate, Int>()
  for _ in 0..400 * wanted / count {
    drawn = stock.draw_where(Set(), count, edit rng, candidate => candidate.corner.x < columns)
    expect drawn.size == count and Set.of(drawn).size == count
    for candidate in drawn { times.increment(candidate) }
  }

  expect times.size == wanted
  expect times.all((candidate, total) => candidate.corner.x < columns and 330 <= total <= 470)
}

test "if too few are wanted, then just those are drawn" (seed: Int) {
  var rng = random.new(seed)
  stock = stock_of(Pose.all, 3, 2)
  only = Candidate { corner: Position { x: 6, y: 0 }, pose: :quarter_turn }
  expect stock.draw_where(Set(), 2, edit rng, candidate => candidate == only) == [only]
  expect stock.draw_where(Set(), 2, edit rng, _ => false).is_empty()
}

test "a stock contains just the candidates that can be drawn from it" (seed: Int) {
  var rng = random.new(seed)
  sample = Grid<Int>.filled(7, 6, 0)
  excluded = sample.map(_ => rng.chance(0.1))
  poses = rng.sample(Pose.all, 3)
  stock = Stock.new(Swatch { grid: sample, excluded }, poses, rng.between(1, 4), rng.between(1, 4))
  all = stock.draw(Set(), 1000, edit rng)
  for pose in Pose.all {
    for y in -1..=sample.height {
      for x in -1..=sample.width {
        candidate = Candidate { corner: Position { x, y }, pose }
        expect stock.contains(candidate) == all.has(candidate)
      }
    }
  }
}
