import random

fn are_near(spacing: Size, wraps: Bool, x: Int, y: Int) -> Bool {
  places = Places.new(spacing, Side { length: 12, wraps }, Side { length: 12, wraps: false })
  places.are_near(Position { x: 0, y: 0 }, Position { x, y })
}

test are_near {
  0, false, 0, 0  => false
  1, false, 0, 0  => true
  3, false, 2, 2  => true
  3, false, 3, 0  => false
  3, false, 0, 3  => false
  3, false, 10, 0 => false
  3, true, 10, 0  => true
  3, true, 9, 0   => false
  3, true, 0, 10  => false  // Only the sides wrap.
}

test "the places that are found are just those that a look at each would find" (seed: Int) {
  var rng = random.new(seed)
  across = Side { length: rng.between(1, 30), wraps: rng.chance(0.5) }
  down = Side { length: rng.between(1, 30), wraps: rng.chance(0.5) }
  spacing = if rng.chance(0.1) { 1 << 56 } else { rng.between(1, 12) }
  var places = Places.new(spacing, across, down)
  for count in 0..60 {
    at = Position { x: rng.below(across.length), y: rng.below(down.length) }
    numbers = List.filled_by(count, number => Size(number))
    expect places.near(at).sorted() == numbers.filter(n => places.are_near(places.corners[n], at))
    places.add(at)
  }
}

fn steps_under(wraps: Bool, limit: Size, from: Int, to: Int) -> List<Int> {
  Side { length: 6, wraps }.steps_under(limit, from, to).sorted()
}

test steps_under {
  false, 3, 1, 1 => [0]
  false, 3, 3, 1 => [-2]
  false, 3, 1, 4 => []
  false, 3, 5, 0 => []
  true, 3, 5, 0  => [1]
  true, 3, 0, 4  => [-2]
  true, 3, 0, 3  => []
  true, 5, 0, 2  => [-4, 2]
  true, 5, 2, 0  => [-2, 4]
}

fn left_behind(wraps: Bool, from: Int, to: Int, spacing: Size) -> List<Int> {
  Side { length: 12, wraps }.left_behind(from, to, spacing).sorted()
}

test left_behind {
  false, 5, 5, 3       => []
  false, 5, 6, 3       => [3]
  false, 5, 3, 3       => [6, 7]
  false, 1, 11, 3      => [0, 1, 2, 3]
  true, 0, 1, 3        => [10]
  true, 1, 11, 3       => [2, 3]
  true, 0, 11, 1 << 56 => []
}
