import random
import ./extent { Side }

fn are_near(reach: Size, wraps: Bool, x: Int, y: Int) -> Bool {
  (across, down) = (Side { length: 12, wraps }, Side { length: 12, wraps: false })
  places = Places.new(reach, Extent { across, down })
  places.are_near(Position { x: 0, y: 0 }, Position { x, y })
}

test are_near {
  0, false, 0, 0  => false
  1, false, 0, 0  => true
  3, false, 2, 2  => true
  3, false, 3, 0  => false
  3, false, 0, 3  => false
  3, false, 10, 0 => false
  3, true, 10, 0  => true
  3, true, 9, 0   => false
  3, true, 0, 10  => false  // Only the sides wrap.
}

test "the places that are found are just those that a look at each would find" (seed: Int) {
  var rng = random.new(seed)
  across = Side { length: rng.between(1, 30), wraps: rng.chance(0.5) }
  down = Side { length: rng.between(1, 30), wraps: rng.chance(0.5) }
  reach = if rng.chance(0.1) { 1 << 56 } else { rng.between(1, 12) }
  var places = Places.new(reach, Extent { across, down })
  for count in 0..60 {
    at = Position { x: rng.below(across.length), y: rng.below(down.length) }
    numbers = List.filled_by(count, number => Size(number))
    expect places.near(at).sorted() == numbers.filter(n => places.are_near(places.corners[n], at))
    places.add(at)
  }
}
