// The places of the patches that have been laid, filed so that those near a new one are found
// without looking at the rest.

part proofs/places

import ./grid { Position }

// The width or the height of the output.
pub data Side { length: Size, wraps: Bool } where length >= 1

pub type Places {
  pub readonly spacing: Size,
  pub readonly across: Side,
  pub readonly down: Side,
  pub readonly corners: List<Position>,

  // The output is divided into districts that are at least the spacing across, and each lists the
  // numbers of its places.
  districts: Map<Position, List<Size>>,
}
  claim every at in @corners { @has(at) }
  claim every _, numbers in @districts {
    every number in numbers { number < @corners.size }
  }
  claim if @spacing > 0 {
    every number, at in @corners {
      @districts.get(@district_of(at)) is some(numbers) and numbers.has(number)
    }
  }

pub fn Places.new(spacing: Size, across: Side, down: Side) -> Places {
  Places { spacing, across, down, corners: [], districts: Map() }
}

// Places are numbered as they're added.
pub fn Places.add(edit self, at: Position) {
  proved require @has(at)
  claim @corners == old @corners + [at]

  if @spacing > 0 {
    @districts.get_or_insert(@district_of(at), []).push(@corners.size)
  }

  @corners.push(at)
}

pub fn Places.are_near(self, one: Position, other: Position) -> Bool {
  @across.distance(one.x, other.x) < @spacing and @down.distance(one.y, other.y) < @spacing
}

// Returns the numbers of the places that are near this one.
pub fn Places.near(self, at: Position) -> List<Size> {
  require @spacing > 0
  proved require @has(at)
  claim every number in result { number < @corners.size and @are_near(@corners[number], at) }
  claim every number, corner in @corners {
    if @are_near(corner, at) { result.has(number) }
  }

  var numbers = List<Size>()
  districts = @districts_around(at)
  for done, district in districts {
    invariant every number, corner in @corners {
      if @are_near(corner, at) and districts[..done].has(@district_of(corner)) {
        numbers.has(number)
      }
    }

    filed = @districts.get(district) else continue
    numbers.append(filed.filter(number => @are_near(@corners[number], at)))
  }

  numbers
}

fn Places.districts_around(self, at: Position) -> List<Position> {
  require @spacing > 0
  proved require @has(at)
  claim every other: Position {
    if @has(other) and @are_near(other, at) { result.has(@district_of(other)) }
  }

  columns = @across.districts_around(at.x, @spacing)
  @down.districts_around(at.y, @spacing).flat_map(y => columns.map(x => Position { x, y }))
}

fn Places.district_of(self, at: Position) -> Position {
  Position { x: @across.district(at.x, @spacing), y: @down.district(at.y, @spacing) }
}

// Whether two coordinates fall on the same column or row. Only a side that wraps has any that are
// past its ends.
pub fn Side.is_same(self, one: Int, other: Int) -> Bool {
  one == other or (@wraps and one.floor_mod(@length) == other.floor_mod(@length))
}

// Returns the steps from one coordinate to another that are shorter than a limit. On a side that
// wraps, there may be one in each direction.
pub fn Side.steps_under(self, limit: Size, from: Int, to: Int) -> List<Int> {
  proved require 0 <= from < @length, 0 <= to < @length, limit <= @length
  claim every step: Int {
    result.has(step)
      == (step.abs() < limit
        and to == if @wraps { (from + step).floor_mod(@length) } else { from + step })
  }

  direct = to - from
  steps: List<Int> = if @wraps { [direct, direct - @length, direct + @length] } else { [direct] }
  steps.filter(step => step.abs() < limit)
}

// Returns the step from one coordinate to another. On a side that wraps, it never goes backward.
pub fn Side.step_forward(self, from: Int, to: Int) -> Int {
  claim every step in 0..@length {
    if from + step == to or (@wraps and (from + step).floor_mod(@length) == to.floor_mod(@length)) {
      result == step
    }
  }

  if @wraps { (to - from).floor_mod(@length) } else { to - from }
}

// Returns the coordinates that are less than the spacing from one and not from the other. The time
// that it takes depends on how far apart those are, and not on how many are near both.
pub fn Side.left_behind(self, from: Int, to: Int, spacing: Size) -> List<Int> {
  require spacing > 0
  proved require 0 <= from < @length, 0 <= to < @length
  claim every other in 0..@length {
    if @distance(other, from) < spacing <= @distance(other, to) { result.has(other) }
  }

  size = min((to - from).abs(), 2 * spacing - 1)
  first = if from < to { from - spacing + 1 } else { from + spacing - size }
  var behind = List<Int>()
  for n in first..first + size {
    invariant every other in 0..@length {
      if @distance(other, to) >= spacing
          and (first <= other < n
            or (@wraps and (first <= other - @length < n or first <= other + @length < n))) {
        behind.has(other)
      }
    }

    other = if not @wraps {
      n
    } else if n < 0 {
      n + @length
    } else if n >= @length {
      n - @length
    } else {
      n
    }

    if 0 <= other < @length and @distance(other, to) >= spacing { behind.push(other) }
  }

  behind
}

pub fn Side.distance(self, one: Int, other: Int) -> Int {
  direct = (one - other).abs()
  if @wraps { min(direct, @length - direct) } else { direct }
}

// The last district takes in what's left over. A narrow one could lie between two near places.
pub fn Side.district(self, coordinate: Int, spacing: Size) -> Int {
  min(coordinate / spacing, max(0, @length / spacing - 1))
}

// Returns a coordinate's district and those on either side of it, each once.
pub fn Side.districts_around(self, coordinate: Int, spacing: Size) -> List<Int> {
  require spacing > 0, 0 <= coordinate < @length
  claim every other in 0..@length {
    if @distance(other, coordinate) < spacing { result.has(@district(other, spacing)) }
  }

  (own, last) = (@district(coordinate, spacing), @district(@length - 1, spacing))
  prove every other in 0..@length {
    if @distance(other, coordinate) < spacing {
      (@district(other, spacing) - own).abs() <= 1
        or (@district(other, spacing) - own).abs() == last
    }
  } by {
    districts_adjoin(self, coordinate, other, spacing)
  }

  var around: List<Int> = [own]
  _ = around.push_unique(if own == 0 { last } else { own - 1 })
  _ = around.push_unique(if own == last { 0 } else { own + 1 })
  around
}

pub spec fn Places.has(self, at: Position) -> Bool {
  0 <= at.x < @across.length and 0 <= at.y < @down.length
}
