// Distances and steps in the output, which may go around an edge that wraps.

part proofs/extent

import ./grid { Position }

// The width or the height of the output.
pub data Side { length: Size, wraps: Bool } where length >= 1

// The output's size, and which of its edges meet.
pub data Extent { across: Side, down: Side }

// Whether two places are less than the reach apart, both across and down.
pub fn Extent.are_within(self, reach: Size, one: Position, other: Position) -> Bool {
  @across.distance(one.x, other.x) < reach and @down.distance(one.y, other.y) < reach
}

pub fn Side.distance(self, one: Int, other: Int) -> Int {
  direct = (one - other).abs()
  if @wraps { min(direct, @length - direct) } else { direct }
}

// Whether two coordinates fall on the same column or row. Only a side that wraps has any that are
// past its ends.
pub fn Side.is_same(self, one: Int, other: Int) -> Bool {
  one == other or (@wraps and one.floor_mod(@length) == other.floor_mod(@length))
}

// Returns the steps from one coordinate to another that are shorter than a limit. On a side that
// wraps, there may be one in each direction.
pub fn Side.steps_under(self, limit: Size, from: Int, to: Int) -> List<Int> {
  proved require 0 <= from < @length, 0 <= to < @length, limit <= @length
  claim every step: Int {
    result.has(step)
      == (step.abs() < limit
        and to == if @wraps { (from + step).floor_mod(@length) } else { from + step })
  }

  direct = to - from
  steps: List<Int> = if @wraps { [direct, direct - @length, direct + @length] } else { [direct] }
  steps.filter(step => step.abs() < limit)
}

// Returns the step from one coordinate to another. On a side that wraps, it never goes backward.
pub fn Side.step_forward(self, from: Int, to: Int) -> Int {
  claim every step in 0..@length {
    if from + step == to or (@wraps and (from + step).floor_mod(@length) == to.floor_mod(@length)) {
      result == step
    }
  }

  if @wraps { (to - from).floor_mod(@length) } else { to - from }
}

// Returns the coordinates that are less than the reach from one and not from the other. The time
// that it takes depends on how far apart those are, and not on how many are near both.
pub fn Side.left_behind(self, from: Int, to: Int, reach: Size) -> List<Int> {
  require reach > 0
  proved require 0 <= from < @length, 0 <= to < @length
  claim every other in 0..@length {
    if @distance(other, from) < reach <= @distance(other, to) { result.has(other) }
  }

  size = min((to - from).abs(), 2 * reach - 1)
  first = if from < to { from - reach + 1 } else { from + reach - size }
  var behind = List<Int>()
  for n in first..first + size {
    invariant every other in 0..@length {
      if @distance(other, to) >= reach
          and (first <= other < n
            or (@wraps and (first <= other - @length < n or first <= other + @length < n))) {
        behind.has(other)
      }
    }

    other = if not @wraps {
      n
    } else if n < 0 {
      n + @length
    } else if n >= @length {
      n - @length
    } else {
      n
    }

    if 0 <= other < @length and @distance(other, to) >= reach { behind.push(other) }
  }

  behind
}

// A side is divided into districts that are at least the reach across. The last takes in what's
// left over, since a narrow one could lie between two near places.
pub fn Side.district(self, coordinate: Int, reach: Size) -> Int {
  min(coordinate / reach, max(0, @length / reach - 1))
}

// Returns a coordinate's district and those on either side of it, each once.
pub fn Side.districts_around(self, coordinate: Int, reach: Size) -> List<Int> {
  require reach > 0, 0 <= coordinate < @length
  claim result.all_distinct(district => district)
  claim every other in 0..@length {
    if @distance(other, coordinate) < reach { result.has(@district(other, reach)) }
  }

  (own, last) = (@district(coordinate, reach), @district(@length - 1, reach))
  prove every other in 0..@length {
    if @distance(other, coordinate) < reach {
      (@district(other, reach) - own).abs() <= 1 or (@district(other, reach) - own).abs() == last
    }
  } by {
    districts_adjoin(self, coordinate, other, reach)
  }

  var around: List<Int> = [own]
  _ = around.push_unique(if own == 0 { last } else { own - 1 })
  _ = around.push_unique(if own == last { 0 } else { own + 1 })
  around
}

pub spec fn Extent.has(self, at: Position) -> Bool {
  0 <= at.x < @across.length and 0 <= at.y < @down.length
}
