// Places filed by their column, or by their row, so that those that a move leaves behind are found
// without looking at those that stay near.

import ./places { Side }

// Lines are numbered along `side`. An offset is how far down a column or across a row a place is.
pub type Lines {
  pub readonly spacing: Size,
  pub readonly side: Side,
  pub readonly length: Side,

  // The numbers of the places in each district of each line.
  stretches: Map<(Int, Int), List<Size>>,
}

pub fn Lines.new(spacing: Size, side: Side, length: Side) -> Lines {
  Lines { spacing, side, length, stretches: Map() }
}

pub fn Lines.add(edit self, number: Size, line: Int, offset: Int) {
  require @spacing > 0
  claim @has(number, line, offset)
  claim every earlier: Size, its_line: Int, its_offset: Int {
    if (old self).has(earlier, its_line, its_offset) { @has(earlier, its_line, its_offset) }
  }

  @stretches.get_or_insert((line, @length.district(offset, @spacing)), []).push(number)
}

// Returns the places that are near an offset in the line `from`, and whose lines aren't near `to`.
// It may return others too.
pub fn Lines.left_behind(self, from: Int, to: Int, offset: Int) -> List<Size> {
  require @spacing > 0
  proved require 0 <= from < @side.length, 0 <= to < @side.length, 0 <= offset < @length.length
  claim every number: Size, line: Int, other: Int {
    if 0 <= line < @side.length
        and 0 <= other < @length.length
        and @has(number, line, other)
        and @side.distance(line, from) < @spacing <= @side.distance(line, to)
        and @length.distance(other, offset) < @spacing {
      result.has(number)
    }
  }

  districts = @length.districts_around(offset, @spacing)
  var numbers = List<Size>()
  lines = @side.left_behind(from, to, @spacing)
  for done, line in lines {
    invariant every earlier in lines[..done], district in districts, number in @filed(
      earlier, district,
    ) {
      numbers.has(number)
    }

    for seen, district in districts {
      invariant every earlier in lines[..done], each in districts, number in @filed(earlier, each) {
        numbers.has(number)
      }

      invariant every each in districts[..seen], number in @filed(line, each) {
        numbers.has(number)
      }

      numbers.extend(@filed(line, district))
    }
  }

  numbers
}

fn Lines.filed(self, line: Int, district: Int) -> [Size] {
  @stretches.get((line, district)) else []
}

pub spec fn Lines.has(self, number: Size, line: Int, offset: Int) -> Bool {
  @spacing > 0 and @filed(line, @length.district(offset, @spacing)).has(number)
}
