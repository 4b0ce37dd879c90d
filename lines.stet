// Places filed by their column, or by their row, so that those that a move leaves behind are found
// without looking at those that stay near.

import ./extent { Side }

// Lines are numbered along the `crosswise` side, and each runs along the `lengthwise` one. An
// offset is how far down a column or across a row a place is.
pub type Lines {
  pub readonly spacing: Size,
  pub readonly crosswise: Side,
  pub readonly lengthwise: Side,

  // The numbers of the places in each district of each line.
  stretches: Map<(Int, Int), List<Size>>,
}

pub fn Lines.new(spacing: Size, crosswise: Side, lengthwise: Side) -> Lines {
  Lines { spacing, crosswise, lengthwise, stretches: Map() }
}

pub fn Lines.add(edit self, number: Size, line: Int, offset: Int) {
  require @spacing > 0
  claim @has(number, line, offset)
  claim every earlier: Size, its_line: Int, its_offset: Int {
    if (old self).has(earlier, its_line, its_offset) { @has(earlier, its_line, its_offset) }
  }

  @stretches.get_or_insert((line, @lengthwise.district(offset, @spacing)), []).push(number)
}

// Returns the places that are near an offset in the line `from`, and whose lines aren't near `to`.
// It may return others too.
pub fn Lines.left_behind(self, from: Int, to: Int, offset: Int) -> List<Size> {
  require @spacing > 0
  proved require 0 <= from < @crosswise.length,
    0 <= to < @crosswise.length,
    0 <= offset < @lengthwise.length
  claim every number: Size, line: Int, other: Int {
    if 0 <= line < @crosswise.length
        and 0 <= other < @lengthwise.length
        and @has(number, line, other)
        and @crosswise.distance(line, from) < @spacing <= @crosswise.distance(line, to)
        and @lengthwise.distance(other, offset) < @spacing {
      result.has(number)
    }
  }

  districts = @lengthwise.districts_around(offset, @spacing)
  var numbers = List<Size>()
  lines = @crosswise.left_behind(from, to, @spacing)
  for done, line in lines {
    invariant every earlier in lines[..done], district in districts, number in @filed(
      earlier, district,
    ) {
      numbers.has(number)
    }

    for seen, district in districts {
      invariant every earlier in lines[..done], each in districts, number in @filed(earlier, each) {
        numbers.has(number)
      }

      invariant every each in districts[..seen], number in @filed(line, each) {
        numbers.has(number)
      }

      numbers.extend(@filed(line, district))
    }
  }

  numbers
}

fn Lines.filed(self, line: Int, district: Int) -> [Size] {
  @stretches.get((line, district)) else []
}

pub spec fn Lines.has(self, number: Size, line: Int, offset: Int) -> Bool {
  @spacing > 0 and @filed(line, @lengthwise.district(offset, @spacing)).has(number)
}
