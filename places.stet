// The places of the patches that have been laid, filed so that those near a new one are found
// without looking at the rest.

import ./extent { Extent }
import ./grid { Position }

pub type Places {
  // Two places are near if they're within this of each other.
  pub readonly reach: Size,
  pub readonly extent: Extent,
  pub readonly corners: List<Position>,

  // The output is divided into districts that are at least the reach across, and each lists the
  // numbers of its places.
  districts: Map<Position, List<Size>>,
}
  claim every at in @corners { @extent.has(at) }
  claim every district, numbers in @districts {
    @reach > 0 and numbers.all_distinct(number => number) and every number in numbers {
      number < @corners.size and @district_of(@corners[number]) == district
    }
  }
  claim if @reach > 0 {
    every number, at in @corners {
      @districts.get(@district_of(at)) is some(numbers) and numbers.has(number)
    }
  }

pub fn Places.new(reach: Size, extent: Extent) -> Places {
  Places { reach, extent, corners: [], districts: Map() }
}

// Places are numbered as they're added.
pub fn Places.add(edit self, at: Position) {
  proved require @extent.has(at)
  claim @corners == old @corners + [at]

  if @reach > 0 {
    @districts.get_or_insert(@district_of(at), []).push(@corners.size)
  }

  @corners.push(at)
}

pub fn Places.are_near(self, one: Position, other: Position) -> Bool {
  @extent.are_within(@reach, one, other)
}

// Returns the numbers of the places that are near this one. Follow-ons are examined in this order,
// so a seed's picture depends on it.
pub fn Places.near(self, at: Position) -> List<Size> {
  proved require @extent.has(at)
  claim result.all_distinct(number => number)
  claim every number in result { number < @corners.size and @are_near(@corners[number], at) }
  claim every number, corner in @corners {
    if @are_near(corner, at) { result.has(number) }
  }

  if @reach == 0 { return [] }

  var numbers = List<Size>()
  districts = @districts_around(at)
  for done, district in districts {
    invariant numbers.all_distinct(number => number)
    invariant every number in numbers {
      number < @corners.size and districts[..done].has(@district_of(@corners[number]))
    }

    invariant every number, corner in @corners {
      if @are_near(corner, at) and districts[..done].has(@district_of(corner)) {
        numbers.has(number)
      }
    }

    filed = @districts.get(district) else continue
    numbers.append(filed.filter(number => @are_near(@corners[number], at)))
  }

  numbers
}

fn Places.districts_around(self, at: Position) -> List<Position> {
  require @reach > 0
  proved require @extent.has(at)
  claim result.all_distinct(district => district)
  claim every other: Position {
    if @extent.has(other) and @are_near(other, at) { result.has(@district_of(other)) }
  }

  columns = @extent.across.districts_around(at.x, @reach)
  @extent.down.districts_around(at.y, @reach).flat_map(y => columns.map(x => Position { x, y }))
}

fn Places.district_of(self, at: Position) -> Position {
  Position { x: @extent.across.district(at.x, @reach), y: @extent.down.district(at.y, @reach) }
}
