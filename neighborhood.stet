// Counts how many of the patches near a place have most of each candidate's block.
//
// A place may have thousands of patches near it, but it has nearly the same ones as the last place.
// So the counts are kept, and only change for the patches that a move leaves behind or comes near.

import ./extent { Extent }
import ./grid { Position }
import ./lines { Lines }
import ./pose { Candidate }
import ./tally { Tally }

// The tally of the patches that are near a place.
pub data View { at: Position, tally: Tally }

// Each patch's place and block, by its number.
pub type Roster {
  pub readonly spacing: Size,
  pub readonly extent: Extent,
  pub readonly corners: List<Position>,
  pub readonly blocks: List<Candidate>,
} where spacing > 0
  claim every at in @corners { @extent.has(at) }

pub type Neighborhood {
  pub readonly roster: Roster,
  columns: Lines,
  rows: Lines,

  // Patches that spread from fixed cells are often laid on two sides by turns, so each has a view.
  pub readonly current: View,
  spare: View,
}
  claim @roster.blocks.size == @roster.corners.size
  claim @columns.spacing == @rows.spacing == @roster.spacing
  claim @columns.crosswise == @rows.lengthwise == @roster.extent.across
    and @rows.crosswise == @columns.lengthwise == @roster.extent.down
  claim every number, at in @roster.corners {
    @columns.has(number, at.x, at.y) and @rows.has(number, at.y, at.x)
  }
  claim @current.is_true_of(@roster) and @spare.is_true_of(@roster)
  claim (@current.tally.width, @current.tally.height) == (@spare.tally.width, @spare.tally.height)

pub fn Neighborhood.new(spacing: Size, extent: Extent, tally: Tally) -> Neighborhood {
  require spacing > 0
  proved require tally.members.is_empty()

  view = View { at: Position { x: 0, y: 0 }, tally }
  Neighborhood {
    roster: Roster { spacing, extent, corners: [], blocks: [] },
    columns: Lines.new(spacing, extent.across, extent.down),
    rows: Lines.new(spacing, extent.down, extent.across),
    current: view,
    spare: view,
  }
}

pub fn Neighborhood.add(edit self, at: Position, block: Candidate) {
  proved require @roster.extent.has(at)
  claim @roster.corners == old @roster.corners + [at]
    and @roster.blocks == old @roster.blocks + [block]
  claim @shape() == (old self).shape()

  number = @roster.blocks.size
  @roster.corners.push(at)
  @roster.blocks.push(block)
  @columns.add(number, at.x, at.y)
  @rows.add(number, at.y, at.x)
  @current.tally.grow()
  @current.review(number, @roster)
  @spare.tally.grow()
  @spare.review(number, @roster)
}

pub fn Neighborhood.move_to(edit self, at: Position) {
  proved require @roster.extent.has(at)
  claim @current.at == at and @shape() == (old self).shape()

  distance = max((at.x - @current.at.x).abs(), (at.y - @current.at.y).abs())
  if distance > max(@current.tally.width, @current.tally.height) {
    swap(edit @current, edit @spare)
  }

  changed = @left_behind(@current.at, at) + @left_behind(at, @current.at)
  @current.move_to(at, changed, @roster)
}

// Returns how many of the patches near the current place have most of a candidate's block.
pub fn Neighborhood.count(self, candidate: Candidate) -> Int {
  claim result == @current.tally.sharing(candidate)

  @current.tally.count(candidate)
}

// Whether a position is near the current place.
pub fn Neighborhood.includes(self, at: Position) -> Bool { @roster.are_near(at, @current.at) }

// Returns the patches that are near one place and not the other, and perhaps some more.
fn Neighborhood.left_behind(self, from: Position, to: Position) -> List<Size> {
  proved require @roster.extent.has(from), @roster.extent.has(to)
  claim every number, at in @roster.corners {
    if @roster.are_near(at, from) and not @roster.are_near(at, to) { result.has(number) }
  }

  @columns.left_behind(from.x, to.x, from.y) + @rows.left_behind(from.y, to.y, from.x)
}

pub fn Roster.are_near(self, one: Position, other: Position) -> Bool {
  @extent.are_within(@spacing, one, other)
}

fn View.move_to(edit self, at: Position, changed: [Size], roster: Roster) {
  proved require @is_true_of(roster), roster.extent.has(at)
  proved require every number, corner in roster.corners {
    changed.has(number) or roster.are_near(corner, at) == roster.are_near(corner, @at)
  }

  claim @at == at and @is_true_of(roster)

  @at = at
  for done, number in changed {
    invariant every each in 0..roster.blocks.size {
      @is_true_at(each, roster) or changed[done..].has(each)
    }

    @review(number, roster)
  }
}

fn View.review(edit self, number: Size, roster: Roster) {
  is_near = roster.are_near(roster.corners[number], @at)
  @tally.set(number, if is_near { roster.blocks[number] } else { none })
}

pub spec fn Neighborhood.shape(self) -> (Int, Int) { (@current.tally.width, @current.tally.height) }

pub spec fn View.is_true_of(self, roster: Roster) -> Bool {
  roster.extent.has(@at)
    and @tally.members.size == roster.blocks.size == roster.corners.size
    and every number in 0..roster.blocks.size { @is_true_at(number, roster) }
}

pub spec fn View.is_true_at(self, number: Int, roster: Roster) -> Bool {
  @tally.members[number]
    == if roster.are_near(roster.corners[number], @at) { some(roster.blocks[number]) } else { none }
}
