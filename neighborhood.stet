// Counts how many of the patches near a place have most of each candidate's block.
//
// A place may have thousands of patches near it, but it has nearly the same ones as the last place.
// So the counts are kept, and only change for the patches that a move leaves behind or comes near.

import ./grid { Position }
import ./lines { Lines }
import ./places { Places }
import ./pose { Candidate }
import ./tally { Tally }

// The tally of the patches that are near a place.
pub data View { at: Position, tally: Tally }

pub type Neighborhood {
  // Each patch's place and block.
  pub readonly places: Places,
  pub readonly blocks: List<Candidate>,
  columns: Lines,
  rows: Lines,

  // Patches that spread from fixed cells are often laid on two sides by turns, so each has a view.
  pub readonly current: View,
  spare: View,
}
  claim @blocks.size == @places.corners.size
  claim @columns.spacing == @rows.spacing == @places.spacing
  claim @columns.side == @rows.length == @places.across
    and @rows.side == @columns.length == @places.down
  claim every number, at in @places.corners {
    @columns.has(number, at.x, at.y) and @rows.has(number, at.y, at.x)
  }
  claim @current.is_true_of(@places, @blocks) and @spare.is_true_of(@places, @blocks)
  claim (@current.tally.width, @current.tally.height) == (@spare.tally.width, @spare.tally.height)

pub fn Neighborhood.new(take places: Places, tally: Tally) -> Neighborhood {
  proved require places.corners.is_empty(), tally.members.is_empty()

  view = View { at: Position { x: 0, y: 0 }, tally }
  Neighborhood {
    columns: Lines.new(places.spacing, places.across, places.down),
    rows: Lines.new(places.spacing, places.down, places.across),
    places,
    blocks: [],
    current: view,
    spare: view,
  }
}

pub fn Neighborhood.add(edit self, at: Position, block: Candidate) {
  require @places.spacing > 0
  proved require @places.has(at)
  claim @places.corners == old @places.corners + [at] and @blocks == old @blocks + [block]
  claim @shape() == (old self).shape()

  number = @blocks.size
  @places.add(at)
  @blocks.push(block)
  @columns.add(number, at.x, at.y)
  @rows.add(number, at.y, at.x)
  @current.tally.grow()
  @current.review(number, @places, @blocks)
  @spare.tally.grow()
  @spare.review(number, @places, @blocks)
}

pub fn Neighborhood.move_to(edit self, at: Position) {
  require @places.spacing > 0
  proved require @places.has(at)
  claim @current.at == at and @shape() == (old self).shape()

  distance = max((at.x - @current.at.x).abs(), (at.y - @current.at.y).abs())
  if distance > max(@current.tally.width, @current.tally.height) {
    swap(edit @current, edit @spare)
  }

  changed = @left_behind(@current.at, at) + @left_behind(at, @current.at)
  @current.move_to(at, changed, @places, @blocks)
}

// Returns how many of the patches near the current place have most of a candidate's block.
pub fn Neighborhood.count(self, candidate: Candidate) -> Int {
  claim result == @current.tally.sharing(candidate)

  @current.tally.count(candidate)
}

// Returns the patches that are near one place and not the other, and perhaps some more.
fn Neighborhood.left_behind(self, from: Position, to: Position) -> List<Size> {
  require @places.spacing > 0
  proved require @places.has(from), @places.has(to)
  claim every number, at in @places.corners {
    if @places.are_near(at, from) and not @places.are_near(at, to) { result.has(number) }
  }

  @columns.left_behind(from.x, to.x, from.y) + @rows.left_behind(from.y, to.y, from.x)
}

fn View.move_to(edit self, at: Position, changed: [Size], places: Places, blocks: [Candidate]) {
  proved require @is_true_of(places, blocks), places.has(at)
  proved require every number, corner in places.corners {
    changed.has(number) or places.are_near(corner, at) == places.are_near(corner, @at)
  }

  claim @at == at and @is_true_of(places, blocks)

  @at = at
  for done, number in changed {
    invariant every each in 0..blocks.size {
      @is_true_at(each, places, blocks) or changed[done..].has(each)
    }

    @review(number, places, blocks)
  }
}

fn View.review(edit self, number: Size, places: Places, blocks: [Candidate]) {
  is_near = places.are_near(places.corners[number], @at)
  @tally.set(number, if is_near { blocks[number] } else { none })
}

pub spec fn Neighborhood.shape(self) -> (Int, Int) { (@current.tally.width, @current.tally.height) }

pub spec fn View.is_true_of(self, places: Places, blocks: [Candidate]) -> Bool {
  places.has(@at)
    and @tally.members.size == blocks.size == places.corners.size
    and every number in 0..blocks.size { @is_true_at(number, places, blocks) }
}

pub spec fn View.is_true_at(self, number: Int, places: Places, blocks: [Candidate]) -> Bool {
  @tally.members[number]
    == if places.are_near(places.corners[number], @at) { some(blocks[number]) } else { none }
}
