// Counts, for every candidate at once, how many of some chosen blocks share most of its cells.

import ./grid { Grid, Position }
import ./pose { Candidate }

// The counts for the blocks of one size. Each is kept at its block's middle cell.
type Layer { width: Size, height: Size, counts: Grid<u32> }

pub type Tally {
  // The size of a patch.
  pub readonly width: Size,
  pub readonly height: Size,

  // The chosen blocks, by their numbers. One that's none isn't counted.
  pub readonly members: List<Candidate?>,

  // For blocks of the patch's shape, and then for those on their side, unless it's square.
  level: Layer,
  sideways: Layer,
}
  claim @level.width == @sideways.height == @width and @level.height == @sideways.width == @height
  claim @level.is_true_of(@members, (@width, @height))
  claim @width == @height or @sideways.is_true_of(@members, (@width, @height))

pub fn Tally.new(sample_width: Size, sample_height: Size, width: Size, height: Size) -> Tally {
  claim result.members.is_empty() and (result.width, result.height) == (width, height)

  zeros = Grid<u32>.filled(sample_width, sample_height, 0)
  turned = if width == height { Grid<u32>.filled(0, 0, 0) } else { zeros }
  Tally {
    width,
    height,
    members: [],
    level: Layer { width, height, counts: zeros },
    sideways: Layer { width: height, height: width, counts: turned },
  }
}

// Adds a number that isn't counted yet.
pub fn Tally.grow(edit self) {
  claim @members == old @members + [none]

  @members.push(none)
}

pub fn Tally.set(edit self, number: Size, member: Candidate?) {
  require number < @members.size
  claim @members == (old @members).with_item_at(number, member)

  before = @members[number]
  if before == member { return }
  @level.exchange(before, member, @width, @height)
  if @width != @height { @sideways.exchange(before, member, @width, @height) }
  @members[number] = member
}

// Returns how many members have more than half of the cells of a candidate's block.
pub fn Tally.count(self, candidate: Candidate) -> Int {
  claim result == @sharing(candidate)

  (width, height) = candidate.pose.block_size(@width, @height)
  layer = if width == @width { @level } else { @sideways }
  (x, y) = (candidate.corner.x + width / 2, candidate.corner.y + height / 2)
  prove if layer.counts.has(x, y) {
    layer.count(x, y) == @members.count(member => layer.is_covered(x, y, member, (@width, @height)))
  }

  layer.counts.at(x, y)
}

fn Layer.exchange(edit self, before: Candidate?, after: Candidate?, width: Size, height: Size) {
  claim @counts.is_same_size(old @counts)
  claim every y in 0..@counts.height, x in 0..@counts.width {
    @count(x, y)
      == (old self).count(x, y)
        - Int(@is_covered(x, y, before, (width, height)))
        + Int(@is_covered(x, y, after, (width, height)))
  }

  if before is some(member) { @adjust(member, width, height, -1) }
  if after is some(member) { @adjust(member, width, height, 1) }
}

// Changes the count of each block that a member has most of. Such a block's middle cell is in the
// member, so no others need a look.
fn Layer.adjust(edit self, member: Candidate, patch_width: Size, patch_height: Size, change: Int) {
  spec shape = (patch_width, patch_height)

  claim @counts.is_same_size(old @counts)
  claim every y in 0..@counts.height, x in 0..@counts.width {
    @count(x, y)
      == (old self).count(x, y) + if @is_covered(x, y, member, shape) { change } else { 0 }
  }

  (width, height) = member.pose.block_size(patch_width, patch_height)
  (left, top) = (member.corner.x, member.corner.y)
  prove every x: Int, y: Int {
    if @is_covered(x, y, member, shape) { left <= x < left + width and top <= y < top + height }
  }

  for y in top..top + height {
    down = in_common(top, height, y - @height / 2, @height)
    for x in left..left + width {
      invariant every row in 0..@counts.height, column in 0..@counts.width {
        @count(column, row)
          == (old self).count(column, row)
            + if (row < y or (row == y and column < x))
                and @is_covered(column, row, member, shape) {
                  change
                } else {
                  0
                }
      }

      across = in_common(left, width, x - @width / 2, @width)
      if 2 * across * down > @width * @height { @counts.set(x, y, u32(@counts.at(x, y) + change)) }
    }
  }
}

// How many columns or rows two stretches of them share.
fn in_common(start: Int, size: Size, other_start: Int, other_size: Size) -> Int {
  max(0, min(start + size, other_start + other_size) - max(start, other_start))
}

pub spec fn Tally.sharing(self, candidate: Candidate) -> Int {
  count_sharing(@members, candidate, (@width, @height))
}

pub spec fn count_sharing(members: [Candidate?], candidate: Candidate, shape: (Int, Int)) -> Int {
  opaque

  members.count(member => shares_most(member, candidate, shape))
}

// The member's block has more than half of the cells of the candidate's, for patches of this shape.
pub spec fn shares_most(member: Candidate?, candidate: Candidate, shape: (Int, Int)) -> Bool {
  covers_most(
    member,
    shape,
    candidate.corner.x,
    candidate.corner.y,
    candidate.pose.turned_shape(shape),
  )
}

spec fn covers_most(
  member: Candidate?,
  shape: (Int, Int),
  left: Int,
  top: Int,
  size: (Int, Int),
) -> Bool {
  Candidate { corner, pose } = member else return false
  (width, height) = pose.turned_shape(shape)
  2 * shared_length(corner.x, width, left, size.0) * shared_length(corner.y, height, top, size.1)
    > size.0 * size.1
}

pub spec fn shared_length(start: Int, size: Int, other_start: Int, other_size: Int) -> Int {
  opaque

  claim result == max(0, min(start + size, other_start + other_size) - max(start, other_start))

  max(0, min(start + size, other_start + other_size) - max(start, other_start))
}

// The member has most of the block whose middle is this cell.
spec fn Layer.is_covered(self, x: Int, y: Int, member: Candidate?, shape: (Int, Int)) -> Bool {
  covers_most(member, shape, x - @width / 2, y - @height / 2, (@width, @height))
}

spec fn Layer.count(self, x: Int, y: Int) -> Int { @counts.cells.get(y * @counts.width + x) else 0 }

spec fn Layer.is_true_of(self, members: [Candidate?], shape: (Int, Int)) -> Bool {
  every y in 0..@counts.height, x in 0..@counts.width {
    @count(x, y) == members.count(member => @is_covered(x, y, member, shape))
  }
}
