// Why two counts are enough to tell whether a candidate is a twin.

part of quilt

spec fn Spacer.rule(self) -> Spacing {
  Spacing {
    cells: @nearby.roster.spacing,
    frame: frame_of(@nearby.roster.extent),
    is_repair: @is_repair,
  }
}

// It has recorded just these patches.
spec fn Spacer.tracks(self, patches: [Patch]) -> Bool {
  opaque

  @nearby.roster.corners.size == @nearby.roster.blocks.size == patches.size
    and every number, patch in patches {
      @nearby.roster.corners[number] == patch.at
        and @nearby.roster.blocks[number] == patch.candidate()
        and (patch.width, patch.height) == @nearby.shape()
    }
}

spec fn Spacer.counts_agree(self, candidate: Candidate) -> Bool {
  opaque

  sharing = @nearby.current.tally.sharing(candidate)
  not (@is_repair and @rule().are_near(candidate.corner, @nearby.current.at))
    and (sharing == 0 or (@coinciding.get(candidate) else 0) == sharing)
}

// These are the numbers of different patches, including each near one that may overlap the place.
spec fn Spacing.lists_neighbors(self, numbers: [Size], at: Position, patches: [Patch]) -> Bool {
  numbers.all_distinct(number => number)
    and every number in numbers { number < patches.size }
    and every number, patch in patches {
      if @are_near(patch.at, at) and @frame.may_overlap(patch, at) { numbers.has(number) }
    }
}

// The blocks share more than half of their cells, and each of those lands in one place. Unlike
// `carries_on`, this needs most of a block, and the poses may differ.
spec fn Frame.coincides(self, patch: Patch, candidate: Candidate, at: Position) -> Bool {
  opaque

  (columns, rows) = shared_cells(patch, candidate)
  2 * (columns.1 - columns.0) * (rows.1 - rows.0) > patch.width * patch.height
    and every y in rows.0..rows.1 {
      every x in columns.0..columns.1 { @lands_alike(x, y, patch, candidate, at) }
    }
}

spec fn shared_cells(patch: Patch, candidate: Candidate) -> ((Int, Int), (Int, Int)) {
  shape = (patch.width, patch.height)
  (one, other) = (patch.pose.turned_shape(shape), candidate.pose.turned_shape(shape))
  (
    in_both(patch.source.x, one.0, candidate.corner.x, other.0),
    in_both(patch.source.y, one.1, candidate.corner.y, other.1),
  )
}

spec fn Frame.count_coinciding(
  self,
  patches: [Patch],
  numbers: [Size],
  candidate: Candidate,
  at: Position,
) -> Int {
  numbers.count(number => patches.get(number) is some(patch) and @coincides(patch, candidate, at))
}

// A block that shares most of a patch's either repeats it or coincides with it.
proof fn repeats_or_coincides(spacing: Spacing, patch: Patch, candidate: Candidate, at: Position) {
  spec shape = (patch.width, patch.height)
  spec shares = tally.shares_most(patch.candidate(), candidate, shape)

  claim spacing.repeats(patch, candidate, at)
    == (shares and not spacing.frame.coincides(patch, candidate, at))
  claim if spacing.frame.coincides(patch, candidate, at) { shares }

  (first, second) = (patch.pose.turned_shape(shape), candidate.pose.turned_shape(shape))
  (columns, rows) = shared_cells(patch, candidate)
  prove columns.1 - columns.0
    == tally.shared_length(patch.source.x, first.0, candidate.corner.x, second.0)
  prove rows.1 - rows.0
    == tally.shared_length(patch.source.y, first.1, candidate.corner.y, second.1)
  prove second.0 * second.1 == patch.width * patch.height
  prove shares == (2 * (columns.1 - columns.0) * (rows.1 - rows.0) > patch.width * patch.height)
}

// A candidate that coincides with a patch shares its middle cell, so that lands on the patch's
// place.
proof fn middle_lands_alike(frame: Frame, patch: Patch, candidate: Candidate, at: Position) {
  spec shape = (patch.width, patch.height)
  spec size = candidate.pose.turned_shape(shape)
  spec x = candidate.corner.x + size.0 / 2
  spec y = candidate.corner.y + size.1 / 2
  spec one = patch.pose.moved(x - patch.source.x, y - patch.source.y, shape)
  spec other = candidate.pose.moved(size.0 / 2, size.1 / 2, shape)

  claim if frame.coincides(patch, candidate, at) {
    0 <= one.0 < patch.width
      and 0 <= one.1 < patch.height
      and 0 <= other.0 < patch.width
      and 0 <= other.1 < patch.height
      and meet(patch.at.x + one.0, at.x + other.0, frame.width, frame.wraps_across)
      and meet(patch.at.y + one.1, at.y + other.1, frame.height, frame.wraps_down)
  }

  if frame.coincides(patch, candidate, at) {
    (columns, rows) = shared_cells(patch, candidate)
    over_half(columns.1 - columns.0, rows.1 - rows.0, size.0, size.1)
    prove frame.lands_alike(x, y, patch, candidate, at)
  }
}

proof fn over_half(across: Int, down: Int, width: Int, height: Int) {
  require 0 <= across <= width, 0 <= down <= height, 2 * across * down > width * height
  claim 2 * across > width and 2 * down > height
}

proof fn coinciding_is_overlapping(frame: Frame, patch: Patch, candidate: Candidate, at: Position) {
  require 0 <= at.x < frame.width, 0 <= at.y < frame.height
  require 0 <= patch.at.x < frame.width, 0 <= patch.at.y < frame.height
  claim if frame.coincides(patch, candidate, at) { frame.may_overlap(patch, at) }

  middle_lands_alike(frame, patch, candidate, at)
}

// Different numbers account for all the members that share a block only if there are as many.
proof fn count_listed(
  members: [Candidate?],
  numbers: [Size],
  is_listed: fn(Size) -> Bool,
  candidate: Candidate,
  shape: (Int, Int),
) {
  spec total = tally.count_sharing(members, candidate, shape)

  require numbers.all_distinct(number => number)
  require every n in numbers {
    n < members.size and if is_listed(n) { tally.shares_most(members[n], candidate, shape) }
  }

  claim 0 <= numbers.count(n => is_listed(n)) <= total
  claim (numbers.count(n => is_listed(n)) == total) == every n, member in members {
    if tally.shares_most(member, candidate, shape) { numbers.has(n) and is_listed(n) }
  }

  if numbers.last() is some(last) {
    rest = if is_listed(last) { members.with_item_at(last, none) } else { members }
    count_listed(rest, numbers[..numbers.size - 1], is_listed, candidate, shape)
  }
}

proof fn counts_tell(
  spacer: Spacer,
  candidate: Candidate,
  at: Position,
  patches: [Patch],
  neighbors: [Size],
) {
  spec spacing = spacer.rule()
  spec sharing = spacer.nearby.current.tally.sharing(candidate)
  spec coinciding = spacing.frame.count_coinciding(patches, neighbors, candidate, at)

  require spacer.tracks(patches), spacer.nearby.current.at == at
  require spacing.lists_neighbors(neighbors, at, patches)
  require every number in neighbors { spacing.are_near(patches[number].at, at) }

  claim 0 <= coinciding <= sharing
  claim spacing.leaves(candidate, at, patches)
    == (not (spacing.is_repair and spacing.are_near(candidate.corner, at))
      and coinciding == sharing)

  (members, shape) = (spacer.nearby.current.tally.members, spacer.nearby.shape())
  prove members.size == patches.size
  prove every n, patch in patches {
    members[n] == (if spacing.are_near(patch.at, at) { some(patch.candidate()) } else { none })
  }

  prove every n, patch in patches {
    spacing.are_twins(patch, candidate, at)
        == (tally.shares_most(members[n], candidate, shape)
          and not (neighbors.has(n) and spacing.frame.coincides(patch, candidate, at)))
      and if neighbors.has(n) and spacing.frame.coincides(patch, candidate, at) {
        tally.shares_most(members[n], candidate, shape)
      }
  } by {
    repeats_or_coincides(spacing, patch, candidate, at)
    coinciding_is_overlapping(spacing.frame, patch, candidate, at)
  }

  count_listed(
    members,
    neighbors,
    n => patches.get(n) is some(patch) and spacing.frame.coincides(patch, candidate, at),
    candidate,
    shape,
  )
}
