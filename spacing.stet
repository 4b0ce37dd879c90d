// Keeps a part of the sample from showing twice close together.
//
// A candidate is the twin of each near patch that has most of its block, unless it coincides with
// that patch, by putting each cell that they share just where the patch put it. So it remains if
// just as many near patches have most of its block as coincide with it.

part of quilt

// Says which candidates remain for one place at a time. `nearby` has the first of those counts,
// and `coinciding` has the second, for each candidate where it isn't 0.
type Spacer { is_repair: Bool, nearby: Neighborhood, coinciding: Map<Candidate, Int> }

fn Spacer.new<T: Owned + Copy>(output: Canvas<T>, spacing: Positive, is_repair: Bool) -> Spacer {
  claim result.rule() == spacing_on(output, spacing, is_repair)
  claim result.nearby.shape() == output.patch_shape() and result.tracks([])

  sample = output.swatch.grid
  (width, height) = (output.columns.patch_size, output.rows.patch_size)
  counts = Tally.new(sample.width, sample.height, width, height)
  Spacer {
    is_repair,
    nearby: Neighborhood.new(spacing, output.extent(), counts),
    coinciding: Map(),
  }
}

fn Spacer.add(edit self, patch: Patch) {
  proved require @nearby.roster.extent.has(patch.at), (patch.width, patch.height) == @nearby.shape()
  claim @rule() == (old self).rule() and @nearby.shape() == (old self).nearby.shape()
  claim every earlier: List<Patch> {
    if (old self).tracks(earlier) { @tracks(earlier + [patch]) }
  }

  @nearby.add(patch.at, Candidate { corner: patch.source, pose: patch.pose })
}

// Brings both counts up to date for a place, for the candidates in these poses. `neighbors` has the
// number of each near patch that overlaps it, and perhaps of others.
fn Spacer.move_to(edit self, at: Position, patches: [Patch], neighbors: [Size], poses: [Pose]) {
  spec spacing = (old self).rule()

  proved require @nearby.roster.extent.has(at), @tracks(patches)
  proved require every patch in patches { patch.fits(@nearby.roster.extent) }
  proved require poses.all_distinct(way => way), spacing.lists_neighbors(neighbors, at, patches)
  claim @tracks(patches) and @rule() == spacing and @nearby.shape() == (old self).nearby.shape()
  claim every candidate: Candidate {
    if poses.has(candidate.pose) {
      @counts_agree(candidate) == spacing.leaves(candidate, at, patches)
    }
  }

  @nearby.move_to(at)
  near = neighbors.filter(number => @nearby.includes(patches[number].at))
  @coinciding = count_coinciding(patches, near, poses, at, @nearby.roster.extent)

  prove @tracks(patches)
  prove every patch in patches { @nearby.includes(patch.at) == spacing.are_near(patch.at, at) }
  prove spacing.lists_neighbors(near, at, patches)
  prove every number in near { spacing.are_near(patches[number].at, at) }
  prove every candidate: Candidate {
    if poses.has(candidate.pose) {
      @counts_agree(candidate) == spacing.leaves(candidate, at, patches)
    }
  } by {
    counts_tell(self, candidate, at, patches, near)
  }
}

// Whether a candidate remains for the place that was last moved to.
fn Spacer.leaves(self, candidate: Candidate) -> Bool {
  claim result == @counts_agree(candidate)

  // In a repair, the block itself still shows where it is in the picture.
  if @is_repair and @nearby.includes(candidate.corner) { return false }
  sharing = @nearby.count(candidate)
  sharing == 0 or @coinciding.get(candidate) == sharing
}

// Returns how many of the neighbors each candidate coincides with in this place, if any.
fn count_coinciding(
  patches: [Patch],
  neighbors: [Size],
  poses: [Pose],
  at: Position,
  extent: Extent,
) -> Map<Candidate, Int> {
  spec frame = frame_of(extent)

  proved require poses.all_distinct(way => way), extent.has(at)
  proved require every patch in patches { patch.fits(extent) }

  claim every candidate: Candidate {
    if poses.has(candidate.pose) {
      (result.get(candidate) else 0) == frame.count_coinciding(patches, neighbors, candidate, at)
    }
  }

  var counts = Map<Candidate, Int>()
  for turn, way in poses {
    invariant every candidate: Candidate {
      (counts.get(candidate) else 0)
        == if poses[..turn].has(candidate.pose) {
          frame.count_coinciding(patches, neighbors, candidate, at)
        } else {
          0
        }
    }

    spec before = counts
    for done, number in neighbors {
      invariant every candidate: Candidate {
        (counts.get(candidate) else 0)
          == (before.get(candidate) else 0)
            + if candidate.pose == way {
              frame.count_coinciding(patches, neighbors[..done], candidate, at)
            } else {
              0
            }
      }

      aligned = aligned_with(patches[number], way, at, extent)
      if coincides(patches[number], aligned, at, extent) { counts.increment(aligned) }
    }
  }

  counts
}

// Returns the only candidate in this pose that could coincide with a patch. That's the one whose
// middle cell would land where the patch put the same cell of the sample.
fn aligned_with(patch: Patch, way: Pose, at: Position, extent: Extent) -> Candidate {
  proved require extent.has(at), patch.fits(extent)
  claim result.pose == way
  claim every candidate: Candidate {
    if candidate.pose == way and frame_of(extent).coincides(patch, candidate, at) {
      candidate == result
    }
  }

  (width, height) = way.block_size(patch.width, patch.height)
  middle = way.landing(width / 2, height / 2, patch.width, patch.height)
  right = extent.across.step_forward(patch.at.x, at.x + middle.x)
  down = extent.down.step_forward(patch.at.y, at.y + middle.y)
  first = patch.pose.landing(0, 0, patch.width, patch.height)
  step = patch.pose.step_in_sample(right - first.x, down - first.y)
  corner = Position {
    x: patch.source.x + step.x - width / 2,
    y: patch.source.y + step.y - height / 2,
  }

  prove every candidate: Candidate {
    if candidate.pose == way and frame_of(extent).coincides(patch, candidate, at) {
      candidate.corner == corner
    }
  } by {
    shape = (patch.width, patch.height)
    (x, y) = (
      candidate.corner.x + width / 2 - patch.source.x,
      candidate.corner.y + height / 2 - patch.source.y,
    )
    middle_lands_alike(frame_of(extent), patch, candidate, at)
    prove patch.pose.moved(x, y, shape) == (right, down)
  }

  Candidate { corner, pose: way }
}

// Whether a candidate in this place has more than half of a patch's block, and puts each cell that
// they share where the patch put it.
fn coincides(patch: Patch, candidate: Candidate, at: Position, extent: Extent) -> Bool {
  claim result == frame_of(extent).coincides(patch, candidate, at)

  (first, second) = (patch.source, candidate.corner)
  (first_width, first_height) = patch.pose.block_size(patch.width, patch.height)
  (second_width, second_height) = candidate.pose.block_size(patch.width, patch.height)
  (left, right) = (max(first.x, second.x), min(first.x + first_width, second.x + second_width))
  (top, bottom) = (max(first.y, second.y), min(first.y + first_height, second.y + second_height))
  if right <= left or bottom <= top { return false }
  if 2 * (right - left) * (bottom - top) <= patch.width * patch.height { return false }

  spec frame = frame_of(extent)
  for y in top..bottom {
    invariant every row in top..y {
      every column in left..right { frame.lands_alike(column, row, patch, candidate, at) }
    }

    for x in left..right {
      invariant every column in left..x { frame.lands_alike(column, y, patch, candidate, at) }

      one = patch.pose.landing(x - first.x, y - first.y, patch.width, patch.height)
      other = candidate.pose.landing(x - second.x, y - second.y, patch.width, patch.height)
      if not extent.across.is_same(patch.at.x + one.x, at.x + other.x)
          or not extent.down.is_same(patch.at.y + one.y, at.y + other.y) {
        return false
      }
    }
  }

  true
}
