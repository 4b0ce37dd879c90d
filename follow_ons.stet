// Lets a patch carry on from its neighbors, by the blocks that come next to theirs in the sample.

part of quilt

// Returns the candidates that would carry on from an earlier patch in this place. `neighbors` has
// the number of each patch that overlaps it, and perhaps of others.
fn follow_ons_at(
  stock: Stock,
  patches: [Patch],
  neighbors: [Size],
  at: Position,
  extent: Extent,
) -> Set<Candidate> {
  spec frame = frame_of(extent)

  proved require extent.has(at), every patch in patches { patch.fits(extent) }
  proved require every number, patch in patches {
    if frame.may_overlap(patch, at) { neighbors.has(number) }
  }

  claim every candidate: Candidate {
    result.has(candidate)
      == (stock.has(candidate) and any patch in patches { frame.carries_on(patch, candidate, at) })
  }

  prove every patch in patches, candidate: Candidate {
    if frame.carries_on(patch, candidate, at) { frame.may_overlap(patch, at) }
  } by {
    carrying_on_is_shifting(frame, patch, candidate, at)
  }

  var blocks = Set<Candidate>()
  for done, number in neighbors {
    invariant every candidate: Candidate {
      blocks.has(candidate)
        == any earlier in neighbors[..done] { frame.carries_on(patches[earlier], candidate, at) }
    }

    blocks.extend(blocks_after(patches[number], at, extent))
  }

  blocks.filter(candidate => stock.contains(candidate))
}

// Returns a block for each way that a patch overlaps a place. It may not be a usable one.
fn blocks_after(patch: Patch, at: Position, extent: Extent) -> List<Candidate> {
  proved require extent.has(at), patch.fits(extent)
  claim every candidate: Candidate {
    result.has(candidate) == frame_of(extent).carries_on(patch, candidate, at)
  }

  // No block shows the patch's cells over again, so spacing never sets it aside for this patch.
  claim every candidate in result, spacing: Spacing {
    if spacing.frame == frame_of(extent) { not spacing.repeats(patch, candidate, at) }
  } by {
    carrying_on_never_repeats(spacing, patch, candidate, at)
  }

  rights = extent.across.steps_under(patch.width, patch.at.x, at.x)
  downs = extent.down.steps_under(patch.height, patch.at.y, at.y)
  blocks = downs.flat_map(down => rights.map(right => block_after(patch, right, down)))
  prove every candidate: Candidate {
    blocks.has(candidate) == frame_of(extent).carries_on(patch, candidate, at)
  } by {
    (right, down) = shift_of(patch, candidate)
    prove blocks.has(candidate)
      == (candidate.pose == patch.pose and rights.has(right) and downs.has(down))

    // The two lists have just the shifts that are short enough, and that lead to the place.
    prove (rights.has(right) and downs.has(down))
      == (right.abs() < patch.width
        and down.abs() < patch.height
        and shift_arrives(frame_of(extent), patch, candidate, at))
    carrying_on_is_shifting(frame_of(extent), patch, candidate, at)
  }

  blocks
}

// Returns the block that carries on from a patch, in a place that's this far from the patch's own.
fn block_after(patch: Patch, right: Int, down: Int) -> Candidate {
  claim every candidate: Candidate {
    (result == candidate)
      == (candidate.pose == patch.pose and shift_of(patch, candidate) == (right, down))
  }

  step = patch.pose.step_in_sample(right, down)
  corner = Position { x: patch.source.x + step.x, y: patch.source.y + step.y }
  Candidate { corner, pose: patch.pose }
}
