// Lets a patch carry on from its neighbors, by the blocks that come next to theirs in the sample.

part of quilt

// Returns the candidates that would carry on from an earlier patch in this place. `places` has the
// corners of the patches so far, with a spacing that's at least their width and their height.
fn follow_ons_at(stock: Stock, patches: [Patch], places: Places, at: Position) -> Set<Candidate> {
  blocks = places.near(at).flat_map(number => blocks_after(patches[number], at, places))
  Set.of(blocks).filter(candidate => stock.contains(candidate))
}

// Returns a block for each way that a patch overlaps a place. It may not be a usable one.
fn blocks_after(patch: Patch, at: Position, places: Places) -> List<Candidate> {
  rights = places.across.steps_under(patch.width, patch.at.x, at.x)
  downs = places.down.steps_under(patch.height, patch.at.y, at.y)
  downs.flat_map(down => rights.map(right => block_after(patch, right, down)))
}

// Returns the block that carries on from a patch, in a place that's this far from the patch's own.
fn block_after(patch: Patch, right: Int, down: Int) -> Candidate {
  step = patch.pose.step_in_sample(right, down)
  corner = Position { x: patch.source.x + step.x, y: patch.source.y + step.y }
  Candidate { corner, pose: patch.pose }
}
