// Why stepping along the sample finds just the blocks that carry on from a patch.

part of quilt

// How far along the output a candidate's block is from a patch's, in the patch's pose.
spec fn shift_of(patch: Patch, candidate: Candidate) -> (Int, Int) {
  patch.pose.moved(candidate.corner.x - patch.source.x, candidate.corner.y - patch.source.y, (1, 1))
}

// That shift leads from the patch's place to this one, perhaps across an edge that wraps.
spec fn shift_arrives(frame: Frame, patch: Patch, candidate: Candidate, at: Position) -> Bool {
  opaque

  (right, down) = shift_of(patch, candidate)
  meet(patch.at.x + right, at.x, frame.width, frame.wraps_across)
    and meet(patch.at.y + down, at.y, frame.height, frame.wraps_down)
}

proof fn wrap_alike(one: Int, other: Int, offset: Int, length: Int, wraps: Bool) {
  claim meet(one + offset, other + offset, length, wraps) == meet(one, other, length, wraps)

  if length >= 1 {
    wraps_once(one, offset, length)
    wraps_once(other, offset, length)
    wraps_once(one + offset, -offset, length)
  }
}

// In one pose, whether a cell lands alike doesn't depend on which cell it is.
proof fn cells_land_together(
  frame: Frame,
  patch: Patch,
  candidate: Candidate,
  at: Position,
  x: Int,
  y: Int,
) {
  require candidate.pose == patch.pose
  claim frame.lands_alike(x, y, patch, candidate, at) == shift_arrives(frame, patch, candidate, at)

  shift = shift_of(patch, candidate)
  shape = (patch.width, patch.height)
  (right, down) = patch.pose.moved(x - candidate.corner.x, y - candidate.corner.y, shape)

  // Any cell is just the shift farther along in the patch than it is in the candidate.
  prove patch.pose.moved(x - patch.source.x, y - patch.source.y, shape)
    == (shift.0 + right, shift.1 + down)
  wrap_alike(patch.at.x + shift.0, at.x, right, frame.width, frame.wraps_across)
  wrap_alike(patch.at.y + shift.1, at.y, down, frame.height, frame.wraps_down)
}

proof fn carrying_on_is_shifting(frame: Frame, patch: Patch, candidate: Candidate, at: Position) {
  spec shift = shift_of(patch, candidate)
  spec is_short = shift.0.abs() < patch.width and shift.1.abs() < patch.height

  claim frame.carries_on(patch, candidate, at)
    == (candidate.pose == patch.pose and is_short and shift_arrives(frame, patch, candidate, at))

  if candidate.pose == patch.pose {
    (width, height) = patch.pose.turned_shape((patch.width, patch.height))
    columns = in_both(patch.source.x, width, candidate.corner.x, width)
    rows = in_both(patch.source.y, height, candidate.corner.y, height)

    // The blocks share a cell just when the shift is short enough for their places to overlap.
    prove is_short == (columns.0 < columns.1 and rows.0 < rows.1)
    prove every y in rows.0..rows.1 {
      every x in columns.0..columns.1 {
        frame.lands_alike(x, y, patch, candidate, at) == shift_arrives(frame, patch, candidate, at)
      }
    } by {
      cells_land_together(frame, patch, candidate, at, x, y)
    }
  }
}

proof fn carrying_on_never_repeats(
  spacing: Spacing,
  patch: Patch,
  candidate: Candidate,
  at: Position,
) {
  require spacing.frame.carries_on(patch, candidate, at)
  claim not spacing.repeats(patch, candidate, at)

  carrying_on_is_shifting(spacing.frame, patch, candidate, at)
  (width, height) = patch.pose.turned_shape((patch.width, patch.height))
  columns = in_both(patch.source.x, width, candidate.corner.x, width)
  rows = in_both(patch.source.y, height, candidate.corner.y, height)
  prove every y in rows.0..rows.1 {
    every x in columns.0..columns.1 { spacing.frame.lands_alike(x, y, patch, candidate, at) }
  } by {
    cells_land_together(spacing.frame, patch, candidate, at, x, y)
  }
}
