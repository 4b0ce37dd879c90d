// The terms and lemmas that several proofs share. No public claim uses them.

part of quilt

spec fn stage_of<T: Owned + Copy>(output: Canvas<T>) -> Stage<T> {
  Stage { width: output.fixed.width, height: output.fixed.height, cells: output.values() }
}

spec fn frame_of(extent: Extent) -> Frame {
  Frame {
    width: extent.across.length,
    height: extent.down.length,
    wraps_across: extent.across.wraps,
    wraps_down: extent.down.wraps,
  }
}

// A spacing of this many cells, measured on a canvas.
spec fn spacing_on<T: Owned + Copy>(output: Canvas<T>, cells: Int, is_repair: Bool) -> Spacing {
  frame = Frame {
    width: output.columns.length,
    height: output.rows.length,
    wraps_across: output.columns.wraps,
    wraps_down: output.rows.wraps,
  }

  Spacing { cells, frame, is_repair }
}

// The patch's corner is in the output, and it's no larger than that.
spec fn Patch.fits(self, extent: Extent) -> Bool {
  extent.has(@at) and @width <= extent.across.length and @height <= extent.down.length
}

// The place is less than the patch's longer side away from it, both across and down.
spec fn Frame.may_overlap(self, patch: Patch, at: Position) -> Bool {
  @are_within(max(patch.width, patch.height), patch.at, at)
}

// The two coordinates fall on the same column or row.
spec fn meet(one: Int, other: Int, length: Int, wraps: Bool) -> Bool {
  wrapped(one, length, wraps) == wrapped(other, length, wraps)
}

proof fn wraps_once(start: Int, offset: Int, length: Int) {
  require length >= 1
  claim (start.floor_mod(length) + offset).floor_mod(length) == (start + offset).floor_mod(length)
}
