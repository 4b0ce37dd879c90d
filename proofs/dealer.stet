// What a dealer knows of the patches so far, and what that says of its draws.

part of quilt

// Its indexes are the ones that the options call for.
spec fn Dealer.is_consistent(self) -> Bool {
  longer_side = max(@shape.0, @shape.1)
  @spacing.frame == frame_of(@places.extent)
    and @shape.0 <= @spacing.frame.width
    and @shape.1 <= @spacing.frame.height
    and @places.reach
      == (if @options.follow_ons { longer_side } else { min(@spacing.cells, longer_side) })
    and if @spacer is some(spacer) {
      spacer.rule() == @spacing and spacer.nearby.shape() == @shape
    } else {
      @spacing.cells == 0
    }
}

// It has recorded just these patches.
spec fn Dealer.tracks(self, patches: [Patch]) -> Bool {
  opaque

  @places.corners.size == patches.size
    and every number, patch in patches {
      @places.corners[number] == patch.at and (patch.width, patch.height) == @shape
    }
    and if @spacer is some(spacer) { spacer.tracks(patches) }
}

// It has every follow-on, and as many others as there should be. It's only crowded if it had to be.
spec fn is_full_draw(
  candidates: [Candidate],
  is_crowded: Bool,
  stock: Stock,
  options: Options,
  spacing: Spacing,
  at: Position,
  earlier: [Patch],
) -> Bool {
  stock.could_draw(
    candidates,
    candidate => options.is_follow_on(candidate, at, earlier, spacing.frame),
    options.max_candidates,
    candidate => is_crowded or spacing.leaves(candidate, at, earlier),
  )
    and if is_crowded {
      every candidate: Candidate {
        if stock.has(candidate) { not spacing.leaves(candidate, at, earlier) }
      }
    }
}
