// Draws the candidates for each place, in view of the patches that were laid before it.
//
// The options ask two questions about those patches, and each has an index that answers it without
// a look at them all. Both number the patches in the order that they're laid.
// - Which of them overlap this place? `Places` lists those neighbors, which are few. Each may offer
//   follow-ons, and they're the only patches that a candidate can coincide with.
// - How many of those within the spacing have most of this block? There may be thousands within it,
//   so the spacer's `Neighborhood` never lists them. It keeps a `Tally` of their blocks, and files
//   them in `Lines`, by column and by row, to find the few that come or go as the place moves.

part of quilt

// The candidates to examine for one place. It's crowded if spacing set every candidate aside, and
// then these were drawn as if there were no spacing.
type Draw { candidates: List<Candidate>, is_crowded: Bool }

type Dealer {
  stock: read Stock,
  options: read Options,
  places: Places,

  // This is none if spacing is off.
  spacer: Spacer?,

  // The rule that the draws keep to, and the size of a patch.
  spacing: ProofOnly<Spacing>,
  shape: ProofOnly<(Int, Int)>,
}
  claim @is_consistent()

fn Dealer.new<T: Owned + Copy>(
  output: Canvas<T>,
  stock: Stock,
  options: Options,
  is_repair: Bool,
) -> Dealer {
  from stock, options

  claim identical(result.stock, stock) and identical(result.options, options)
  claim result.spacing == spacing_on(output, options.spacing, is_repair)
  claim result.shape == output.patch_shape() and result.tracks([])

  // Follow-ons need every patch that overlaps a place, and spacing only those that are near it too.
  longer_side = max(output.columns.patch_size, output.rows.patch_size)
  reach = if options.follow_ons { longer_side } else { min(options.spacing, longer_side) }
  spacer = Positive.of(options.spacing).map(spacing => Spacer.new(output, spacing, is_repair))
  Dealer {
    stock,
    options,
    places: Places.new(reach, output.extent()),
    spacer,
    spacing: proof_only(spacing_on(output, options.spacing, is_repair)),
    shape: proof_only(output.patch_shape()),
  }
}

// Records a patch that was laid.
fn Dealer.add(edit self, patch: Patch) {
  proved require @places.extent.has(patch.at), (patch.width, patch.height) == @shape
  claim every earlier: List<Patch> {
    if (old self).tracks(earlier) { @tracks(earlier + [patch]) }
  }

  @places.add(patch.at)
  if edit @spacer is some(spacer) { spacer.add(patch) }
}

// `patches` are those that have been added.
fn Dealer.draw(edit self, at: Position, patches: [Patch], edit rng: random.Rng) -> Draw {
  proved require @places.extent.has(at), @tracks(patches)
  claim @tracks(patches)
  claim is_full_draw(result.candidates, result.is_crowded, @stock, @options, @spacing, at, patches)

  neighbors = @places.near(at)
  follow_ons = if @options.follow_ons {
    follow_ons_at(@stock, patches, neighbors, at, @places.extent)
  } else {
    Set<Candidate>()
  }

  count = @options.max_candidates
  if edit @spacer is some(spacer) {
    spacer.move_to(at, patches, neighbors, @stock.poses)
    remaining =
      @stock.draw_where(follow_ons, count, edit rng, candidate => spacer.leaves(candidate))
    if not remaining.is_empty() { return Draw { candidates: remaining, is_crowded: false } }
  }

  Draw { candidates: @stock.draw(follow_ons, count, edit rng), is_crowded: @spacer is not none }
}
