import ./tests/helpers { distance }
import ./tests/jobs { random_job }
import ./tests/model

// The score of a candidate in a tile's place, worked out a cell at a time.
fn plain_score(output: Canvas<Int>, tile: Tile, candidate: Candidate) -> Int {
  block = model.posed_block(
    candidate.corner, candidate.pose, output.columns.patch_size, output.rows.patch_size,
  )
  var score = 0
  for down in 0..output.rows.patch_size {
    for right in 0..output.columns.patch_size {
      x = (tile.columns.start + right).floor_mod(output.fixed.width)
      y = (tile.rows.start + down).floor_mod(output.fixed.height)
      if output.cell(Position { x, y }) is some(cell) {
        source = block.at(right, down)
        score += (cell.value - output.swatch.grid.at(source.x, source.y)).abs()
      }
    }
  }

  score
}

test "a patch's scores are measured against all that lies under it" (seed: Int) {
  job = random_job(seed)
  (size, wrap) = (job.options.patch_size, job.options.wrap)
  columns = Axis.new(job.target.width, wrap.joins_sides, size, (size - 1) / 2)
  rows = Axis.new(job.target.height, wrap.joins_top_and_bottom, size, (size - 1) / 2)
  excluded = excluded_from(job.sample, none, job.options)
  var output = Canvas<Int>.new(Swatch { grid: job.sample, excluded }, job.target, columns, rows)
  var rng = random.new(seed)
  stock =
    Stock.new(output.swatch, job.options.poses, output.columns.patch_size, output.rows.patch_size)
  for number, tile in order.tiles_to_fill(output) {
    candidates = stock.draw(Set(), 5, edit rng)
    scores = candidates.map(candidate => plain_score(output, tile, candidate))
    draw = Draw { candidates, is_crowded: false }
    patch = choose_patch(output, tile, stock.poses, draw, 20, edit rng, distance)
    lay_patch(edit output, tile, patch, number, distance)
    expect candidates.find(Candidate { corner: patch.source, pose: patch.pose }) is some(chosen)
      and patch.score == scores[chosen]
    expect scores.min() == patch.best_score and patch.examined == candidates.size
  }
}
