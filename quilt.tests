import ./tests/jobs { distance, random_job }

// The score of a block in a tile's place, worked out a cell at a time.
fn plain_score(output: Canvas<Int>, tile: Tile, block: Position) -> Int {
  var score = 0
  for down in 0..output.rows.patch_size {
    for right in 0..output.columns.patch_size {
      x = (tile.columns.start + right).floor_mod(output.fixed.width)
      y = (tile.rows.start + down).floor_mod(output.fixed.height)
      if output.cell(Position { x, y }) is some(cell) {
        score += (cell.value - output.swatch.grid.at(block.x + right, block.y + down)).abs()
      }
    }
  }

  score
}

test "a patch's scores are measured against all that lies under it" (seed: Int) {
  job = random_job(seed)
  (size, wrap) = (job.options.patch_size, job.options.wrap)
  columns = Axis.new(job.target.width, wrap.joins_sides, size, (size - 1) / 2)
  rows = Axis.new(job.target.height, wrap.joins_top_and_bottom, size, (size - 1) / 2)
  excluded = excluded_from(job.sample, job.options)
  var output = Canvas<Int>.new(Swatch { grid: job.sample, excluded }, job.target, columns, rows)
  var rng = random.new(seed)
  blocks = output.swatch.clear_blocks(output.columns.patch_size, output.rows.patch_size)
  for number, tile in order.tiles_to_fill(output) {
    candidates = rng.sample(blocks, 5)
    scores = candidates.map(block => plain_score(output, tile, block))
    patch = lay_patch(edit output, tile, number, candidates, 20, edit rng, distance)
    expect candidates.find(patch.source) is some(chosen) and patch.score == scores[chosen]
    expect scores.min() == patch.best_score and patch.examined == candidates.size
  }
}
