// The order in which patches are laid.

import ./canvas { Canvas, Tile }

// Lists the tiles that have a cell to fill. They spread out from the fixed cells, so that a regular
// pattern takes its alignment from those and doesn't arrive at them out of step. With no fixed
// cells, they spread from the top left corner.
pub fn tiles_to_fill<T: Owned + Copy>(output: Canvas<T>) -> List<Tile> {
  tiles =
    output.rows.spans.flat_map(rows => output.columns.spans.map(columns => Tile { columns, rows }))
  if tiles.is_empty() { return [] }

  fixed_counts =
    tiles.map(tile => output.covered(tile).count(spot => output.cell(spot.at) is not none))
  var starts = List.filled_by(tiles.size, index => index).filter(index => fixed_counts[index] > 0)
  starts.sort_by(index => -fixed_counts[index])
  if starts.is_empty() { starts.push(0) }

  breadth_first(starts, output.columns.spans.size, output.rows.spans.size)
    .map(index => tiles[index])
    .filter(tile => has_gap(output, tile))
}

fn has_gap<T: Owned + Copy>(output: Canvas<T>, tile: Tile) -> Bool {
  output.covered(tile).any(spot => tile.has_in_core(spot.at) and output.cell(spot.at) is none)
}

// Lists every index of a grid by its distance from the nearest of the starts.
fn breadth_first(starts: [Int], width: Size, height: Size) -> List<Int> {
  var queue = copy starts, is_queued = List.filled(width * height, false)
  for start in starts { is_queued[start] = true }

  for next in 0..width * height {
    (x, y) = (queue[next] % width, queue[next] / width)
    for (column, row) in [(x + 1, y), (x, y + 1), (x - 1, y), (x, y - 1)] {
      index = row * width + column
      if 0 <= column < width and 0 <= row < height and not is_queued[index] {
        is_queued[index] = true
        queue.push(index)
      }
    }
  }

  queue
}
