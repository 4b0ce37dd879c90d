// The order in which patches are laid.

part proofs/order

import ./canvas { Canvas, Tile }
import ./grid { Grid, Position }

// Lists the tiles that have a cell to fill. They spread out from those that cover the most fixed
// cells, so that a regular pattern takes its alignment from there. Every other tile waits for a
// neighbor, since a few stray fixed cells may fit the wrong alignment too. With no fixed cells,
// they spread from the top left corner.
pub fn tiles_to_fill<T: Owned + Copy>(output: Canvas<T>) -> List<Tile> {
  claim every tile in result { output.has_tile(tile) }
  claim every at: Position {
    if output.fixed.has(at.x, at.y) and not output.is_filled(at.x, at.y) {
      any tile in result { tile.has_in_core(at) }
    }
  }

  tiles = all_tiles(output)
  if tiles.is_empty() { return [] }

  fixed_counts = count_fixed(output)
  most = fixed_counts.max()
  var starts = List
    .filled_by(tiles.size, index => index)
    .filter(index => fixed_counts[index] > 0 and fixed_counts[index] == most)
  if starts.is_empty() { starts.push(0) }

  ordered = breadth_first(starts, output.columns.spans.size, output.rows.spans.size)
    .map(index => tiles[index])
  prove every tile in tiles { ordered.has(tile) }
  ordered.filter(tile => has_gap(output, tile))
}

// Lists the tiles a row at a time.
fn all_tiles<T: Owned + Copy>(output: Canvas<T>) -> List<Tile> {
  claim result.size == output.columns.spans.size * output.rows.spans.size
  claim every tile in result { output.has_tile(tile) }
  claim every at: Position {
    if output.fixed.has(at.x, at.y) {
      any tile in result { tile.has_in_core(at) }
    }
  }

  (columns, rows) = (output.columns.spans, output.rows.spans)
  tiles = List.filled_by(columns.size * rows.size, index => {
    Tile { columns: columns[index % columns.size], rows: rows[index / columns.size] }
  })

  prove every at: Position {
    if output.fixed.has(at.x, at.y) {
      any tile in tiles { tile.has_in_core(at) }
    }
  } by {
    x = output.columns.span_at(at.x)
    y = output.rows.span_at(at.y)
    index = y * columns.size + x
    prove 0 <= index < tiles.size and index % columns.size == x and index / columns.size == y
  }

  tiles
}

// Returns how many fixed cells each tile's patch covers, a row of tiles at a time.
fn count_fixed<T: Owned + Copy>(output: Canvas<T>) -> List<Int> {
  (columns, rows) = (output.columns, output.rows)
  across = List.filled_by(rows.length, y => {
    columns.patch_totals(x => Int(output.fixed.at(x, y) is not none))
  })

  down = List.filled_by(columns.spans.size, column => rows.patch_totals(y => across[y][column]))
  Grid<Int>.filled_by(columns.spans.size, rows.spans.size, (column, row) => down[column][row]).cells
}

fn has_gap<T: Owned + Copy>(output: Canvas<T>, tile: Tile) -> Bool {
  claim every at: Position {
    if tile.has_in_core(at) and not output.is_filled(at.x, at.y) { result }
  }

  for y in tile.rows.core_start..tile.rows.core_end {
    for x in tile.columns.core_start..tile.columns.core_end {
      if output.cell(Position { x, y }) is none { return true }
    }
  }

  false
}

// Lists every index of a grid by its distance from the nearest of the starts.
fn breadth_first(starts: [Int], width: Size, height: Size) -> List<Int> {
  require not starts.is_empty(), every start in starts { 0 <= start < width * height }
  claim every index in result { 0 <= index < width * height }
  claim every index in 0..width * height { result.has(index) }

  var queue = copy starts, is_queued = List.filled(width * height, false), next = 0
  for done, start in starts {
    invariant every index in 0..width * height { is_queued[index] == starts[..done].has(index) }

    is_queued[start] = true
  }

  while next < queue.size {
    invariant is_queue_of(queue, is_queued, width * height) and is_queued[starts[0]]
    invariant every index in queue[..next] {
      is_surrounded(is_queued, width, height, index % width, index / width)
    }

    (x, y) = (queue[next] % width, queue[next] / width)
    spec was_queued = is_queued
    neighbors = [(x + 1, y), (x, y + 1), (x - 1, y), (x, y - 1)]
    for done, (column, row) in neighbors {
      invariant every index in 0..width * height {
        if was_queued[index] { is_queued[index] }
      }

      invariant every i in 0..done {
        is_marked_or_outside(is_queued, width, height, neighbors[i].0, neighbors[i].1)
      }

      index = row * width + column
      if 0 <= column < width and 0 <= row < height and not is_queued[index] {
        is_queued[index] = true
        queue.push(index)
      }
    }

    next += 1
  }

  proof all_are_marked(is_queued, width, height, starts[0])
  queue
}
