// Works out which cells a new patch takes, so that the seams that it leaves show least.

import ./canvas { Canvas, Cell, Covered, Tile }
import ./cut { Network, PairCosts }
import ./grid { Position }
import ./pose { Candidate }
import ./seams { Direction }

// What can become of a cell that's under the patch or next to it.
type Fate<T: Owned + Copy> =
  | stays_empty
  | settled(Cell<T>)
  | contested(node: Size, kept: Cell<T>, taken: Cell<T>)

// Returns the cells to copy from a candidate's block. They're the empty cells of the tile's core,
// and those of earlier patches that are on the new patch's side of the cut.
pub fn cells_to_take<T: Owned + Copy>(
  output: Canvas<T>,
  tile: Tile,
  candidate: Candidate,
  difference: fn(T, T) -> u32,
) -> List<Covered> {
  proved require output.has_tile(tile)
  claim every spot in result { output.is_under(tile, candidate.pose, spot) }
  claim every at: Position {
    if tile.has_in_core(at) and not output.is_filled(at.x, at.y) {
      any spot in result { spot.at == at }
    }
  }

  // The cells just outside the patch can't change, but its joins with them count.
  stride = output.columns.patch_size + 2
  var fates = List<Fate<T>>.filled(stride * (output.rows.patch_size + 2), :stays_empty)
  for index, edit fate in fates {
    at = output.locate(
      tile.columns.start + index % stride - 1,
      tile.rows.start + index / stride - 1,
    ) else continue
    if output.cell(at) is some(cell) { fate = :settled(cell) }
  }

  var taken = List<Covered>(), contested = List<Covered>()
  Candidate { corner, pose } = candidate
  covered = output.covered(tile, pose)
  for done, spot in covered {
    invariant every open in contested { output.is_under(tile, pose, open) }
    invariant every earlier in covered[..done] {
      if tile.has_in_core(earlier.at) and not output.is_filled(earlier.at.x, earlier.at.y) {
        taken.has(earlier)
      }
    }

    source = Position { x: corner.x + spot.right, y: corner.y + spot.down }
    fresh = Cell<T> { value: output.swatch.grid.at(source.x, source.y), source, pose }
    landing = pose.landing(spot.right, spot.down, output.columns.patch_size, output.rows.patch_size)
    index = (landing.y + 1) * stride + landing.x + 1
    match output.cell(spot.at) {
      none if tile.has_in_core(spot.at) => {
        fates[index] = :settled(fresh)
        taken.push(spot)
      }
      some(cell) if cell.source is not none => {
        fates[index] = :contested(contested.size, cell, fresh)
        contested.push(spot)
      }
      else => {}
    }
  }

  var network = Network.new(contested.size)
  for index, fate in fates {
    if index % stride > 0 {
      add_join(edit network, output, fates[index - 1], fate, :right, difference)
    }

    if index >= stride {
      add_join(edit network, output, fates[index - stride], fate, :down, difference)
    }
  }

  for node, is_taken in network.cheapest_cut() {
    if is_taken { taken.push(contested[node]) }
  }

  taken
}

fn add_join<T: Owned + Copy>(
  edit network: Network,
  output: Canvas<T>,
  first: Fate<T>,
  second: Fate<T>,
  direction: Direction,
  difference: fn(T, T) -> u32,
) {
  swatch = output.swatch
  match (first, second) {
    (:contested(node, kept, taken), :settled(next)) => network.add_cell_costs(
      node,
      if_kept: seams.mismatch(swatch, kept, next, direction, difference),
      if_taken: seams.mismatch(swatch, taken, next, direction, difference),
    )
    (:settled(previous), :contested(node, kept, taken)) => network.add_cell_costs(
      node,
      if_kept: seams.mismatch(swatch, previous, kept, direction, difference),
      if_taken: seams.mismatch(swatch, previous, taken, direction, difference),
    )
    (:contested(node, kept, taken), :contested(next_node, next_kept, next_taken)) => {
      network.add_pair_costs(node, next_node, PairCosts {
        both_keep: seams.mismatch(swatch, kept, next_kept, direction, difference),
        first_takes: seams.mismatch(swatch, taken, next_kept, direction, difference),
        second_takes: seams.mismatch(swatch, kept, next_taken, direction, difference),
      })
    }
    (:stays_empty, _) | (_, :stays_empty) | (:settled(_), :settled(_)) => {}
  }
}
