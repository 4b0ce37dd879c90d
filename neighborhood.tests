import random
import ./extent { Side }
import ./pose { Pose }
import ./tests/model

const sample_side = 9

fn any_block(width: Size, height: Size, edit rng: random.Rng) -> Candidate {
  pose = Pose.all[rng.below(8)]
  (across, down) = pose.block_size(width, height)
  corner = Position { x: rng.below(sample_side - across + 1), y: rng.below(sample_side - down + 1) }
  Candidate { corner, pose }
}

fn cells_of(block: Candidate, width: Size, height: Size) -> List<Position> {
  model.posed_block(block.corner, block.pose, width, height).cells
}

test "after any steps and jumps, a count is what a look at each patch's cells gives" (seed: Int) {
  var rng = random.new(seed), at = Position { x: 0, y: 0 }
  across = Side { length: rng.between(1, 30), wraps: rng.chance(0.5) }
  down = Side { length: rng.between(1, 30), wraps: rng.chance(0.5) }
  extent = Extent { across, down }
  spacing = if rng.chance(0.1) { 1 << 56 } else { rng.between(1, 20) }
  (width, height) = (Size(rng.between(1, 5)), Size(rng.between(1, 5)))
  var around = Neighborhood.new(spacing, extent, Tally.new(sample_side, sample_side, width, height))
  var laid = List<(Position, List<Position>)>()
  for _ in 0..40 {
    reach = [1, 3, 30][rng.below(3)]
    at = Position {
      x: (at.x + rng.between(-reach, reach)).floor_mod(across.length),
      y: (at.y + rng.between(-reach, reach)).floor_mod(down.length),
    }

    around.move_to(at)
    block = any_block(width, height, edit rng)
    cells = cells_of(block, width, height)
    expect around.count(block) == laid.count(((place, others)) => {
      extent.are_within(spacing, place, at)
        and 2 * cells.count(cell => others.has(cell)) > cells.size
    })

    around.add(at, block)
    laid.push((at, cells))
  }
}
