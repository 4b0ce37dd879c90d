import random
import ./grid { Grid }
import ./layout { Axis }
import ./order
import ./pose { Pose }
import ./swatch { Swatch }
import ./tests/helpers { distance, numbers }
import ./tests/model { Laid, Pair }

fn snapshot(output: Canvas<Int>) -> Grid<Laid?> {
  Grid<Laid?>.filled_by(output.fixed.width, output.fixed.height, (x, y) => {
    output.cell(Position { x, y }).map(cell => {
      Laid { value: cell.value, source: cell.source, pose: cell.source.map(_ => cell.pose) }
    })
  })
}

fn pasted(
  before: Grid<Laid?>,
  sample: Grid<Int>,
  spots: [Covered],
  candidate: Candidate,
) -> Grid<Laid?> {
  Candidate { corner, pose } = candidate
  var after = copy before
  for spot in spots {
    source = Position { x: corner.x + spot.right, y: corner.y + spot.down }
    after.set(spot.at.x, spot.at.y, Laid { value: sample.at(source.x, source.y), source, pose })
  }

  after
}

fn pair_cost(
  sample: Grid<Int>,
  pair: Pair,
  first_from: Grid<Laid?>,
  second_from: Grid<Laid?>,
) -> Int {
  first = first_from.at(pair.first.x, pair.first.y) else return 0
  second = second_from.at(pair.second.x, pair.second.y) else return 0
  model.join_cost(sample, :absolute, pair, first, second)
}

test "no other cut of an overlap leaves less mismatch, in any pose" (seed: Int) {
  var rng = random.new(seed)
  sample = Grid<Int>.filled_by(6, 6, (_, _) => rng.below(30))
  excluded = sample.map(_ => false)
  fixed = Grid<Int?>.filled_by(rng.between(1, 5), rng.between(2, 4), (_, _) => {
    if rng.chance(0.15) { rng.below(30) } else { none }
  })

  (wraps_x, wraps_y) = (rng.chance(0.5), rng.chance(0.5))
  pairs = model.neighboring_pairs(fixed.width, fixed.height, wraps_x, wraps_y)
  columns = Axis.new(fixed.width, wraps_x, 3, 1)
  rows = Axis.new(fixed.height, wraps_y, 3, 1)
  var output = Canvas<Int>.new(Swatch { grid: sample, excluded }, fixed, columns, rows)
  for number, tile in order.tiles_to_fill(output) {
    corner = Position { x: rng.below(4), y: rng.below(4) }
    candidate = Candidate { corner, pose: Pose.all[rng.below(8)] }
    before = snapshot(output)
    covered = output.covered(tile, candidate.pose)
    empty =
      covered.filter(spot => tile.has_in_core(spot.at) and before.at(spot.at.x, spot.at.y) is none)
    contested = covered.filter(spot => before.at(spot.at.x, spot.at.y)?.source is not none)
    least = pasted(before, sample, empty, candidate)
    most = pasted(least, sample, contested, candidate)

    // An old join counts for no more than the two that could replace it.
    caps = pairs.map(pair => {
      if not contested.any(spot => spot.at == pair.first) { return Int.max_value() }
      if not contested.any(spot => spot.at == pair.second) { return Int.max_value() }
      pair_cost(sample, pair, least, most) + pair_cost(sample, pair, most, least)
    })

    totals = List.filled_by(1 << contested.size, bits => {
      chosen = numbers(0, contested.size)
        .filter(bit => ((bits >> bit) & 1) == 1)
        .map(bit => contested[bit])
      total_cost(sample, pairs, caps, pasted(least, sample, chosen, candidate))
    })

    taken = cells_to_take(output, tile, candidate, distance)
    expect empty.all(spot => taken.has(spot))
    expect taken.all(spot => empty.has(spot) or contested.has(spot))
    output.paste(taken, candidate, number)
    expect totals.min() == total_cost(sample, pairs, caps, snapshot(output))
  }
}

fn total_cost(sample: Grid<Int>, pairs: [Pair], caps: [Int], cells: Grid<Laid?>) -> Int {
  numbers(0, pairs.size)
    .sum(index => min(pair_cost(sample, pairs[index], cells, cells), caps[index]))
}
