import random

test "a strip is cut at its weakest link" {
  var network = Network.new(4)
  network.add_cell_costs(0, if_kept: 0, if_taken: 100)
  network.add_cell_costs(3, if_kept: 100, if_taken: 0)
  for cell, cost in [9, 2, 5] {
    network.add_pair_costs(cell, cell + 1, PairCosts {
      both_keep: 0,
      first_takes: cost,
      second_takes: cost,
    })
  }

  expect network.cheapest_cut() == [false, false, true, true]
}

test "an old seam is covered over when two new ones cost less" {
  var network = Network.new(2)
  for cell in 0..2 { network.add_cell_costs(cell, if_kept: 0, if_taken: 3) }
  network.add_pair_costs(0, 1, PairCosts { both_keep: 7, first_takes: 9, second_takes: 9 })
  expect network.cheapest_cut() == [true, true]
}

data Pair { first: Size, second: Size, costs: PairCosts }

fn total_cost(takes: [Bool], cells: [(Int, Int)], pairs: [Pair]) -> Int {
  var total = 0
  for cell, (if_kept, if_taken) in cells {
    total += if takes[cell] { if_taken } else { if_kept }
  }

  total + pairs.sum(pair => match (takes[pair.first], takes[pair.second]) {
    (false, false) => min(pair.costs.both_keep, pair.costs.first_takes + pair.costs.second_takes)
    (true, false) => pair.costs.first_takes
    (false, true) => pair.costs.second_takes
    (true, true) => 0
  })
}

test "no other choice costs less" (seed: Int) {
  var rng = random.new(seed), network = Network.new(12), pairs = List<Pair>()
  cells =
    List.filled_by(12, _ => if rng.chance(0.5) { (0, 0) } else { (rng.below(40), rng.below(40)) })
  for cell in 0..12 {
    network.add_cell_costs(cell, cells[cell].0, cells[cell].1)
    for neighbor in [cell + 1, cell + 4] {
      if neighbor >= 12 { continue }
      both_keep = if rng.chance(0.8) { 0 } else { rng.below(20) }
      costs = PairCosts { both_keep, first_takes: rng.below(12), second_takes: rng.below(12) }
      network.add_pair_costs(cell, neighbor, costs)
      pairs.push(Pair { first: cell, second: neighbor, costs })
    }
  }

  totals = List.filled_by(1 << 12, bits => {
    total_cost(List.filled_by(12, cell => ((bits >> cell) & 1) == 1), cells, pairs)
  })

  expect totals.min() == total_cost(network.cheapest_cut(), cells, pairs)
}

test "an old join that's dearer than its two replacements together may be kept at a loss" {
  // Taking either cell would cost 6, but the join only counts for 2. NOTES.md asks about this.
  var network = Network.new(2)
  for cell in 0..2 { network.add_cell_costs(cell, if_kept: 0, if_taken: 5) }
  network.add_pair_costs(0, 1, PairCosts { both_keep: 100, first_takes: 1, second_takes: 1 })
  expect network.cheapest_cut() == [false, false]
}

// Counts each old join in full.
fn true_cost(takes: [Bool], cells: [(Int, Int)], pairs: [Pair]) -> Int {
  kept = pairs.filter(pair => not takes[pair.first] and not takes[pair.second])
  total_cost(takes, cells, pairs) + kept.sum(pair => {
    max(0, pair.costs.both_keep - pair.costs.first_takes - pair.costs.second_takes)
  })
}

fn seldom_costly(edit rng: random.Rng) -> Int {
  if rng.chance(0.7) { 0 } else { rng.below(50) }
}

test "a cut is never worse than keeping every cell, and is flawless if any is" (seed: Int) {
  var rng = random.new(seed), network = Network.new(6), pairs = List<Pair>()
  cells = List.filled_by(6, _ => {
    if rng.chance(0.5) { (0, 0) } else { (seldom_costly(edit rng), seldom_costly(edit rng)) }
  })

  for cell in 0..6 {
    network.add_cell_costs(cell, cells[cell].0, cells[cell].1)
    for neighbor in [cell + 1, cell + 3] {
      if neighbor >= 6 { continue }
      costs = PairCosts {
        both_keep: seldom_costly(edit rng),
        first_takes: seldom_costly(edit rng),
        second_takes: seldom_costly(edit rng),
      }

      network.add_pair_costs(cell, neighbor, costs)
      pairs.push(Pair { first: cell, second: neighbor, costs })
    }
  }

  totals = List.filled_by(1 << 6, bits => {
    true_cost(List.filled_by(6, cell => ((bits >> cell) & 1) == 1), cells, pairs)
  })

  cost = true_cost(network.cheapest_cut(), cells, pairs)
  expect cost <= totals[0] and (cost == 0) == totals.has(0)
}
