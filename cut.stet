// Decides which cells of an overlap keep their old value and which take the new patch's, for the
// least total cost.
//
// The path between the two is a minimum cut, which is found by Dinic's algorithm. Unlike a search
// down a strip, that works for an overlap of any shape, such as an L or the ring around a hole.

part proofs/cut

// What a pair of neighboring cells costs for each choice. It costs nothing if both take the patch.
pub data PairCosts { both_keep: Int, first_takes: Int, second_takes: Int }
  where both_keep >= 0 and first_takes >= 0 and second_takes >= 0

// `back` is the position of the opposite edge among those of the cell that this one leads to.
type Edge { to: Size, back: Size, capacity: Int }

type Node {
  // How much more it costs to take the patch than to keep the old value. Flow runs from the cells
  // where this is positive to those where it's negative.
  surplus: Int = 0,
  edges: [Edge; 4] = [Edge { to: 0, back: 0, capacity: 0 }; 4],
  edge_count: Size = 0,
}

// The cells are numbered from 0, and each has at most four neighbors.
pub type Network { nodes: List<Node> }
  claim is_sound(@nodes)

const unreached = -1

pub fn Network.new(cell_count: Size) -> Network {
  claim every takes: List<Bool> { result.cost(takes) == 0 }

  Network { nodes: List.filled(cell_count, Node {}) }
}

pub fn Network.add_cell_costs(edit self, cell: Size, if_kept: Int, if_taken: Int) {
  claim every takes: List<Bool> {
    @cost(takes)
      == (old self).cost(takes) + if is_taken(takes, cell) { if_taken - if_kept } else { 0 }
  }

  @nodes[cell].surplus += if_taken - if_kept
}

// A minimum cut can't express a `both_keep` that's more than the other two costs together, so
// that's as much as it counts for.
pub fn Network.add_pair_costs(edit self, first: Size, second: Size, costs: PairCosts) {
  require first != second
  claim every takes: List<Bool> {
    @cost(takes)
      == (old self).cost(takes)
        + costs.of(is_taken(takes, first), is_taken(takes, second))
        - costs.of(false, false)
  }

  // both_keep is shared out between the two cells, and taken off the edges to make up for that.
  first_share = min(costs.both_keep, costs.second_takes)
  second_share = min(costs.both_keep - first_share, costs.first_takes)
  @add_cell_costs(first, first_share, 0)
  @add_cell_costs(second, second_share, 0)

  spec before = @nodes
  (forward, backward) = (@nodes[first].edge_count, @nodes[second].edge_count)
  @nodes[first].add_edge(Edge {
    to: second,
    back: backward,
    capacity: costs.second_takes - first_share,
  })

  @nodes[second].add_edge(Edge {
    to: first,
    back: forward,
    capacity: costs.first_takes - second_share,
  })

  prove every takes: List<Bool> {
    cost_of(@nodes, takes)
      == cost_of(before, takes)
        + edge_cost(@nodes[first].edges[forward], first, takes)
        + edge_cost(@nodes[second].edges[backward], second, takes)
  } by {
    two_change(before, @nodes, first, second, takes)
  }
}

fn Node.add_edge(edit self, edge: Edge) {
  @edges[@edge_count] = edge
  @edge_count += 1
}

// Returns whether each cell takes the patch. Where it makes no difference, it does, which also
// covers an old join that counted for nothing because it was free to replace.
pub fn Network.cheapest_cut(take self) -> List<Bool> {
  claim every other: List<Bool> { (old self).cost(result) <= (old self).cost(other) }

  loop {
    // Draining changes no cut's cost, so the cheapest at the end was the cheapest all along.
    invariant every takes: List<Bool> { @cost(takes) == (old self).cost(takes) }

    levels = @levels()
    if not @reaches_shortfall(levels) {
      takes = levels.map(level => level == unreached)
      prove every other: List<Bool> { @cost(takes) <= @cost(other) } by {
        is_least(@nodes, levels, takes, other)
      }

      return takes
    }

    @drain(levels)
  }
}

fn Network.reaches_shortfall(self, levels: [Int]) -> Bool {
  any cell, node in @nodes { node.surplus < 0 and levels[cell] != unreached }
}

// Returns each cell's distance from a surplus, along edges that aren't full.
fn Network.levels(self) -> List<Int> {
  claim result.size == @nodes.size
  claim every cell, node in @nodes {
    if node.surplus > 0 { result[cell] != unreached }
  }

  claim every cell, node in @nodes {
    if result[cell] != unreached { leads_to_reached(node, result) }
  }

  var levels = List.filled(@nodes.size, unreached), queue = List<Size>(), next = 0
  for cell, node in @nodes {
    if node.surplus > 0 {
      levels[cell] = 0
      queue.push(cell)
    }
  }

  while next < queue.size {
    invariant is_queue_of(queue, levels)
    invariant every i in queue[..next] { leads_to_reached(@nodes[i], levels) }

    cell = queue[next]
    next += 1
    spec before = levels
    for slot, edge in @nodes[cell].edges {
      invariant every i in 0..levels.size {
        if before[i] != unreached { levels[i] != unreached }
      }

      invariant every i in 0..slot { ends_reached(@nodes[cell].edges[i], levels) }

      if edge.capacity > 0 and levels[edge.to] == unreached {
        levels[edge.to] = levels[cell] + 1
        queue.push(edge.to)
      }
    }
  }

  levels
}

// Sends flow along paths that go up a level at each step, until none is left.
fn Network.drain(edit self, levels: [Int]) {
  claim every takes: List<Bool> { @cost(takes) == (old self).cost(takes) }

  // A path leaves each cell by its current edge, and the edges before that are dead ends.
  var current = List.filled(@nodes.size, 0), path = List<Size>()
  for start in 0..@nodes.size {
    invariant every takes: List<Bool> { @cost(takes) == (old self).cost(takes) }

    path.clear()
    var cell: Size = start
    while @nodes[start].surplus > 0 {
      invariant if path.is_empty() { cell == start } else { path[0] == start }
      invariant every i, step in path {
        step < levels.size and cell < levels.size and levels[step] == levels[cell] - path.size + i
      }

      if @nodes[cell].surplus < 0 {
        @send(path, current, cell)
        path.clear()
        cell = start
      } else if current[cell] == @nodes[cell].edge_count {
        cell = path.pop() else break
        current[cell] += 1
      } else {
        edge = @nodes[cell].edges[current[cell]]
        if edge.capacity > 0 and levels[edge.to] == levels[cell] + 1 {
          path.push(cell)
          cell = edge.to
        } else {
          current[cell] += 1
        }
      }
    }
  }
}

// Sends as much as will fit from the path's first cell to `end`, which follows its last.
fn Network.send(edit self, path: [Size], current: [Int], end: Size) {
  proved require path.all_distinct(cell => cell)
  proved require every cell in path { can_carry(@nodes, cell, current, 1) }
  proved require not path.is_empty()
    and path[0] < @nodes.size
    and end < @nodes.size
    and @nodes[path[0]].surplus > 0
    and @nodes[end].surplus < 0
  claim every takes: List<Bool> { @cost(takes) == (old self).cost(takes) }

  var amount = min(@nodes[path[0]].surplus, -@nodes[end].surplus)
  for cell in path {
    amount = min(amount, @nodes[cell].edges[current[cell]].capacity)
  }

  for done, cell in path {
    invariant every i in done..path.size { can_carry(@nodes, path[i], current, amount) }

    @push(cell, current[cell], amount)
  }
}

// Moves some of a cell's surplus along one of its edges. That changes the cost of no cut.
fn Network.push(edit self, cell: Size, slot: Int, amount: Int) {
  proved require cell < @nodes.size
    and 0 <= slot < 4
    and 0 < amount <= @nodes[cell].edges[slot].capacity
  claim every takes: List<Bool> { @cost(takes) == (old self).cost(takes) }
  claim @nodes.size == old @nodes.size
  claim every other in 0..@nodes.size, i in 0..4 {
    if other != cell {
      @nodes[other].edges[i].capacity >= (old @nodes)[other].edges[i].capacity
    }
  }

  spec before = @nodes
  edge = @nodes[cell].edges[slot]
  @nodes[cell].surplus -= amount
  @nodes[cell].edges[slot].capacity -= amount
  @nodes[edge.to].surplus += amount
  @nodes[edge.to].edges[edge.back].capacity += amount
  prove every takes: List<Bool> { cost_of(@nodes, takes) == cost_of(before, takes) } by {
    two_change(before, @nodes, cell, edge.to, takes)
  }
}

// How much more a cut costs than keeping every cell does. `takes` says which cells take the patch.
pub spec fn Network.cost(self, takes: [Bool]) -> Int { cost_of(@nodes, takes) }

pub spec fn is_taken(takes: [Bool], cell: Int) -> Bool { takes.get(cell) == true }

pub spec fn PairCosts.of(self, is_first_taken: Bool, is_second_taken: Bool) -> Int {
  match (is_first_taken, is_second_taken) {
    (false, false) => min(@both_keep, @first_takes + @second_takes)
    (true, false) => @first_takes
    (false, true) => @second_takes
    (true, true) => 0
  }
}
