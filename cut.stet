// Decides which cells of an overlap keep their old value and which take the new patch's, for the
// least total cost.
//
// The path between the two is a minimum cut, which is found by Dinic's algorithm. Unlike a search
// down a strip, that works for an overlap of any shape, such as an L or the ring around a hole.

// What a pair of neighboring cells costs for each choice. It costs nothing if both take the patch.
pub data PairCosts { both_keep: Int, first_takes: Int, second_takes: Int }
  where both_keep >= 0 and first_takes >= 0 and second_takes >= 0

// `back` is the position of the opposite edge among those of the cell that this one leads to.
type Edge { to: Size, back: Size, capacity: Int }

type Node {
  // How much more it costs to take the patch than to keep the old value. Flow runs from the cells
  // where this is positive to those where it's negative.
  surplus: Int = 0,
  edges: [Edge; 4] = [Edge { to: 0, back: 0, capacity: 0 }; 4],
  edge_count: Size = 0,
}

// The cells are numbered from 0, and each has at most four neighbors.
pub type Network { nodes: List<Node> }

const unreached = -1

pub fn Network.new(cell_count: Size) -> Network {
  Network { nodes: List.filled(cell_count, Node {}) }
}

pub fn Network.add_cell_costs(edit self, cell: Size, if_kept: Int, if_taken: Int) {
  @nodes[cell].surplus += if_taken - if_kept
}

// A minimum cut can't express a `both_keep` that's more than the other two costs together, so
// that's as much as it counts for.
pub fn Network.add_pair_costs(edit self, first: Size, second: Size, costs: PairCosts) {
  require first != second

  // both_keep is shared out between the two cells, and taken off the edges to make up for that.
  first_share = min(costs.both_keep, costs.second_takes)
  second_share = min(costs.both_keep - first_share, costs.first_takes)
  @add_cell_costs(first, first_share, 0)
  @add_cell_costs(second, second_share, 0)

  (forward, backward) = (@nodes[first].edge_count, @nodes[second].edge_count)
  @nodes[first].add_edge(Edge {
    to: second,
    back: backward,
    capacity: costs.second_takes - first_share,
  })

  @nodes[second].add_edge(Edge {
    to: first,
    back: forward,
    capacity: costs.first_takes - second_share,
  })
}

fn Node.add_edge(edit self, edge: Edge) {
  @edges[@edge_count] = edge
  @edge_count += 1
}

// Returns whether each cell takes the patch. Where it makes no difference, it does.
pub fn Network.cheapest_cut(take self) -> List<Bool> {
  loop {
    levels = @levels()
    if not @drain(levels) { return levels.map(level => level == unreached) }
  }
}

// Returns each cell's distance from a surplus, along edges that aren't full.
fn Network.levels(self) -> List<Int> {
  var levels = List.filled(@nodes.size, unreached), queue = List<Size>(), next = 0
  for cell, node in @nodes {
    if node.surplus > 0 {
      levels[cell] = 0
      queue.push(cell)
    }
  }

  while next < queue.size {
    cell = queue[next]
    next += 1
    for edge in @nodes[cell].edges {
      if edge.capacity > 0 and levels[edge.to] == unreached {
        levels[edge.to] = levels[cell] + 1
        queue.push(edge.to)
      }
    }
  }

  levels
}

// Sends flow along paths that go up a level at each step, until none is left. Returns whether it
// sent any.
fn Network.drain(edit self, levels: [Int]) -> Bool {
  // A path leaves each cell by its current edge, and the edges before that are dead ends.
  var current = List.filled(@nodes.size, 0), path = List<Size>(), has_sent = false
  for start in 0..@nodes.size {
    var cell: Size = start
    while @nodes[start].surplus > 0 {
      if @nodes[cell].surplus < 0 {
        @send(path, current, cell)
        has_sent = true
        path.clear()
        cell = start
      } else if current[cell] == @nodes[cell].edge_count {
        cell = path.pop() else break
        current[cell] += 1
      } else {
        edge = @nodes[cell].edges[current[cell]]
        if edge.capacity > 0 and levels[edge.to] == levels[cell] + 1 {
          path.push(cell)
          cell = edge.to
        } else {
          current[cell] += 1
        }
      }
    }
  }

  has_sent
}

// Sends as much as will fit from the path's first cell to `end`, which follows its last.
fn Network.send(edit self, path: [Size], current: [Int], end: Size) {
  var amount = min(@nodes[path[0]].surplus, -@nodes[end].surplus)
  for cell in path {
    amount = min(amount, @nodes[cell].edges[current[cell]].capacity)
  }

  @nodes[path[0]].surplus -= amount
  @nodes[end].surplus += amount
  for cell in path {
    edge = @nodes[cell].edges[current[cell]]
    @nodes[cell].edges[current[cell]].capacity -= amount
    @nodes[edge.to].edges[edge.back].capacity += amount
  }
}
