// Why the cut is the cheapest. Sending flow changes the cost of no cut. And once no surplus can
// reach a shortfall, keeping just the cells that one does reach costs least at every cell.

part of cut

// An edge counts if it leads from a cell that's kept to one that's taken.
spec fn edge_cost(edge: Edge, from: Int, takes: [Bool]) -> Int {
  if not is_taken(takes, from) and is_taken(takes, edge.to) { edge.capacity } else { 0 }
}

spec fn node_cost(node: Node, cell: Int, takes: [Bool]) -> Int {
  (if is_taken(takes, cell) { node.surplus } else { 0 })
    + edge_cost(node.edges[0], cell, takes)
    + edge_cost(node.edges[1], cell, takes)
    + edge_cost(node.edges[2], cell, takes)
    + edge_cost(node.edges[3], cell, takes)
}

spec fn cost_of(nodes: [Node], takes: [Bool]) -> Int {
  if nodes.is_empty() { return 0 }
  last = nodes.size - 1
  cost_of(nodes[..last], takes) + node_cost(nodes[last], last, takes)
}

// Each edge that's in use has an opposite, and the others can carry nothing.
spec fn is_sound(nodes: [Node]) -> Bool {
  every cell, node in nodes {
    node.edge_count <= 4 and every slot, edge in node.edges {
      if slot >= node.edge_count {
        edge.capacity == 0
      } else {
        edge.capacity >= 0
          and edge.to != cell
          and edge.to < nodes.size
          and edge.back < min(4, nodes[edge.to].edge_count)
          and nodes[edge.to].edges[edge.back].to == cell
      }
    }
  }
}

spec fn ends_reached(edge: Edge, levels: [Int]) -> Bool {
  if edge.capacity > 0 { edge.to < levels.size and levels[edge.to] != unreached }
}

spec fn leads_to_reached(node: Node, levels: [Int]) -> Bool {
  every slot in 0..4 { ends_reached(node.edges[slot], levels) }
}

// The queue has just the cells that have been reached.
spec fn is_queue_of(queue: [Size], levels: [Int]) -> Bool {
  every cell in queue { cell < levels.size and levels[cell] >= 0 } and every cell, level in levels {
    if level != unreached {
      any queued in queue { queued == cell }
    }
  }
}

spec fn can_carry(nodes: [Node], cell: Int, current: [Int], amount: Int) -> Bool {
  0 <= cell < min(nodes.size, current.size)
    and 0 <= current[cell] < 4
    and amount <= nodes[cell].edges[current[cell]].capacity
}

proof fn one_changes(before: [Node], after: [Node], cell: Int, takes: [Bool]) {
  require before.size == after.size, cell >= 0
  require every other in 0..after.size { other == cell or after[other] == before[other] }
  claim cost_of(after, takes)
    == cost_of(before, takes)
      + if cell < after.size {
        node_cost(after[cell], cell, takes) - node_cost(before[cell], cell, takes)
      } else {
        0
      }

  if not after.is_empty() {
    one_changes(before[..before.size - 1], after[..after.size - 1], cell, takes)
  }
}

proof fn two_change(before: [Node], after: [Node], a: Int, b: Int, takes: [Bool]) {
  require before.size == after.size, 0 <= a < after.size, 0 <= b < after.size, a != b
  require every other in 0..after.size { other == a or other == b or after[other] == before[other] }
  claim cost_of(after, takes) - node_cost(after[a], a, takes) - node_cost(after[b], b, takes)
    == cost_of(before, takes) - node_cost(before[a], a, takes) - node_cost(before[b], b, takes)

  between = before.with_item_at(a, after[a])
  one_changes(before, between, a, takes)
  one_changes(between, after, b, takes)
}

proof fn is_least(nodes: [Node], levels: [Int], takes: [Bool], other: [Bool]) {
  require is_sound(nodes), levels.size == nodes.size, takes.size == nodes.size
  require every cell, node in nodes {
    takes[cell] == (levels[cell] == unreached)
      and if takes[cell] {
        node.surplus <= 0
      } else {
        node.surplus >= 0 and leads_to_reached(node, levels)
      }
  }

  claim cost_of(nodes, takes) <= cost_of(nodes, other)
}
