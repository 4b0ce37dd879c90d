// Finds the least cut of an overlap by trying every choice, with no flows or networks.
import quilt { Grid, Position }
import ./model { Laid, Measure, Pair }

// The output as it would be if every contested cell kept its value, and if each took the patch's.
pub data Overlap {
  kept: Grid<Laid?>,
  taken: Grid<Laid?>,

  // A row at a time, in a patch that's `width` cells wide.
  contested: List<Position>,
  width: Int,
}

// A join that has a contested cell. Each end is a bit of a cut, or 0 if that cell can't change.
// `costs[a][b]` is its mismatch, where a and b are 1 if the first and the second take the patch.
data Term { first: Int, second: Int, costs: [[Int; 2]; 2] }

// A bit of `takes` is set for each contested cell that takes the patch.
data Cut { takes: Int, cost: Int, keeps: Int }

fn Term.cost(self, takes: Int) -> Int {
  @costs[Int((takes & @first) != 0)][Int((takes & @second) != 0)]
}

fn Overlap.bit(self, at: Position) -> Int { @contested.find(at).map(index => 1 << index) else 0 }

fn Overlap.term(self, sample: Grid<Int>, measure: Measure, pair: Pair) -> Term? {
  (first, second) = (@bit(pair.first), @bit(pair.second))
  if first == 0 and second == 0 { return none }
  (a, b) = (pair.first, pair.second)
  firsts = [try @kept.at(a.x, a.y), try @taken.at(a.x, a.y)]
  seconds = [try @kept.at(b.x, b.y), try @taken.at(b.x, b.y)]
  var costs = [[0; 2]; 2]
  for i, one in firsts {
    for j, other in seconds {
      costs[i][j] = model.join_cost(sample, measure, pair, one, other)
    }
  }

  // An old join counts for no more than the two that could replace it.
  if first != 0 and second != 0 { costs[0][0] = min(costs[0][0], costs[0][1] + costs[1][0]) }
  Term { first, second, costs }
}

// Returns the cells that take the patch. Of the cuts that cost least, it's the one that keeps
// fewest.
pub fn Overlap.least_cut(
  self,
  sample: Grid<Int>,
  measure: Measure,
  pairs: [Pair],
) -> List<Position> {
  terms = pairs.filter_map(pair => @term(sample, measure, pair))
  var cuts: List<Cut> = [Cut { takes: 0, cost: 0, keeps: 0 }]
  for index in 0..@contested.size {
    bit = 1 << index
    ready = terms.filter(term => max(term.first, term.second) == bit)

    // No later cell touches one that's more than a row back. So of the cuts that agree on the last
    // row, only the best can matter.
    var best = Map<Int, Cut>()
    for cut in cuts {
      for (takes, keeps) in [(cut.takes, cut.keeps + 1), (cut.takes | bit, cut.keeps)] {
        next = Cut { takes, cost: cut.cost + ready.sum(term => term.cost(takes)), keeps }
        edit rival = best.get_or_insert(takes >> max(0, index + 1 - @width), next)
        if (next.cost, next.keeps) < (rival.cost, rival.keeps) { rival = next }
      }
    }

    cuts = best.values()
  }

  least = cuts.min_by(cut => (cut.cost, cut.keeps)) else panic("there's always a cut")
  @contested.filter(at => (least.takes & @bit(at)) != 0)
}
