// A slow, plain account of how much a join shows, which uses none of the package's own working.
import quilt { Grid, Position }

// A fixed cell has no source.
pub data Laid { value: Int, source: Position? }

// An excluded cell has this value, which no other cell has.
pub const poison = -1

fn neighbor(sample: Grid<Int>, cell: Laid, right: Int, down: Int) -> Int? {
  (x, y) = ((try cell.source).x + right, (try cell.source).y + down)
  if sample.has(x, y) and sample.at(x, y) != poison { sample.at(x, y) } else { none }
}

// The second cell is `right` columns and `down` rows from the first.
pub fn join_cost(sample: Grid<Int>, first: Laid, second: Laid, right: Int, down: Int) -> Int {
  if first.source is none and second.source is none { return 0 }
  var gaps = List<Int>()
  if neighbor(sample, first, right, down) is some(value) { gaps.push(value - second.value) }
  if neighbor(sample, second, -right, -down) is some(value) { gaps.push(value - first.value) }
  if gaps.is_empty() { gaps.push(first.value - second.value) }
  2 * gaps.sum(gap => gap.abs()) / gaps.size
}

pub data Pair { first: Position, second: Position, right: Int, down: Int }

pub fn neighboring_pairs(width: Int, height: Int, wraps_x: Bool, wraps_y: Bool) -> List<Pair> {
  var pairs = List<Pair>()
  for y in 0..height {
    for x in 0..width {
      first = Position { x, y }
      if x + 1 < width or (wraps_x and width > 1) {
        pairs.push(Pair { first, second: Position { x: (x + 1) % width, y }, right: 1, down: 0 })
      }

      if y + 1 < height or (wraps_y and height > 1) {
        pairs.push(Pair { first, second: Position { x, y: (y + 1) % height }, right: 0, down: 1 })
      }
    }
  }

  pairs
}
