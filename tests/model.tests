// A slow, plain account of how much a join shows, which uses none of the package's own working.
import quilt { Grid, Pose, Position }

// A fixed cell has no source and no pose.
pub data Laid { value: Int, source: Position?, pose: Pose? }

// The places in the sample of a block's cells, arranged as they'd be laid in a patch of this size.
pub fn posed_block(corner: Position, pose: Pose, width: Size, height: Size) -> Grid<Position> {
  (across, down) = if pose.quarter_turns % 2 == 0 { (width, height) } else { (height, width) }
  var block = Grid<Position>.filled_by(across, down, (x, y) => {
    Position { x: corner.x + if pose.is_mirrored { across - 1 - x } else { x }, y: corner.y + y }
  })

  // A clockwise turn makes the bottom row into the left column.
  for _ in 0..pose.quarter_turns {
    block = Grid<Position>.filled_by(
      block.height,
      block.width,
      (x, y) => block.at(y, block.height - 1 - x),
    )
  }

  block
}

// An excluded cell has this value, which no other cell has.
pub const poison = -1

// Squares make an old join cost more than a way around it, and `unlike` makes many ties.
pub type Measure = absolute | squared | unlike

pub fn Measure.between(self, a: Int, b: Int) -> Int {
  match self {
    :absolute => (a - b).abs()
    :squared => (a - b) * (a - b)
    :unlike => Int(a != b)
  }
}

fn neighbor(sample: Grid<Int>, cell: Laid, right: Int, down: Int) -> Int? {
  source = try cell.source
  around = posed_block(Position { x: source.x - 1, y: source.y - 1 }, try cell.pose, 3, 3)
  Position { x, y } = around.at(1 + right, 1 + down)
  if sample.has(x, y) and sample.at(x, y) != poison { sample.at(x, y) } else { none }
}

pub fn join_cost(
  sample: Grid<Int>,
  measure: Measure,
  pair: Pair,
  first: Laid,
  second: Laid,
) -> Int {
  if first.source is none and second.source is none { return 0 }
  var gaps = List<Int>()
  if neighbor(sample, first, pair.right, pair.down) is some(value) {
    gaps.push(measure.between(value, second.value))
  }

  if neighbor(sample, second, -pair.right, -pair.down) is some(value) {
    gaps.push(measure.between(value, first.value))
  }

  if gaps.is_empty() { gaps.push(measure.between(first.value, second.value)) }
  2 * gaps.sum() / gaps.size
}

// The second cell is `right` columns and `down` rows from the first.
pub data Pair { first: Position, second: Position, right: Int, down: Int }

pub fn neighboring_pairs(width: Int, height: Int, wraps_x: Bool, wraps_y: Bool) -> List<Pair> {
  var pairs = List<Pair>()
  for y in 0..height {
    for x in 0..width {
      first = Position { x, y }
      if x + 1 < width or (wraps_x and width > 1) {
        pairs.push(Pair { first, second: Position { x: (x + 1) % width, y }, right: 1, down: 0 })
      }

      if y + 1 < height or (wraps_y and height > 1) {
        pairs.push(Pair { first, second: Position { x, y: (y + 1) % height }, right: 0, down: 1 })
      }
    }
  }

  pairs
}
