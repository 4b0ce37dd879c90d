// The ways in which a block of the sample can be laid.

import ./grid { Position }

// A block is mirrored left to right or not, and then turned clockwise.
pub table Pose                | is_mirrored: Bool | quarter_turns: Int {
  upright                     | false             | 0
  quarter_turn                | false             | 1
  half_turn                   | false             | 2
  three_quarter_turn          | false             | 3
  mirrored                    | true              | 0
  mirrored_quarter_turn       | true              | 1
  mirrored_half_turn          | true              | 2
  mirrored_three_quarter_turn | true              | 3
}

// A block of the sample, given by its top left corner there, and a pose to lay it in.
pub data Candidate { corner: Position, pose: Pose }

// Returns the width and the height of the block that makes a patch of this size.
internal fn Pose.block_size(self, width: Size, height: Size) -> (Size, Size) {
  claim result == @turned_shape((width, height))

  if @quarter_turns % 2 == 1 { (height, width) } else { (width, height) }
}

// Returns where a block's cell lands in a patch of this size. Each is measured from its own top
// left corner.
internal fn Pose.landing(self, right: Int, down: Int, width: Size, height: Size) -> Position {
  claim (result.x, result.y) == @moved(right, down, (width, height))

  (last_x, last_y) = (width - 1, height - 1)
  match self {
    :upright => Position { x: right, y: down }
    :quarter_turn => Position { x: last_x - down, y: right }
    :half_turn => Position { x: last_x - right, y: last_y - down }
    :three_quarter_turn => Position { x: down, y: last_y - right }
    :mirrored => Position { x: last_x - right, y: down }
    :mirrored_quarter_turn => Position { x: last_x - down, y: last_y - right }
    :mirrored_half_turn => Position { x: right, y: last_y - down }
    :mirrored_three_quarter_turn => Position { x: down, y: right }
  }
}

// Returns the step in the sample that this pose turns into a given step in the output.
internal fn Pose.step_in_sample(self, right: Int, down: Int) -> Position {
  claim @moved(result.x, result.y, (1, 1)) == (right, down)

  // Every join in every cut comes here, and most cells are upright.
  if self is :upright { return Position { x: right, y: down } }

  (x, y) = match @quarter_turns {
    0 => (right, down)
    1 => (down, -right)
    2 => (-right, -down)
    else => (-down, right)
  }

  Position { x: if @is_mirrored { -x } else { x }, y }
}

// The shape of the block that makes a patch of this shape.
pub spec fn Pose.turned_shape(self, shape: (Int, Int)) -> (Int, Int) {
  if @quarter_turns is 1 | 3 { (shape.1, shape.0) } else { shape }
}

// Where a block's cell is in a patch of this shape, once it's been mirrored and then turned.
pub spec fn Pose.moved(self, right: Int, down: Int, shape: (Int, Int)) -> (Int, Int) {
  (width, height) = @turned_shape(shape)
  var x = if @is_mirrored { width - 1 - right } else { right }, y = down
  if @quarter_turns >= 1 { (x, y) = (height - 1 - y, x) }
  if @quarter_turns >= 2 { (x, y) = (width - 1 - y, x) }
  if @quarter_turns >= 3 { (x, y) = (height - 1 - y, x) }
  (x, y)
}

// Which of a block's cells ends up at this place in a patch.
pub spec fn Pose.unmoved(self, x: Int, y: Int, shape: (Int, Int)) -> (Int, Int) {
  claim @moved(result.0, result.1, shape) == (x, y)

  (right, down) = match @quarter_turns {
    0 => (x, y)
    1 => (y, shape.0 - 1 - x)
    2 => (shape.0 - 1 - x, shape.1 - 1 - y)
    else => (shape.1 - 1 - y, x)
  }

  (if @is_mirrored { @turned_shape(shape).0 - 1 - right } else { right }, down)
}
