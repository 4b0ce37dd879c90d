import ./grid { Grid }

// Lays the block 123/456.
fn laid(pose: Pose) -> Text {
  (width, height) = pose.block_size(3, 2)
  var patch = Grid<Text>.filled(width, height, "?")
  for index in 0..6 {
    at = pose.landing(index % 3, index / 3, width, height)
    patch.set(at.x, at.y, "{index + 1}")
  }

  List.filled_by(height, y => patch.row(y).join("")).join("/")
}

test laid {
  :upright                     => "123/456"
  :quarter_turn                => "41/52/63"
  :half_turn                   => "654/321"
  :three_quarter_turn          => "36/25/14"
  :mirrored                    => "321/654"
  :mirrored_quarter_turn       => "63/52/41"
  :mirrored_half_turn          => "456/123"
  :mirrored_three_quarter_turn => "14/25/36"
}

test "a step in the sample lands a step away in the output" {
  pose = each(Pose.all)
  (right, down) = each((1, 0), (-1, 0), (0, 1), (0, -1))
  step = pose.step_in_sample(right, down)
  from = pose.landing(1, 2, 5, 7)
  expect pose.landing(1 + step.x, 2 + step.y, 5, 7)
    == Position { x: from.x + right, y: from.y + down }
}
