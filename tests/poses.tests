import quilt { Grid, Options, Pose, Position, Quilt }
import random
import ./helpers { counting, distance, extend_six }
import ./jobs { Job, random_job }

test "a quarter turn takes a block with its width and height swapped" {
  made = extend_six(2, 3, Options { patch_size: 3, poses: [:quarter_turn] })
  expect made.grid.cells == [4, 1, 5, 2, 6, 3] and made.worst_seams.is_empty()
  expect made.sources.at(0, 0) == Position { x: 0, y: 1 }
  expect made.poses == Grid<Pose?>.filled(2, 3, :quarter_turn)
  for patch in made.patches {
    expect patch.source == Position { x: 0, y: 0 } and patch.pose == :quarter_turn
    expect (patch.width, patch.height) == (2, 3)
  }
}

test "a block is mirrored before it's turned" {
  made = extend_six(2, 3, Options { patch_size: 3, poses: [:mirrored_quarter_turn] })
  expect made.grid.cells == [6, 3, 5, 2, 4, 1]
}

// Fills a row of four that starts with 4 and another fixed cell, from 1 2 3 4 in a mirror.
fn fill_mirrored(second: Int, seed: Int) -> Quilt<Int> {
  var rng = random.new(seed), target = Grid<Int?>.filled(4, 1, none)
  target.set(0, 0, 4)
  target.set(1, 0, second)
  options = Options { patch_size: 3, overlap: 1, poses: [:mirrored] }
  quilt.fill(counting(4), target, options, edit rng, distance)
}

test "what a cell had beside it follows its pose" (seed: Int) {
  smooth = fill_mirrored(3, seed)
  expect smooth.grid.cells == [4, 3, 2, 1] and smooth.worst_seams.is_empty()
  expect smooth.poses.cells == [none, none, :mirrored, :mirrored]

  rough = fill_mirrored(5, seed)
  expect rough.grid.cells == [4, 5, 3, 2]
  expect rough.worst_seams.map(seam => seam.mismatch) == [2]
}

test "the order of the poses, and any duplicates, make no difference" (seed: Int) {
  job = random_job(seed)
  poses = job.options.poses.reversed() + job.options.poses
  expect Job { ..job, options: Options { ..job.options, poses } }.run() == job.run()
}

test "poses that look alike each count once, and are laid as often as each other" {
  var rng = random.new(1)
  max_candidates = each(1, 8, 100)
  options = Options { patch_size: 1, max_candidates, poses: Pose.all }
  made = quilt.extend(Grid<Int>.filled(1, 1, 0), 40, 20, options, edit rng, distance)
  expect made.patches.all(patch => patch.examined == min(max_candidates, 8))
  for pose in Pose.all {
    expect 60 <= made.patches.count(patch => patch.pose == pose) <= 140
  }
}
