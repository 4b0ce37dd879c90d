import random
import ./tests/helpers { distance }

// The cells that are picked from a sample by 200 searches for a single 0.
fn picks(sample: [u8], tolerance_percent: u32) -> List<u8> {
  var rng = random.new(1), picked = Set<u8>()
  candidates = List.filled_by(sample.size, index => Trial { corner: index, pose_index: 0 })
  runs_by_pose: List<List<Run<u8>>> = [[Run<u8> { offset: 0, values: [0] }]]
  for _ in 0..200 {
    choice = choose(
      sample,
      candidates,
      runs_by_pose,
      tolerance_percent,
      edit rng,
      (a, b) => distance(a, b),
    )
    picked.add(sample[choice.candidate])
  }

  picked.keys().sorted()
}

test "every candidate within the tolerance can be picked, and no other" {
  expect picks([111, 110, 200, 100, 105, 112], 10) == [100, 105, 110]
  expect picks([111, 110, 200, 100, 105, 112], 0) == [100]
  expect picks([1, 0, 2], 1000) == [0]
}

test "a huge tolerance of a huge score doesn't overflow" {
  expect highest_allowed(1 << 60, 0xffff_ffff) == Int.max_value()
}

test "stopping early changes no score" (sample: [u8; 12], laid: [u8; 3], tolerance: u8, seed: Int) {
  var rng = random.new(seed)
  corners: List<Size> = [7, 0, 3, 1, 6, 2, 5, 4]
  runs: List<Run<u8>> = [
    Run<u8> { offset: 0, values: [laid[0]] },
    Run<u8> { offset: 3, values: [laid[1], laid[2]] },
  ]
  scores = corners.map(corner => {
    [(0, 0), (1, 3), (2, 4)].sum(
      ((cell, offset)) => (Int(laid[cell]) - Int(sample[corner + offset])).abs()
    )
  })

  candidates = corners.map(corner => Trial { corner, pose_index: 0 })
  choice = choose(sample, candidates, [runs], tolerance, edit rng, (a, b) => distance(a, b))
  expect choice.score == scores[choice.candidate] and scores.min() == choice.best_score
  expect choice.score * 100 <= choice.best_score * (100 + Int(tolerance))
}
