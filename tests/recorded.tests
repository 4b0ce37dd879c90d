// Recorded results. People keep a seed in place of a picture, so no later version may change these.
import quilt { Grid, Options, Pose, Quilt, Wrap }
import random
import ./helpers { distance }
import ./jobs { Job, random_job, random_repair }

fn numbers_in(made: Quilt<Int>) -> List<Int> {
  made.sources.cells.flat_map(source => [source?.x else -1, source?.y else -1])
    + made.patches.flat_map(patch => [patch.score, patch.best_score, Int(patch.examined)])
    + made.worst_seams.map(seam => seam.mismatch)
}

fn fingerprint(numbers: [Int]) -> Int {
  var hash = 0
  for number in numbers { hash = (hash * 1009 + number).floor_mod(1_000_000_007) }
  hash
}

test "small upright fills give their recorded results" {
  fingerprints = List.filled_by(200, seed => {
    job = random_job(seed)
    plain = Job {
      ..job,
      options: Options { ..job.options, poses: [:upright], spacing: 0, follow_ons: false },
    }

    fingerprint(numbers_in(plain.run()))
  })

  expect fingerprint(fingerprints) == 624969397
}

test "with the defaults, extend and repair give their recorded results and next random number" {
  var rng = random.new(1)
  sample = Grid<Int>.filled_by(60, 60, (_, _) => rng.below(100))
  holes = Grid<Bool>.filled_by(60, 60, (x, y) => 20 <= x < 29 and 30 <= y < 37)
  extended = quilt.extend(sample, 20, 15, Options { patch_size: 6 }, edit rng, distance)
  repaired = quilt.repair(sample, holes, Options { patch_size: 6 }, edit rng, distance)
  expect fingerprint(numbers_in(extended) + numbers_in(repaired) + [rng.below(1 << 30)])
    == 166338587
}

fn posed_numbers_in(made: Quilt<Int>) -> List<Int> {
  numbers_in(made) + made.patches.flat_map(patch => [Int(patch.pose), Int(patch.is_crowded)])
}

test "small jobs with poses and spacing give their recorded results" {
  fingerprints = List.filled_by(400, seed => {
    job = if seed % 2 == 0 { random_job(seed) } else { random_repair(seed) }
    plain = Job { ..job, options: Options { ..job.options, follow_ons: false } }
    fingerprint(posed_numbers_in(plain.run()))
  })

  expect fingerprint(fingerprints) == 659477883
}

test "larger jobs with poses and spacing give their recorded results and next random number" {
  var rng = random.new(1), numbers = List<Int>()
  sample = Grid<Int>.filled_by(60, 60, (_, _) => rng.below(100))
  holes = Grid<Bool>.filled_by(60, 60, (x, y) => 20 <= x < 29 and 30 <= y < 37)
  posed = Options { patch_size: 6, max_candidates: 100, poses: Pose.all }
  for options in [posed, Options { ..posed, spacing: 9, wrap: :both }] {
    numbers += posed_numbers_in(quilt.extend(sample, 20, 15, options, edit rng, distance))
    numbers += posed_numbers_in(quilt.repair(sample, holes, options, edit rng, distance))
  }

  expect fingerprint(numbers + [rng.below(1 << 30)]) == 464793520
}

test "spacing gives its recorded results where a place has hundreds of patches near it" {
  set_time_limit(120s)
  var rng = random.new(1), numbers = List<Int>()
  sample = Grid<Int>.filled_by(50, 50, (_, _) => rng.below(100))
  holes = Grid<Bool>.filled_by(50, 50, (x, y) => 8 <= x < 29 and 20 <= y < 37)
  target = Grid<Int?>.filled_by(40, 36, (x, y) => if x == 20 and y == 18 { 0 } else { none })
  for patch_size in [1, 2, 4, 7] {
    for spacing in [5, 14, 100] {
      options = Options {
        patch_size,
        spacing,
        max_candidates: 20,
        wrap: Wrap.all[rng.below(4)],
        poses: rng.sample(Pose.all, rng.between(1, 3)),
        follow_ons: rng.chance(0.5),
      }

      numbers += posed_numbers_in(quilt.extend(sample, 90, 3, options, edit rng, distance))
      numbers += posed_numbers_in(quilt.fill(sample, target, options, edit rng, distance))
      numbers += posed_numbers_in(quilt.repair(sample, holes, options, edit rng, distance))
    }
  }

  expect fingerprint(numbers + [rng.below(1 << 30)]) == 921439874
}

test "follow-ons with no spacing give their recorded result" {
  var rng = random.new(1)
  sample = Grid<Int>.filled_by(12, 12, (x, y) => (x * x + 3 * y) % 10)
  options = Options { patch_size: 6, max_candidates: 3, follow_ons: true }
  made = quilt.extend(sample, 20, 8, options, edit rng, distance)
  expect [0, 7].map(y => made.grid.row(y).map(n => "{n}").join(""))
    == ["54581632458312125076", "65692743569423632361"]
  expect made.patches.map(patch => patch.examined) == [3, 3, 5, 3, 5, 3, 5, 3, 5, 4]
  expect made.worst_seams.size == 9 and made.worst_seams.sum(seam => seam.mismatch) == 158
}
