// Small random jobs that use every option at once.
import quilt { Grid, Options, Pose, Quilt, Wrap }
import random
import ./model { Measure, poison }

pub data Job {
  sample: Grid<Int>,
  target: Grid<Int?>,
  options: Options,
  measure: Measure,
  seed: Int,

  // The target is the sample, with a hole at each cell that's poison.
  is_repair: Bool = false,
}

pub fn random_job(seed: Int) -> Job {
  var rng = random.new(seed)
  patch_size = rng.between(1, 7)
  (width, height) = (patch_size + rng.below(6), patch_size + rng.below(6))

  // One block is kept clear, so that there's always room for a patch.
  (left, top) = (rng.below(width - patch_size + 1), rng.below(height - patch_size + 1))
  excluded_share = [0.0, 0.03, 0.3][rng.below(3)]
  shades = [2, 5, 100][rng.below(3)]
  sample = Grid<Int>.filled_by(width, height, (x, y) => {
    is_kept = left <= x < left + patch_size and top <= y < top + patch_size
    if not is_kept and rng.chance(excluded_share) { poison } else { rng.below(shades) }
  })

  fixed_share = [0.0, 0.1, 0.9][rng.below(3)]
  target = Grid<Int?>.filled_by(rng.between(1, 14), rng.between(1, 14), (_, _) => {
    if rng.chance(fixed_share) { rng.below(shades + 1) } else { none }
  })

  options = Options {
    patch_size,
    overlap: if rng.chance(0.5) { Size(rng.below((patch_size + 1) / 2)) } else { none },
    tolerance_percent: u32([0, 10, 300][rng.below(3)]),
    max_candidates: [1, 4, 1000][rng.below(3)],
    wrap: Wrap.all[rng.below(4)],
    excluded: sample.map(cell => cell == poison),
  }

  measure = Measure.all[rng.below(3)]
  poses: List<Pose> = if rng.chance(0.3) {
    [:upright]
  } else {
    List.filled_by(rng.between(1, 9), _ => Pose.all[rng.below(8)])
  }

  spacing: Size = if rng.chance(0.4) { 0 } else { rng.between(1, 15) }
  follow_ons = rng.chance(0.5)
  Job { sample, target, options: Options { ..options, poses, spacing, follow_ons }, measure, seed }
}

pub fn random_repair(seed: Int) -> Job {
  job = random_job(seed)
  var rng = random.stream(seed, 1)
  size = job.options.patch_size
  (width, height) = (size + rng.below(9), size + rng.below(9))
  (left, top) = (rng.below(width - size + 1), rng.below(height - size + 1))
  hole_share = [0.02, 0.1, 0.5][rng.below(3)]
  sample = Grid<Int>.filled_by(width, height, (x, y) => {
    is_kept = left <= x < left + size and top <= y < top + size
    if not is_kept and rng.chance(hole_share) { poison } else { rng.below(20) }
  })

  target = sample.map(cell => if cell == poison { none } else { some(cell) })
  Job { ..job, sample, target, options: Options { ..job.options, excluded: none }, is_repair: true }
}

pub fn Job.run(self) -> Quilt<Int> {
  var rng = random.new(@seed)
  if @is_repair {
    holes = @sample.map(cell => cell == poison)
    return quilt.repair(@sample, holes, @options, edit rng, (a, b) => @difference(a, b))
  }

  quilt.fill(@sample, @target, @options, edit rng, (a, b) => @difference(a, b))
}

fn Job.difference(self, a: Int, b: Int) -> u32 {
  if a == poison or b == poison { panic("an excluded cell was compared") }
  u32(@measure.between(a, b))
}
