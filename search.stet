// Chooses a block of the sample that suits the cells that are already laid.

import random

// Cells side by side that a new patch would overlap. `offset` leads from the index of a block's top
// left corner in the sample to the index of the cell that would land on the first of them.
pub data Run<T: Owned + Copy> { offset: Size, values: List<T> }

// A candidate to score: the index in the sample of its block's top left corner, and the index in
// `runs_by_pose` of the runs that are arranged for its pose.
pub data Trial { corner: Size, pose_index: Size }

// `candidate` is a position in the list of candidates.
pub data Choice { candidate: Size, score: Int, best_score: Int }

type Contender { candidate: Size, score: Int }

// Picks at random among the candidates that score within the tolerance of the best one.
pub fn choose<T: Owned + Copy>(
  sample: [T],
  candidates: [Trial],
  runs_by_pose: [List<Run<T>>],
  tolerance_percent: u32,
  edit rng: random.Rng,
  difference: fn(T, T) -> u32,
) -> Choice {
  require not candidates.is_empty(), all_fit(candidates, runs_by_pose, sample.size)
  claim result.candidate < candidates.size
  claim result.score == trial_score(sample, candidates[result.candidate], runs_by_pose, difference)
  claim every trial in candidates {
    result.best_score <= trial_score(sample, trial, runs_by_pose, difference)
  }

  claim any trial in candidates {
    result.best_score == trial_score(sample, trial, runs_by_pose, difference)
  }

  claim result.best_score <= result.score
  claim 100 * result.score <= (100 + tolerance_percent) * result.best_score

  var best = Int.max_value(), limit = Int.max_value(), contenders = List<Contender>()
  for candidate, trial in candidates {
    invariant 0 <= best <= limit
    invariant if contenders.is_empty() {
      best == Int.max_value()
    } else {
      any earlier in candidates {
        best == trial_score(sample, earlier, runs_by_pose, difference)
      }
    }

    invariant 100 * limit <= (100 + tolerance_percent) * best

    // A candidate that was given up on is over the limit, so it can't have been the best.
    invariant every earlier in candidates[..candidate] {
      best <= trial_score(sample, earlier, runs_by_pose, difference)
    }

    invariant every contender in contenders {
      contender.candidate < candidate
        and best <= contender.score
        and contender.score
          == trial_score(sample, candidates[contender.candidate], runs_by_pose, difference)
    }

    score = score_up_to(limit, sample, trial.corner, runs_by_pose[trial.pose_index], difference)
      else continue
    if score < best {
      best = score
      limit = highest_allowed(best, tolerance_percent)
    }

    contenders.push(Contender { candidate, score })
  }

  contenders.retain(contender => contender.score <= limit)
  winner = contenders[rng.below(contenders.size)]
  Choice { candidate: winner.candidate, score: winner.score, best_score: best }
}

fn all_fit<T: Owned + Copy>(
  candidates: [Trial],
  runs_by_pose: [List<Run<T>>],
  sample_size: Size,
) -> Bool {
  reaches = runs_by_pose.map(runs => reach(runs))
  candidates.all(trial => trial.corner + reaches[trial.pose_index] <= sample_size)
}

// How many cells of the sample the runs span, from a block's top left corner.
fn reach<T: Owned + Copy>(runs: [Run<T>]) -> Int {
  runs.map(run => run.offset + run.values.size).max() else 0
}

fn highest_allowed(best: Int, tolerance_percent: u32) -> Int {
  // No score is too large for an Int, so a larger limit would allow nothing more.
  Int(min(i128(best) * (100 + i128(tolerance_percent)) / 100, i128(Int.max_value())))
}

// Returns the sum of the differences across the runs, or none if that's over the limit. Most of
// the package's time is spent here, and most candidates are ruled out after some of the runs.
simd fn score_up_to<T: Owned + Copy>(
  limit: Int,
  sample: [T],
  corner: Size,
  runs: [Run<T>],
  difference: fn(T, T) -> u32,
) -> Int? {
  claim if result is some(score) {
    0 <= score == full_score(sample, corner, runs, difference)
  } else {
    full_score(sample, corner, runs, difference) > limit
  }

  var score = 0
  for run in runs {
    spec before = score
    landing = sample[corner + run.offset..][..run.values.size]
    for index, value in run.values {
      invariant score
        == before + run_score(sample, corner + run.offset, run.values[..index], difference)

      score += compare(value, landing[index], difference)
    }

    if score > limit { return none }
  }

  score
}

// A claim can ask whether a function returns, but not whether a closure does.
fn compare<T: Owned + Copy>(one: T, other: T, difference: fn(T, T) -> u32) -> u32 {
  difference(one, other)
}

pub spec fn trial_score<T: Owned + Copy>(
  sample: [T],
  trial: Trial,
  runs_by_pose: [List<Run<T>>],
  difference: fn(T, T) -> u32,
) -> Int {
  if trial.pose_index >= runs_by_pose.size { return 0 }
  full_score(sample, trial.corner, runs_by_pose[trial.pose_index], difference)
}

// The sum of the differences across all the runs, for the block that has this corner.
pub spec fn full_score<T: Owned + Copy>(
  sample: [T],
  corner: Int,
  runs: [Run<T>],
  difference: fn(T, T) -> u32,
) -> Int {
  runs.sum(run => run_score(sample, corner + run.offset, run.values, difference))
}

pub spec fn run_score<T: Owned + Copy>(
  sample: [T],
  start: Int,
  values: [T],
  difference: fn(T, T) -> u32,
) -> Int {
  claim result >= 0

  value = values.last() else return 0
  run_score(sample, start, values[..values.size - 1], difference)
    + cell_score(sample, start + values.size - 1, value, difference)
}

// What it costs for a cell of the sample to land on a cell of the output, which may be empty.
pub spec fn cell_score<T: Owned + Copy>(
  sample: [T],
  index: Int,
  laid: T?,
  difference: fn(T, T) -> u32,
) -> Int {
  if laid is some(value) and sample.get(index) is some(landing) {
    difference_of(value, landing, difference)
  } else {
    0
  }
}

// What `difference` returns for two cells. Claims use this and never call it themselves, since it
// may panic, and then a sum of its results has no value to prove anything about. Counting such a
// pair as 0 excuses nothing, because a call that compared those cells wouldn't have returned.
pub spec fn difference_of<T: Owned + Copy>(one: T, other: T, difference: fn(T, T) -> u32) -> Int {
  opaque

  claim result >= 0

  if compare(one, other, difference) returns _ { compare(one, other, difference) } else { 0 }
}
