// What every output is like, whatever its size and the type of its cells.
import quilt { Grid, Options, Wrap }
import random
import ./helpers { counting, distance }
import ./jobs { random_job }
import ./model { poison }

test "each cell is fixed and unchanged, or is a copy of a source that isn't excluded" (seed: Int) {
  job = random_job(seed)
  made = job.run()
  expect made.grid.width == job.target.width and made.grid.height == job.target.height
  for index, value in made.grid.cells {
    if job.target.cells[index] is some(fixed) {
      expect value == fixed and made.sources.cells[index] is none
    } else {
      expect made.sources.cells[index] is some(source)
        and value == job.sample.at(source.x, source.y)
        and value != poison
    }
  }
}

test "each patch scores within the tolerance" (seed: Int) {
  job = random_job(seed)
  for patch in job.run().patches {
    expect patch.best_score <= patch.score
    expect patch.score * 100 <= patch.best_score * (100 + Int(job.options.tolerance_percent))
    expect patch.examined >= 1

    // Follow-ons come on top of the limit. The model in replaying.tests counts them exactly.
    if not job.options.follow_ons { expect patch.examined <= job.options.max_candidates }
  }
}

test "the same random numbers give the same quilt" (seed: Int) {
  expect random_job(seed).run() == random_job(seed).run()
}

test "other random numbers give another quilt" {
  var rng = random.new(1)
  sample = Grid<Int>.filled_by(12, 12, (_, _) => rng.below(100))
  first = quilt.extend(sample, 20, 20, Options { patch_size: 5 }, edit rng, distance)
  expect first.grid
    != quilt.extend(sample, 20, 20, Options { patch_size: 5 }, edit rng, distance).grid
}

test "cells can be of any type, and a sample can be a single row" {
  var rng = random.new(1)
  sample = Grid<Text>.filled_by(9, 1, (x, _) => ["do", "re", "mi"][x % 3])
  made = quilt.extend(sample, 30, 1, Options { patch_size: 5 }, edit rng, (a, b) => u32(a != b))
  expect made.grid.cells.join("").contains("doremi".repeat(9))
}

test "where a cut is a tie, the new patch's cells are taken" (seed: Int) {
  var rng = random.new(seed)
  options = Options { patch_size: 3, overlap: 1 }
  made = quilt.extend(Grid<Int>.filled(3, 1, 0), 5, 1, options, edit rng, distance)
  expect made.patches.map(patch => patch.at.x) == [0, 0, 1, 2, 2]
  expect made.sources.cells.map(source => source?.x) == [0, 0, 0, 1, 2]
}

test "a usable strip that's narrower than a patch is never copied" (seed: Int) {
  var rng = random.new(seed)
  options = Options { patch_size: 3, excluded: counting(6).map(value => value == 3) }
  made = quilt.extend(counting(6), 9, 1, options, edit rng, distance)
  expect made.grid.cells == [4, 4, 4, 4, 4, 4, 4, 5, 6]
  expect made.patches.size == 9 and made.patches.all(patch => patch.examined == 1)
}

test "an output with nothing to fill needs no patch" {
  var rng = random.new(1)
  nothing = Grid<Int>.filled(0, 0, 0)
  options = Options { patch_size: 5, wrap: each(Wrap.all) }
  expect quilt.extend(nothing, 0, 7, options, edit rng, distance).grid == Grid<Int>.filled(0, 7, 0)
  expect quilt.fill(nothing, Grid<Int?>.filled(2, 2, 9), options, edit rng, distance).grid.cells
    == [9, 9, 9, 9]
}

test "an output with no cells succeeds, however long its other side is" {
  var rng = random.new(1)
  long = each(1 << 40, 1 << 56)
  (width, height) = each((0, long), (long, 0))
  empty = Grid<Int>.filled(width, height, 0)
  sample = Grid<Int>.filled(5, 5, 0)
  options = Options { patch_size: 3, wrap: each(Wrap.all) }
  expect quilt.extend(sample, width, height, options, edit rng, distance).grid == empty
  expect quilt.repair(empty, empty.map(_ => true), options, edit rng, distance).grid == empty
}

test "a patch that's larger than the output is shrunk, however large it is" {
  var rng = random.new(1)
  options = Options { patch_size: 1 << 56, wrap: each(Wrap.all) }
  made = quilt.extend(Grid<Int>.filled(600, 3, 7), 600, 3, options, edit rng, distance)
  expect made.grid == Grid<Int>.filled(600, 3, 7)
}

test "the largest differences and options don't overflow" (seed: Int) {
  // Scaling every difference by the same amount changes no choice.
  job = random_job(seed)
  most = u32.max_value()
  options = Options {
    ..job.options,
    tolerance_percent: most,
    max_candidates: 1 << 56,
    max_seams: 1 << 56,
  }

  var rng = random.new(seed), twin = random.new(seed)
  small = quilt.fill(job.sample, job.target, options, edit rng, (a, b) => u32(a != b))
  large = quilt.fill(job.sample, job.target, options, edit twin, (a, b) => most * u32(a != b))
  expect large.sources == small.sources
  expect large.worst_seams.map(seam => seam.mismatch)
    == small.worst_seams.map(seam => seam.mismatch * most)
}
