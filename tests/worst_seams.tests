import quilt { Grid, Join, Options, Position, Quilt }
import random
import ./helpers { distance }
import ./jobs { Job, random_job }
import ./model { Laid }

fn with_max_seams(job: Job, max_seams: Size) -> Job {
  Job { ..job, options: Options { ..job.options, max_seams } }
}

fn laid(made: Quilt<Int>, at: Position) -> Laid {
  Laid {
    value: made.grid.at(at.x, at.y),
    source: made.sources.at(at.x, at.y),
    pose: made.poses.at(at.x, at.y),
  }
}

// Whether a cell could have come from this patch, or is fixed if there's none.
fn is_from(made: Quilt<Int>, number: Size?, at: Position) -> Bool {
  source = made.sources.at(at.x, at.y) else return number is none
  patch = made.patches[number else return false]
  right = (at.x - patch.at.x).floor_mod(made.grid.width)
  down = (at.y - patch.at.y).floor_mod(made.grid.height)
  right < patch.width
    and down < patch.height
    and source
      == model.posed_block(patch.source, patch.pose, patch.width, patch.height).at(right, down)
    and made.poses.at(at.x, at.y) == patch.pose
}

test "every join that shows is in one seam, which names the patches on its sides" (seed: Int) {
  job = with_max_seams(random_job(seed), 1000)
  made = job.run()
  wraps_x = job.options.wrap is :horizontal | :both
  wraps_y = job.options.wrap is :vertical | :both
  expected = model.neighboring_pairs(made.grid.width, made.grid.height, wraps_x, wraps_y)
    .map(pair => {
      (first, second) = (laid(made, pair.first), laid(made, pair.second))
      mismatch = model.join_cost(job.sample, job.measure, pair, first, second)
      Join { first: pair.first, second: pair.second, mismatch }
    })
    .filter(join => join.mismatch > 0)

  reported = made.worst_seams.flat_map(seam => seam.joins)
  expect reported.size == expected.size and Set.of(reported) == Set.of(expected)
  expect Set.of(made.worst_seams.map(seam => (seam.earlier_patch, seam.later_patch))).size
    == made.worst_seams.size
  for seam in made.worst_seams {
    expect seam.mismatch == seam.joins.sum(join => join.mismatch)
    for join in seam.joins {
      expect [(join.first, join.second), (join.second, join.first)].any(((a, b)) => {
        is_from(made, seam.earlier_patch, a) and is_from(made, seam.later_patch, b)
      })
    }
  }
}

test "a short list has the worst seams, the worst first" (seed: Int) {
  all = with_max_seams(random_job(seed), 1000).run().worst_seams
  expect all.map(seam => -seam.mismatch).is_sorted()
  count = each(0, 3)
  expect with_max_seams(random_job(seed), count).run().worst_seams == all.first_items(count)
}

test "a fixed cell that's out of place is the worst seam" {
  var rng = random.new(1), target = Grid<Int?>.filled(12, 12, none)
  target.set(2, 2, 11)
  target.set(9, 9, 50)
  made =
    quilt.fill(Grid<Int>.filled(8, 8, 10), target, Options { patch_size: 8 }, edit rng, distance)
  expect made.worst_seams[0].earlier_patch is none
  expect made.worst_seams[0].joins.all(join => [join.first, join.second].has(Position {
    x: 9,
    y: 9,
  }))

  expect made.worst_seams.sum(seam => seam.mismatch) == 4 * 2 * 40 + 4 * 2 * 1
}

test "seams that tie are listed in reading order, and not in the order of their patches" {
  // Both fixed cells are equally out of place. Patches start at the lower one, which has company.
  var rng = random.new(1), target = Grid<Int?>.filled(12, 12, none)
  target.set(1, 1, 50)
  target.set(10, 10, 50)
  target.set(8, 8, 10)
  max_seams = each(1, 10)
  options = Options { patch_size: 6, overlap: 0, max_seams }
  made = quilt.fill(Grid<Int>.filled(8, 8, 10), target, options, edit rng, distance)
  listed = made.worst_seams.map(seam => (seam.later_patch, seam.mismatch))
  expected: List<(Size, Int)> = [(3, 320), (0, 320)]
  expect listed == expected.first_items(max_seams)
  expect made.worst_seams[0].joins[0].first == Position { x: 1, y: 0 }
}

test "a join between two fixed cells is no seam" (seed: Int) {
  var rng = random.new(seed)
  target = Grid<Int?>.filled_by(4, 1, (x, _) => [0, 100, 7].get(x))
  made =
    quilt.fill(Grid<Int>.filled(3, 1, 5), target, Options { patch_size: 3 }, edit rng, distance)
  expect made.grid.cells == [0, 100, 7, 5] and made.worst_seams.size == 1
  seam = made.worst_seams[0]
  expect seam.earlier_patch is none and seam.mismatch == 4
  expect seam.joins
    == [Join { first: Position { x: 2, y: 0 }, second: Position { x: 3, y: 0 }, mismatch: 4 }]
}
