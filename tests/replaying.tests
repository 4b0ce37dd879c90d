// Makes each quilt again, slowly and plainly. All that this takes from the package's result is
// which candidate was drawn and picked for each patch, and everything else has to come out the
// same.
import quilt { Candidate, Grid, Join, Options, Patch, Pose, Position, Seam }
import random
import ./helpers { numbers }
import ./jobs { Job, random_job, random_repair }
import ./model { Laid, Pair, poison }
import ./plain_cut { Overlap }

// The columns or the rows of the output that a patch covers, and those of them that it has to fill.
data Stretch { covers: List<Int>, core: List<Int> }
data Place { columns: Stretch, rows: Stretch }

fn positions(columns: [Int], rows: [Int]) -> List<Position> {
  rows.flat_map(y => columns.map(x => Position { x, y }))
}

fn Job.stretches(self, length: Int, is_joined: Bool) -> List<Stretch> {
  asked = @options.patch_size
  overlap = @options.overlap else ((asked + 1) / 4)
  wraps = is_joined and length > 1
  size = min(asked, if wraps { length - 1 } else { length })
  count =
    length.ceil_div(if wraps { size - 2 * (overlap * size / asked) } else { asked - 2 * overlap })
  numbers(0, count).map(index => {
    core = numbers(index * length / count, (index + 1) * length / count)
    centered = core[0] - (size - core.size) / 2
    start = if wraps { centered } else { centered.clamp(0, length - size) }
    Stretch { covers: numbers(start, start + size).map(n => n.floor_mod(length)), core }
  })
}

// They spread out from those that cover the most fixed cells.
fn Job.places(self) -> List<Place> {
  columns = @stretches(@target.width, @options.wrap is :horizontal | :both)
  rows = @stretches(@target.height, @options.wrap is :vertical | :both)
  fixed_counts = Grid<Int>.filled_by(columns.size, rows.size, (x, y) => {
    positions(columns[x].covers, rows[y].covers).count(at => @target.at(at.x, at.y) is not none)
  })

  var queue = positions(numbers(0, columns.size), numbers(0, rows.size))
    .filter(tile => fixed_counts.at(tile.x, tile.y) > 0)
    .filter(tile => fixed_counts.cells.all(count => count <= fixed_counts.at(tile.x, tile.y)))
  if queue.is_empty() { queue.push(Position { x: 0, y: 0 }) }
  for next in 0..fixed_counts.cells.size {
    for (right, down) in [(1, 0), (0, 1), (-1, 0), (0, -1)] {
      (x, y) = (queue[next].x + right, queue[next].y + down)
      if fixed_counts.has(x, y) { _ = queue.push_unique(Position { x, y }) }
    }
  }

  queue.map(tile => Place { columns: columns[tile.x], rows: rows[tile.y] }).filter(place => {
    positions(place.columns.core, place.rows.core).any(at => @target.at(at.x, at.y) is none)
  })
}

fn Job.candidates(self, width: Size, height: Size) -> List<Candidate> {
  corners = positions(numbers(0, @sample.width), numbers(0, @sample.height))
  Pose.all
    .filter(pose => @options.poses.has(pose))
    .flat_map(pose => corners.map(corner => Candidate { corner, pose }))
    .filter(candidate => {
      model.posed_block(candidate.corner, candidate.pose, width, height).cells
        .all(at => @sample.has(at.x, at.y) and @sample.at(at.x, at.y) != poison)
    })
}

fn candidate_of(patch: Patch) -> Candidate { Candidate { corner: patch.source, pose: patch.pose } }

// Pairs each cell of the output under a place with the cell of a candidate that would land on it.
fn Job.landings(self, place: Place, candidate: Candidate) -> List<(Position, Laid)> {
  Candidate { corner, pose } = candidate
  block = model.posed_block(corner, pose, place.columns.covers.size, place.rows.covers.size)
  var landings = List<(Position, Laid)>()
  for down, y in place.rows.covers {
    for right, x in place.columns.covers {
      source = block.at(right, down)
      landings.push(
        (Position { x, y }, Laid { value: @sample.at(source.x, source.y), source, pose })
      )
    }
  }

  landings
}

fn Job.score(self, cells: Grid<Laid?>, place: Place, candidate: Candidate) -> Int {
  @landings(place, candidate).sum(((at, fresh)) => {
    cells.at(at.x, at.y).map(cell => @measure.between(cell.value, fresh.value)) else 0
  })
}

// The shortest way may be across an edge that wraps.
fn Job.are_near(self, one: Position, other: Position) -> Bool {
  laps_x: List<Int> = if @options.wrap is :horizontal | :both { [-1, 0, 1] } else { [0] }
  laps_y: List<Int> = if @options.wrap is :vertical | :both { [-1, 0, 1] } else { [0] }
  laps_x.any(laps => (one.x + laps * @target.width - other.x).abs() < @options.spacing)
    and laps_y.any(laps => (one.y + laps * @target.height - other.y).abs() < @options.spacing)
}

// Where a patch would put each cell of its block.
data Print { at: Position, pose: Pose, destinations: Map<Position?, Position> }

fn Job.print(self, place: Place, candidate: Candidate) -> Print {
  Print {
    at: Position { x: place.columns.covers[0], y: place.rows.covers[0] },
    pose: candidate.pose,
    destinations: Map.of(@landings(place, candidate), ((at, cell)) => (cell.source, at)),
  }
}

fn Job.are_twins(self, one: Print, other: Print) -> Bool {
  @are_near(one.at, other.at)
    and 2 * one.destinations.count((source, _) => other.destinations.has(source))
      > one.destinations.size
    and one.destinations.any((source, at) => (other.destinations.get(source) else at) != at)
}

fn Job.remains(self, earlier: [Print], place: Place, candidate: Candidate) -> Bool {
  print = @print(place, candidate)
  if @is_repair and @are_near(candidate.corner, print.at) { return false }
  not earlier.any(other => @are_twins(print, other))
}

// It's in an earlier patch's pose, and puts a cell of the sample just where that patch put it.
fn Job.is_follow_on(self, earlier: [Print], place: Place, candidate: Candidate) -> Bool {
  if not @options.follow_ons { return false }
  print = @print(place, candidate)
  earlier.any(other => {
    other.pose == print.pose
      and print.destinations.any((source, at) => other.destinations.get(source) == at)
  })
}

fn Job.check_choice(self, cells: Grid<Laid?>, earlier: [Print], place: Place, patch: Patch) {
  expect patch.at == Position { x: place.columns.covers[0], y: place.rows.covers[0] }
  expect patch.width == place.columns.covers.size and patch.height == place.rows.covers.size
  expect patch.score == @score(cells, place, candidate_of(patch))
  expect patch.score * 100 <= patch.best_score * (100 + Int(@options.tolerance_percent))

  usable = @candidates(patch.width, patch.height)
  remaining = usable.filter(candidate => @remains(earlier, place, candidate))
  expect patch.is_crowded == remaining.is_empty()

  candidates = if patch.is_crowded { usable } else { remaining }
  follow_ons = candidates.filter(candidate => @is_follow_on(earlier, place, candidate))
  expect follow_ons.all(candidate => @score(cells, place, candidate) >= patch.best_score)

  // Which of the rest were drawn isn't known, but none of them beat the best. Usually that's all of
  // them.
  scores = candidates.map(candidate => @score(cells, place, candidate))
  expect candidates.has(candidate_of(patch)) and scores.has(patch.best_score)
  expect patch.examined
    == follow_ons.size + min(candidates.size - follow_ons.size, @options.max_candidates)
  expect scores.count(score => score >= patch.best_score) >= patch.examined
}

// Returns the cells that the patch took.
fn Job.lay(
  self,
  edit cells: Grid<Laid?>,
  place: Place,
  candidate: Candidate,
  pairs: [Pair],
) -> List<Position> {
  width = place.columns.covers.size
  var overlap = Overlap { kept: cells, taken: cells, contested: [], width }
  var filled = List<Position>()
  for (at, fresh) in @landings(place, candidate) {
    if cells.at(at.x, at.y) is some(cell) {
      if cell.source is none { continue }
      overlap.contested.push(at)
    } else {
      if not (place.columns.core.has(at.x) and place.rows.core.has(at.y)) { continue }
      overlap.kept.set(at.x, at.y, fresh)
      filled.push(at)
    }

    overlap.taken.set(at.x, at.y, fresh)
  }

  taken = filled + overlap.least_cut(@sample, @measure, pairs)
  for at in taken { cells.set(at.x, at.y, overlap.taken.at(at.x, at.y)) }
  taken
}

fn Job.worst_seams(self, cells: Grid<Laid?>, owners: Grid<Size?>, pairs: [Pair]) -> List<Seam> {
  var seams = Map<(Size?, Size), Seam>()
  for pair in pairs {
    (first, second) = (pair.first, pair.second)
    one = cells.at(first.x, first.y) else panic("a cell was left empty")
    other = cells.at(second.x, second.y) else panic("a cell was left empty")
    mismatch = model.join_cost(@sample, @measure, pair, one, other)
    if mismatch == 0 { continue }

    sides = [first, second].filter_map(at => owners.at(at.x, at.y)).sorted()
    earlier_patch = if sides.size == 2 { some(sides[0]) } else { none }
    later_patch = sides[sides.size - 1]
    edit seam = seams.get_or_insert((earlier_patch, later_patch), Seam {
      earlier_patch,
      later_patch,
      joins: [],
      mismatch: 0,
    })

    seam.joins.push(Join { first, second, mismatch })
    seam.mismatch += mismatch
  }

  copy seams.values().sorted_by(seam => -seam.mismatch).first_items(@options.max_seams)
}

fn Job.replay(self) {
  made = @run()
  (width, height, wrap) = (@target.width, @target.height, @options.wrap)
  pairs =
    model.neighboring_pairs(width, height, wrap is :horizontal | :both, wrap is :vertical | :both)
  var cells = @target.map(cell => cell.map(value => Laid { value, source: none, pose: none }))
  var owners = Grid<Size?>.filled(width, height, none)
  var earlier = List<Print>()
  places = @places()
  expect made.patches.size == places.size
  for number, patch in made.patches {
    @check_choice(cells, earlier, places[number], patch)
    earlier.push(@print(places[number], candidate_of(patch)))
    for at in @lay(edit cells, places[number], candidate_of(patch), pairs) {
      owners.set(at.x, at.y, number)
    }
  }

  expect made.sources == cells.map(cell => cell?.source)
  expect made.poses == cells.map(cell => cell?.pose)
  expect made.grid.map(value => some(value)) == cells.map(cell => cell?.value)
  expect made.worst_seams == @worst_seams(cells, owners, pairs)
}

test "every place, score, cut and seam is what a plain model gives" (seed: Int) {
  random_job(seed).replay()
}

test "so are those of a repair" (seed: Int) { random_repair(seed).replay() }

// With only one candidate drawn, each follow-on shows in the number examined.
test "so are those with follow-ons and little else to examine" (seed: Int, is_repair: Bool) {
  job = if is_repair { random_repair(seed) } else { random_job(seed) }
  Job { ..job, options: Options { ..job.options, follow_ons: true, max_candidates: 1 } }.replay()
}

test "so are those of larger patches, with squared differences and excluded cells" (seed: Int) {
  var rng = random.new(seed)
  sample = Grid<Int>.filled_by(14, 13, (x, y) => {
    if (x < 2 or y < 2) and rng.chance(0.1) { poison } else { rng.below(256) }
  })

  target =
    Grid<Int?>.filled_by(15, 15, (_, _) => if rng.chance(0.02) { rng.below(256) } else { none })
  poses = rng.sample(Pose.all, 2)
  options = Options {
    patch_size: 9,
    wrap: :both,
    excluded: sample.map(cell => cell == poison),
    poses,
    spacing: rng.below(8),
    follow_ons: rng.chance(0.5),
  }

  Job { sample, target, options, measure: :squared, seed }.replay()
}
