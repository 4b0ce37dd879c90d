// The candidates for a patch: each usable block of the sample, in each pose that's allowed.
//
// A large sample has tens of millions of them, so the blocks are only listed once for each shape.
//
// A seed's picture depends on which random numbers a draw uses, and on the order of its result,
// since the search picks by position. So each special case says whether the picture depends on it.

import random
import ./grid { Position }
import ./pose { Candidate, Pose }
import ./swatch { Swatch }

// How many finds a run of guesses may fall behind by, so that a little bad luck doesn't end it.
const head_start = 4

pub type Stock {
  // The allowed poses that have a block, each once and in a fixed order.
  pub readonly poses: List<Pose>,

  // The top left corners of the blocks that are the patch's shape, and of those that are its shape
  // on its side. A square patch only needs the first.
  level: List<Position>,
  sideways: List<Position>,
  is_square: Bool,
}
  claim @level.all_distinct(corner => corner) and @sideways.all_distinct(corner => corner)
  claim is_in_reading_order(@level) and is_in_reading_order(@sideways)
  claim @poses.all_distinct(way => way)

// The width and the height are the patch's, in the output.
pub fn Stock.new<T: Owned + Copy>(
  swatch: Swatch<T>,
  poses: [Pose],
  width: Size,
  height: Size,
) -> Stock {
  require width >= 1, height >= 1
  claim every candidate: Candidate {
    (across, down) = candidate.pose.turned_shape((width, height))
    result.has(candidate)
      == (poses.has(candidate.pose) and swatch.is_clear(candidate.corner, across, down))
  }

  claim result.poses.is_empty() != any candidate: Candidate { result.has(candidate) }

  is_square = width == height
  has_level = poses.any(pose => not needs_sideways(pose, is_square))
  has_sideways = poses.any(pose => needs_sideways(pose, is_square))
  var stock = Stock {
    poses: [],
    level: if has_level { swatch.clear_blocks(width, height) } else { [] },
    sideways: if has_sideways { swatch.clear_blocks(height, width) } else { [] },
    is_square,
  }

  stock.poses = Pose.all.filter(pose => poses.has(pose) and not stock.corners(pose).is_empty())
  prove if not stock.poses.is_empty() {
    stock.has(Candidate { corner: stock.corners(stock.poses[0])[0], pose: stock.poses[0] })
  }

  stock
}

fn needs_sideways(pose: Pose, is_square: Bool) -> Bool {
  pose.quarter_turns % 2 == 1 and not is_square
}

fn Stock.corners(self, pose: Pose) -> [Position] {
  if needs_sideways(pose, @is_square) { @sideways } else { @level }
}

pub fn Stock.contains(self, candidate: Candidate) -> Bool {
  claim result == @has(candidate)

  corners = @corners(candidate.pose)
  index = corners.partition_point(corner => corner.is_before(candidate.corner))
  @poses.has(candidate.pose) and corners.get(index) == candidate.corner
}

// Takes all of `sure`, and draws `count` of the rest evenly, or all of those if there are no more.
pub fn Stock.draw(
  self,
  sure: Set<Candidate>,
  count: Size,
  edit rng: random.Rng,
) -> List<Candidate> {
  proved require every candidate in sure { @has(candidate) }
  claim @could_draw(result, candidate => sure.has(candidate), count, _ => true)

  // Keeps a seed's picture: `draw_where` would be as even here, but uses other random numbers.
  if sure.is_empty() and @poses is [pose] {
    corners = rng.sample(@corners(pose), count)
    proof pigeonhole(corners, corner => corner, @corners(pose))
    return corners.map(corner => Candidate { corner, pose })
  }

  @draw_where(sure, count, edit rng, _ => true)
}

// Does the same among the candidates that are wanted.
pub fn Stock.draw_where(
  self,
  sure: Set<Candidate>,
  count: Size,
  edit rng: random.Rng,
  is_wanted: pure fn(Candidate) -> Bool,
) -> List<Candidate> {
  require count >= 1
  proved require every candidate in sure { @has(candidate) }
  claim @could_draw(result, candidate => sure.has(candidate), count, is_wanted)
  claim every candidate in result { ask(is_wanted, candidate) returns _ }
  claim every candidate: Candidate {
    if @has(candidate)
        and (sure.has(candidate) or result.count(each => not sure.has(each)) < count) {
      ask(is_wanted, candidate) returns _
    }
  }

  // Only a shortcut: the lines below give the same draw, but look each candidate up in `sure`.
  if sure.is_empty() { return @draw_evenly(count, edit rng, is_wanted) }

  // The sure ones go first, since a good score early on lets the search give up on others sooner.
  taken = sure.keys().filter(candidate => ask(is_wanted, candidate))
  drawn = @draw_evenly(
    count,
    edit rng,
    candidate => ask(is_wanted, candidate) and not sure.has(candidate),
  )

  // `is_wanted` was asked about each sure one, and first about each that the draw looked at.
  prove every candidate in sure { ask(is_wanted, candidate) returns _ }
  prove every candidate in sure {
    if is_wanted(candidate) { taken.has(candidate) }
  }

  prove every candidate in taken { ask(is_wanted, candidate) returns _ }
  prove every candidate in drawn { ask(is_wanted, candidate) returns _ }
  prove if drawn.size < count {
    every candidate: Candidate {
      if @has(candidate) { ask(is_wanted, candidate) returns _ }
    }
  }

  prove (taken + drawn).count(candidate => not sure.has(candidate)) == drawn.size by {
    prove taken.count(candidate => not sure.has(candidate)) == 0
    prove every candidate in drawn { not sure.has(candidate) }
    prove drawn.count(candidate => not sure.has(candidate)) == drawn.size
    count_join(taken, drawn, candidate => not sure.has(candidate))
  }

  taken + drawn
}

// Draws `count` different candidates that are wanted, or all of them if there are no more.
fn Stock.draw_evenly(
  self,
  count: Size,
  edit rng: random.Rng,
  is_wanted: pure fn(Candidate) -> Bool,
) -> List<Candidate> {
  require count >= 1
  claim @could_draw(result, _ => false, count, is_wanted)

  // Callers' proofs need to know that `is_wanted` was really asked about each one that's drawn, and
  // each that's left out.
  claim every candidate in result { ask(is_wanted, candidate) returns _ }
  claim if result.size < count {
    every candidate: Candidate {
      if @has(candidate) { ask(is_wanted, candidate) returns _ }
    }
  }

  // Keeps a seed's picture: a guess is quicker than a search, but uses other random numbers.
  if @guess(count, edit rng, is_wanted) is some(found) { return found }
  wanted = @all_where(is_wanted)
  drawn = rng.sample(wanted, count)
  proof pigeonhole(drawn, candidate => candidate, wanted)
  drawn
}

// If plenty are wanted, then guessing finds enough without looking at the rest. It gives up unless
// it's on course to finish in a quarter of the looks that a full search takes. That depends only on
// how many it has found, and not on which, so the draw stays even.
fn Stock.guess(
  self,
  count: Size,
  edit rng: random.Rng,
  is_wanted: pure fn(Candidate) -> Bool,
) -> List<Candidate>? {
  require count >= 1
  claim if result is some(drawn) {
    drawn.size == count and @could_draw(drawn, _ => false, count, is_wanted)
  }

  claim if result is some(drawn) {
    every candidate in drawn { ask(is_wanted, candidate) returns _ }
  }

  longest = max(@level.size, @sideways.size)
  guesses_each = @poses.size * longest / 4 / count
  var found = Set<Candidate>(), guesses = 0
  while guesses < guesses_each * (found.size + head_start) {
    invariant found.size < count
    invariant every candidate in found { @has(candidate) and is_wanted(candidate) }
    invariant every candidate in found { ask(is_wanted, candidate) returns _ }

    guesses += 1

    // A guess past the end of the shorter list is lost, so that each candidate is as likely.
    pose = @poses[rng.below(@poses.size)]
    corner = @corners(pose).get(rng.below(longest)) else continue
    if ask(is_wanted, Candidate { corner, pose }) { found.add(Candidate { corner, pose }) }
    if found.size == count { return found.keys() }
  }

  none
}

fn Stock.all_where(self, is_wanted: pure fn(Candidate) -> Bool) -> List<Candidate> {
  claim @has_searched(result, @poses.size, 0, is_wanted)

  var wanted = List<Candidate>()
  for done, pose in @poses {
    invariant @has_searched(wanted, done, 0, is_wanted)

    for index, corner in @corners(pose) {
      invariant @has_searched(wanted, done, index, is_wanted)

      if ask(is_wanted, Candidate { corner, pose }) { wanted.push(Candidate { corner, pose }) }
    }
  }

  wanted
}

// A claim can say that a function returns, but not that a closure does.
pub fn ask(is_wanted: pure fn(Candidate) -> Bool, candidate: Candidate) -> Bool {
  is_wanted(candidate)
}

pub spec fn Stock.has(self, candidate: Candidate) -> Bool {
  @poses.has(candidate.pose) and @corners(candidate.pose).has(candidate.corner)
}

// These are different candidates that are wanted: each that's sure, and `count` of the rest, or
// else all of the rest.
pub spec fn Stock.could_draw(
  self,
  candidates: [Candidate],
  is_sure: pure fn(Candidate) -> Bool,
  count: Int,
  is_wanted: pure fn(Candidate) -> Bool,
) -> Bool {
  drawn = candidates.count(candidate => not is_sure(candidate))
  drawn <= count
    and candidates.all_distinct(candidate => candidate)
    and every candidate in candidates { @has(candidate) and is_wanted(candidate) }
    and every candidate: Candidate {
      if @has(candidate) and (is_sure(candidate) or drawn < count) and is_wanted(candidate) {
        candidates.has(candidate)
      }
    }
}

spec fn is_in_reading_order(corners: [Position]) -> Bool {
  every j in 0..corners.size {
    every i in 0..j { corners[i].is_before(corners[j]) }
  }
}

// The list has each wanted candidate once, up to this corner of this pose.
spec fn Stock.has_searched(
  self,
  wanted: [Candidate],
  done: Int,
  index: Int,
  is_wanted: pure fn(Candidate) -> Bool,
) -> Bool {
  wanted.all_distinct(candidate => candidate)
    and every candidate in wanted {
      @has(candidate) and @is_before(candidate, done, index) and is_wanted(candidate)
    }
    and every candidate: Candidate {
      if @has(candidate) and @is_before(candidate, done, index) {
        ask(is_wanted, candidate) returns _ and (wanted.has(candidate) or not is_wanted(candidate))
      }
    }
}

spec fn Stock.is_before(self, candidate: Candidate, done: Int, index: Int) -> Bool {
  @poses[..done].has(candidate.pose)
    or (@poses.get(done) == candidate.pose
      and @corners(candidate.pose)[..index].has(candidate.corner))
}
