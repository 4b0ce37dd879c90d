// The candidates for a patch: each usable block of the sample, in each pose that's allowed.
//
// A large sample has tens of millions of them, so the blocks are only listed once for each shape.

import random
import ./grid { Position }
import ./pose { Candidate, Pose }
import ./swatch { Swatch }

// How many finds a run of guesses may fall behind by, so that a little bad luck doesn't end it.
const head_start = 4

pub type Stock {
  // The allowed poses that have a block, each once and in a fixed order.
  pub readonly poses: List<Pose>,

  // The top left corners of the blocks that are the patch's shape, and of those that are its shape
  // on its side. A square patch only needs the first.
  level: List<Position>,
  sideways: List<Position>,
  is_square: Bool,
}

// The width and the height are the patch's, in the output.
pub fn Stock.new<T: Owned + Copy>(
  swatch: Swatch<T>,
  poses: [Pose],
  width: Size,
  height: Size,
) -> Stock {
  require width >= 1, height >= 1

  is_square = width == height
  has_level = poses.any(pose => not needs_sideways(pose, is_square))
  has_sideways = poses.any(pose => needs_sideways(pose, is_square))
  var stock = Stock {
    poses: [],
    level: if has_level { swatch.clear_blocks(width, height) } else { [] },
    sideways: if has_sideways { swatch.clear_blocks(height, width) } else { [] },
    is_square,
  }

  stock.poses = Pose.all.filter(pose => poses.has(pose) and not stock.corners(pose).is_empty())
  stock
}

fn needs_sideways(pose: Pose, is_square: Bool) -> Bool {
  pose.quarter_turns % 2 == 1 and not is_square
}

fn Stock.corners(self, pose: Pose) -> [Position] {
  if needs_sideways(pose, @is_square) { @sideways } else { @level }
}

// Draws `count` different candidates evenly, or all of them if there are no more.
pub fn Stock.draw(self, count: Size, edit rng: random.Rng) -> List<Candidate> {
  [pose] = @poses else return @draw_where(count, edit rng, _ => true)
  rng.sample(@corners(pose), count).map(corner => Candidate { corner, pose })
}

// Does the same among the candidates that are wanted.
pub fn Stock.draw_where(
  self,
  count: Size,
  edit rng: random.Rng,
  is_wanted: pure fn(Candidate) -> Bool,
) -> List<Candidate> {
  require count >= 1

  // If plenty are wanted, then guessing finds enough without looking at the rest. It goes on while
  // it finds them fast enough to finish in a quarter of the looks that a full search takes.
  longest = max(@level.size, @sideways.size)
  guesses_each = @poses.size * longest / 4 / count
  var found = Set<Candidate>(), guesses = 0
  while guesses < guesses_each * (found.size + head_start) {
    guesses += 1

    // A guess past the end of the shorter list is lost, so that each candidate is as likely.
    pose = @poses[rng.below(@poses.size)]
    corner = @corners(pose).get(rng.below(longest)) else continue
    if is_wanted(Candidate { corner, pose }) { found.add(Candidate { corner, pose }) }
    if found.size == count { return found.keys() }
  }

  var wanted = List<Candidate>()
  for pose in @poses {
    for corner in @corners(pose) {
      if is_wanted(Candidate { corner, pose }) { wanted.push(Candidate { corner, pose }) }
    }
  }

  rng.sample(wanted, count)
}

pub spec fn Stock.has(self, candidate: Candidate) -> Bool {
  @poses.has(candidate.pose) and @corners(candidate.pose).has(candidate.corner)
}
