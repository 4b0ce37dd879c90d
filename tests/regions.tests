// What README.md says becomes of a sample's regions, whose shares aren't kept.
import quilt { Grid, Options }
import random
import ./helpers { distance }

// Where the sea is. Each has 31% or 32% of the sample.
type Sea = bottom_right | top_left | lake

fn Sea.covers(self, x: Int, y: Int) -> Bool {
  match self {
    :bottom_right => x + y >= 38
    :top_left => x + y <= 24
    :lake => (2 * x - 31).pow(2) + (2 * y - 31).pow(2) < 418
  }
}

// Returns the percentage of sea in a map of 100 by 100.
fn Sea.share(self, options: Options, seed: Int) -> Int {
  sample = Grid<Int>.filled_by(32, 32, (x, y) => {
    if @covers(x, y) { 0 } else { 1 + (x * x + 3 * y * y + x * y) % 7 }
  })

  var rng = random.new(seed)
  quilt.extend(sample, 100, 100, options, edit rng, distance).grid.cells.count(cell => cell == 0)
    / 100
}

const upright = Options { patch_size: 8 }

test "a region in the bottom right corner takes over, and one in the top left all but vanishes" {
  expect Sea.bottom_right.share(upright, 1) == 100
  expect Sea.top_left.share(upright, 1) < 8
}

test "one with land all around it does neither, though its share isn't kept" {
  expect 45 <= Sea.lake.share(upright, each(1..=5)) < 70
}

test "with the half turn too, no seed gives 90% sea, and the median is 29%" {
  set_time_limit(120s)
  turned = Options { ..upright, poses: [:upright, :half_turn] }
  shares = List.filled_by(100, index => Sea.bottom_right.share(turned, index + 1)).sorted()
  expect shares[49] == 29 and shares[50] == 29
  expect shares[0] == 1 and shares[99] == 64
}
