// Spacing and all eight poses may only take a few times as long as neither, however large the
// sample. test/speed.sh runs this, since tests have no real clock.
import quilt { Grid, Options, Pose }
import random
import ./gravel

const most_times_slower = 5

// The runs take turns and the quickest counts, since the machine may be busy.
fn is_quick(name: Str, plain: Options, run: fn(Options)) -> Bool {
  choices = [plain, Options { ..plain, spacing: 48, poses: Pose.all }]
  var quickest = [24h, 24h]
  for _ in 0..3 {
    for index, options in choices {
      start = Clock.monotonic()
      run(options)
      quickest[index] = min(quickest[index], Clock.monotonic() - start)
    }
  }

  Console.print("{name} took {quickest[0]} with neither option, and {quickest[1]} with both.")
  quickest[1] <= quickest[0] * most_times_slower
}

fn main() -> u8 {
  var rng = random.new(1)
  swatch = gravel.paint_gravel(128, edit rng)
  extends_quickly = is_quick("Extending", Options { patch_size: 32, wrap: :both }, options => {
    _ = quilt.extend(swatch, 512, 512, options, edit rng, gravel.difference) catch e {
      panic("{e}")
    }
  })

  picture = gravel.paint_gravel(2000, edit rng)
  holes = Grid<Bool>.filled_by(2000, 2000, (x, y) => 950 <= x < 1050 and 950 <= y < 1050)
  repairs_quickly = is_quick("Repairing", Options { patch_size: 32 }, options => {
    _ = quilt.repair(picture, holes, options, edit rng, gravel.difference) catch e { panic("{e}") }
  })

  if extends_quickly and repairs_quickly { 0 } else { 1 }
}
