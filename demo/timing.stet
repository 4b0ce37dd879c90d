// Spacing and all eight poses may only take a few times as long as neither, however large the
// sample, and follow-ons only twice as long as none. test/speed.sh runs this, since tests have no
// real clock.
import quilt { Grid, Options, Pose }
import random
import ./gravel

fn spaced_and_posed(plain: Options) -> Options { Options { ..plain, spacing: 48, poses: Pose.all } }

// The runs take turns and the quickest counts, since the machine may be busy.
fn is_quick(
  name: Str,
  plain: Options,
  changed: Options,
  most_times_slower: Int,
  run: fn(Options),
) -> Bool {
  choices = [plain, changed]
  var quickest = [24h, 24h]
  for _ in 0..3 {
    for index, options in choices {
      start = Clock.monotonic()
      run(options)
      quickest[index] = min(quickest[index], Clock.monotonic() - start)
    }
  }

  Console.print("{name} took {quickest[1]}, against {quickest[0]} without.")
  quickest[1] <= quickest[0] * most_times_slower
}

fn extend(swatch: Grid<gravel.Color>, side: Size, options: Options, edit rng: random.Rng) {
  _ = quilt.extend(swatch, side, side, options, edit rng, gravel.difference) catch e {
    panic("{e}")
  }
}

fn main() -> u8 {
  var rng = random.new(1)
  swatch = gravel.paint_gravel(128, edit rng)
  (plain, tiling) = (Options { patch_size: 32 }, Options { patch_size: 32, wrap: :both })
  extends_quickly = is_quick(
    "Extending with spacing and poses",
    tiling,
    spaced_and_posed(tiling),
    5,
    options => extend(swatch, 512, options, edit rng),
  )
  following = Options { ..plain, follow_ons: true }
  follows_quickly = is_quick(
    "Extending with follow-ons",
    plain,
    following,
    2,
    options => extend(swatch, 384, options, edit rng),
  )

  picture = gravel.paint_gravel(2000, edit rng)
  holes = Grid<Bool>.filled_by(2000, 2000, (x, y) => 950 <= x < 1050 and 950 <= y < 1050)
  repairs_quickly = is_quick(
    "Repairing with spacing and poses",
    plain,
    spaced_and_posed(plain),
    5,
    options => {
      _ = quilt.repair(picture, holes, options, edit rng, gravel.difference) catch e {
        panic("{e}")
      }
    },
  )

  if extends_quickly and follows_quickly and repairs_quickly { 0 } else { 1 }
}
