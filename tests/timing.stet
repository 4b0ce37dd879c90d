// Spacing may only take a few times as long as none, however small the patch, and with all eight
// poses too, however large the sample. Follow-ons may take twice as long as none. test/speed.sh
// runs this, since tests have no real clock.
import quilt { Grid, Options, Pose }
import random
import /demo/gravel

fn spaced_and_posed(plain: Options) -> Options { Options { ..plain, spacing: 48, poses: Pose.all } }

// The runs take turns and the quickest counts, since the machine may be busy.
fn is_quick(
  name: Str,
  plain: Options,
  changed: Options,
  most_times_slower: Int,
  run: fn(Options),
) -> Bool {
  choices = [plain, changed]
  var quickest = [24h, 24h]
  for _ in 0..3 {
    for index, options in choices {
      start = Clock.monotonic()
      run(options)
      quickest[index] = min(quickest[index], Clock.monotonic() - start)
    }
  }

  Console.print("{name} took {quickest[1]}, against {quickest[0]} without.")
  quickest[1] <= quickest[0] * most_times_slower
}

fn extend(swatch: Grid<gravel.Color>, side: Size, options: Options, edit rng: random.Rng) {
  _ = quilt.extend(swatch, side, side, options, edit rng, gravel.difference) catch e {
    panic("{e}")
  }
}

fn distance(a: Int, b: Int) -> u32 { u32((a - b).abs()) }

// Times a fill with its spacing and without. The limit only holds while candidates are plentiful.
fn spaces_quickly<T: Owned + Copy>(
  name: Str,
  sample: Grid<T>,
  target: Grid<T?>,
  spaced: Options,
  difference: fn(T, T) -> u32,
) -> Bool {
  title = "{name} with a patch of {spaced.patch_size} and a spacing of {spaced.spacing}"
  is_quick(title, Options { ..spaced, spacing: 0 }, spaced, 5, options => {
    var rng = random.new(1)
    made = quilt.fill(sample, target, options, edit rng, difference) catch e { panic("{e}") }
    if made.patches.any(patch => patch.is_crowded or patch.examined < options.max_candidates) {
      panic("the sample ran out")
    }
  })
}

fn blank<T: Owned + Copy>(side: Size) -> Grid<T?> { Grid<T?>.filled(side, side, none) }

// Thousands of candidates are drawn, so that any work for each candidate shows.
fn spaces_quickly_with_default_candidates(swatch: Grid<gravel.Color>, noise: Grid<Int>) -> Bool {
  red = swatch.map(color => Int(color.red))
  small = Options { patch_size: 8, spacing: 48 }
  verdicts = [
    spaces_quickly("Gravel", swatch, blank<gravel.Color>(128), small, gravel.difference),
    spaces_quickly("Red", red, blank<Int>(64), Options { patch_size: 4, spacing: 24 }, distance),
    spaces_quickly("Noise", noise, blank<Int>(160), Options { ..small, spacing: 256 }, distance),
  ]
  not verdicts.has(false)
}

// Few candidates are drawn, so that any work for each near patch shows, even if it's only done once
// for each place. Patches that spread from the middle are laid on two sides by turns.
fn spaces_quickly_with_few_candidates(noise: Grid<Int>) -> Bool {
  var verdicts = List<Bool>()
  for (patch_size, side) in [(1, 80), (2, 160), (3, 80), (6, 160), (12, 240)] {
    spanning = Options { patch_size, spacing: side, max_candidates: 50 }
    verdicts.push(spaces_quickly("From a corner", noise, blank<Int>(side), spanning, distance))

    var seeded = blank<Int>(side)
    seeded.set(side / 2, side / 2, 0)
    partial = Options { patch_size, spacing: side / 3, max_candidates: 150, wrap: :both }
    verdicts.push(spaces_quickly("From the middle", noise, seeded, partial, distance))
  }

  wide = Options { patch_size: 9, overlap: 4, spacing: 13, max_candidates: 500 }
  verdicts.push(spaces_quickly("A wide overlap", noise, blank<Int>(40), wide, distance))

  strip = Grid<Int?>.filled(16_000, 2, none)
  turned = Options { patch_size: 4, spacing: 8000, max_candidates: 50, poses: Pose.all }
  spaces_quickly("A strip", noise, strip, turned, distance) and not verdicts.has(false)
}

fn main() -> u8 {
  var rng = random.new(1)
  swatch = gravel.paint_gravel(128, edit rng)
  (plain, tiling) = (Options { patch_size: 32 }, Options { patch_size: 32, wrap: :both })
  extends_quickly = is_quick(
    "Extending with spacing and poses",
    tiling,
    spaced_and_posed(tiling),
    5,
    options => extend(swatch, 512, options, edit rng),
  )
  following = Options { ..plain, follow_ons: true }
  follows_quickly = is_quick(
    "Extending with follow-ons",
    plain,
    following,
    2,
    options => extend(swatch, 384, options, edit rng),
  )

  picture = gravel.paint_gravel(2000, edit rng)
  holes = Grid<Bool>.filled_by(2000, 2000, (x, y) => 950 <= x < 1050 and 950 <= y < 1050)
  repairs_quickly = is_quick(
    "Repairing with spacing and poses",
    plain,
    spaced_and_posed(plain),
    5,
    options => {
      _ = quilt.repair(picture, holes, options, edit rng, gravel.difference) catch e {
        panic("{e}")
      }
    },
  )

  noise = Grid<Int>.filled_by(1000, 1000, (_, _) => rng.below(256))
  verdicts = [
    extends_quickly,
    follows_quickly,
    repairs_quickly,
    spaces_quickly_with_default_candidates(swatch, noise),
    spaces_quickly_with_few_candidates(noise),
  ]
  if verdicts.has(false) { 1 } else { 0 }
}
