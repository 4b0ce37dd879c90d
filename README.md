# quilt
This package makes more of a texture. You give it a small grid of any values, such as a swatch of gravel, fabric or map, and a function that says how unlike two cells are. It makes a larger grid by laying overlapping patches of that sample, choosing each to suit what's already there, and cutting each overlap where the join shows least. It can also fill around cells that you fix, mend holes, and make an output that tiles.

## Extending a sample
Add the package to a Stet project with `stet add PATH/TO/THIS/FOLDER art/quilt`. This program extends a sample of 12 by 12 digits to a grid of 40 by 10 that tiles.

```stet
import art/quilt { Grid, Options }
import random

fn difference(a: Int, b: Int) -> u32 { u32((a - b).abs()) }

fn main() {
  sample = Grid<Int>.filled_by(12, 12, (x, y) => (x * x + 3 * y) % 10)
  options = Options { patch_size: 6, wrap: :both }
  var rng = random.new(1)
  made = quilt.extend(sample, 40, 10, options, edit rng, difference)

  for y in 0..made.grid.height { Console.print(made.grid.row(y).map(n => "{n}").join("")) }
  if made.sources.at(0, 0) is some(source) { Console.print("from {source.x}, {source.y}") }
  for seam in made.worst_seams { Console.print("{seam.mismatch} over {seam.joins.size} joins") }
}
```

It prints the new grid, where its first cell came from, and the ten worst seams.

```text
1496705223607671632398925076705298927052
4729038545830903854521258309038521250385
7052361878163236187854581632361854583618
0385694101495459410187814965694187816941
3618927434728782743410147298927410149274
6941250878152126187843470521250743472507
9274583101485459410176703854583076705830
2507816434718782743409036187816309038163
5830149667051015076732369410149632361496
8163472990374348309065692743472965694729
from 10, 7
36 over 6 joins
28 over 6 joins
22 over 7 joins
16 over 8 joins
14 over 3 joins
14 over 3 joins
12 over 6 joins
12 over 6 joins
12 over 6 joins
12 over 6 joins
```

## What's proved
A *block* is a patch-sized part of the sample, and a *candidate* is a usable block in an allowed *pose*, such as upright or mirrored. These rules are proved for every call that comes to an end without a panic:
- The output has the size that you asked for, and no cell is left empty. Each fixed cell is unchanged, and every other cell is an exact copy of its recorded source.
- No cell is copied from an excluded part of the sample, or from a hole that's being repaired.
- Each patch is a candidate. Laying it changes a cell only to what its block has there, once that's mirrored and turned.
- Each patch scores within the tolerance of the best candidate examined. Its `score` is the true sum of its differences from all the cells that were under it at the time, and its `best_score` is the true least among those candidates.
- Unless a patch is marked as crowded, it's no earlier patch's twin, and doesn't repair from nearby (see [Spacing](#spacing)). It's marked only if spacing set every candidate aside.
- Each patch examines `max_candidates` different candidates, or all of them if there are fewer. With `follow_ons` on, it examines every [follow-on](#follow-ons) as well, whatever the random numbers. Both leave out what spacing set aside, unless the patch is crowded.
- A call fails exactly when one of the five problems under [Refusals](#refusals) applies, and it names that problem.

The compiler also checks that a call uses no clock, file or other source of random numbers, apart from what your `difference` does. It isn't proved that a call ends, or that it never panics. Indexes and sums that aren't proved safe are checked at run time.

## What's only tested
**The cuts and the reported seams are only tested.** The search for the cheapest cut is proved, given a cost for each join between two cells, but working out those costs and taking the chosen cells aren't. A cut can also leave more mismatch than the true least (see [Cuts](#cuts)).

A plain model makes thousands of small quilts again, with every option. It has to agree exactly on the patches' places, overlaps and order, on each cell's recorded pose, on each cut, and on the seams.

Other tests check that:
- The same inputs and random numbers give the same result, and results that were recorded from earlier versions still come out.
- Candidates are drawn afresh and evenly for each patch, and any within the tolerance can be picked.
- Holes, and excluded cells of the sample, are never passed to `difference`. But in a repair, an excluded cell that isn't a hole stays in the output, and a patch that reaches it is compared with it like any fixed cell.
- Regular patterns have no flaw, and spacing isn't slow, within the limits below. The advice on fixed cells, regions, spacing and follow-ons is tried on examples.

## Calls
Each call also takes `options`, `edit rng` and `difference`. Your `difference` should return 0 for cells that look alike, and the same for two cells in either order. It's a whole number, so that scores and cuts are exact: scale and round any floats. For colors, the sum of the channels' squared differences works well.

| Call | What it does |
|-|-|
| `extend(sample, width, height, …)` | Makes a new grid. |
| `fill(sample, target, …)` | Fills the cells of a `Grid<T?>` that are none. The others are fixed. |
| `repair(picture, holes, …)` | Fills the cells where a `Grid<Bool>` is true, from the rest of the same picture. |

Make a `Grid` with `of_rows`, `of_cells`, `filled` or `filled_by`, and read it with `at(x, y)`, `row(y)` or `cells`.

### Options
| Option | Default | Meaning |
|-|-|-|
| `patch_size` | | The side of a patch, with its overlaps. Try three times the size of the sample's features, and well under the sample's own size. |
| `overlap` | About a quarter of that | How far a patch reaches over its neighbors on each side. It has to be under half of `patch_size`. |
| `tolerance_percent` | 10 | A patch is picked at random from the candidates that score no more than this above the best. So if one matches exactly, only an exact match is picked. |
| `max_candidates` | 2000 | How many candidates are drawn and examined for each patch, on top of any follow-ons. Each counts, even if it looks like another. Raise it for closer matches from a large sample. |
| `wrap` | `:neither` | Or `:horizontal`, `:vertical` or `:both`, for an output that tiles. |
| `excluded` | none | A `Grid<Bool>` of the sample's size, true where the sample must not be used. |
| `max_seams` | 10 | How many seams to report. |
| `poses` | `[:upright]` | The ways in which a block may be laid. `Pose.all` has all eight. |
| `spacing` | 0 | How many cells apart to keep repeats. 0 turns it off. |
| `follow_ons` | `false` | Always examines the blocks that would carry on from a patch's neighbors. |

### The result
- `grid` has the cells, `sources` has each one's position in the sample, and `poses` has its pose. The last two are none for a fixed cell.
- `worst_seams` lists seams by their total mismatch, the worst first. A seam is the whole border between two patches, or between a patch and fixed cells, and then it has no `earlier_patch`. Its `joins` are the pairs of cells along it that mismatch. To measure that, each cell is compared with what its neighbor had beside it in the sample, in that neighbor's pose, so an edge that belongs to the texture doesn't count.
- `patches` has each patch's place, source, pose, `score` and `best_score`, the number `examined`, and `is_crowded`. The source is its block's top left corner in the sample, whatever the pose.

### Refusals
A call fails with a `Problem` if the overlap is too large, a mask is the wrong size, the output has more cells than a list can hold (2^48), `poses` is empty, or no allowed pose has a patch-sized block that's free of excluded cells. A block is only needed if there's a cell to fill. Holes count as excluded, so many scattered ones can leave no block to copy.

**An output that's too large for memory isn't refused, and stops the program,** even if the request has another problem too. To survive that, make the call inside `tasks.isolated` with a `memory` limit.

## Advice and limits

### Fixed cells
In `fill` and `repair`, patches start wherever one covers the most fixed cells, and spread outward from all such places at once. **The fixed cells there are blended best,** since those patches have nothing else to match. Any other group is only met when the patches reach it, and by then they have to match their neighbors too, so it's likely to get a seam.

So fixing cells in one place can spoil the blend in another, however far away. With a patch of 32 and every candidate examined, a piece of the demo's gravel that's 10 by 10 joins with no seam. It gets one if a piece of 11 by 11 is fixed too, and has none if that's also 10 by 10.

To have patches start at every piece:
- Give the pieces the same number of cells. That's enough if each is at most `2 * overlap + 1` across and down, so that one patch covers all of it, and if no patch reaches two of them.
- Or make each at least two patches across and down, so that it fills a whole patch.
- Or first `fill` a target of that size around each piece by itself, and then fix those results in the whole target.

The patches from different pieces still have to meet, so any seams move to between them.

### Regions
**The shares of a sample's regions aren't kept,** such as how much of a map is sea. Each patch only has to suit its neighbors, so one region can take over the output or vanish from it, with no failure and perhaps no seam.

Patches spread right and down from the top left corner. So a region that runs off the sample's right or bottom edge can be entered but never left, and tends to take over. One that runs off the left or top edge can be left but not entered again, and tends to vanish. Around fixed cells, patches spread in every direction, so a region at any edge can take over that side of the output.

These are for a sample of 32 by 32 that's about 32% sea, extended to 100 by 100 with a patch of 8, for 100 seeds:

| The sample's sea | Poses | Median share of sea | Least to most |
|-|-|-|-|
| In the bottom right corner | Upright | 98% | 23% to 100% |
| In the top left corner | Upright | Under 1% | 0% to 8% |
| In the bottom right corner | Upright and the half turn | 29% | 1% to 65% |
| A lake in the middle | Upright | 55% | 47% to 69% |

What helps is a way both into each region and out of it:
- Allow `:half_turn` as well as `:upright`, or `Pose.all`, if the texture looks right that way.
- Or use a sample in which each region has others on all of its sides, like a lake or an island.

Neither sets the share, so if it matters, count the result's cells and try another seed. Follow-ons don't help, and spacing helps little.

### Poses
A block is mirrored left to right or not, and then turned clockwise. That gives `:upright`, `:quarter_turn`, `:half_turn`, `:three_quarter_turn`, `:mirrored`, `:mirrored_quarter_turn`, `:mirrored_half_turn` and `:mirrored_three_quarter_turn`. The list's order and any duplicates make no difference.

Allow the poses that your texture looks right in. A map can take all eight, but the demo's gravel is lit from the top left, and most poses would move the light. Values are copied as they are, so turn a road tile yourself, by its pose's `is_mirrored` and `quarter_turns`.

Poses share `max_candidates` between them, so raise that if the matches get worse. A patch is only oblong if it was shrunk to fit the output. For one or three quarter turns, it then takes a block with its width and height swapped.

### Spacing
Two places are *near* if their top left corners are less than `spacing` apart, both across and down, the short way around if the output wraps. Two patches are *twins* if their places are near and their blocks share more than half of their cells, in whatever poses. They aren't twins if they *coincide*, so that every shared cell lands on the same cell of the output in both.

A candidate is set aside if it would be an earlier patch's twin. In a repair, so is one whose block's own place in the picture is near, since the original still shows there. Candidates are drawn from those that remain, so one that was set aside may have beaten `best_score`. If none remains, the patch is chosen as if there were no spacing, and has `is_crowded` set, so spacing never makes a call fail.

**Start at one and a half times `patch_size`,** and raise it while you can still see repeats. Patches are about `patch_size` less two overlaps apart, so a spacing that's no more than that does little. If any patch is crowded, or `examined` falls well below what it was, then the sample is running out: lower the spacing, or use a larger sample. More poses won't make room, since a block is its own twin in any pose.

**Too large a spacing costs seams, and brings the repeats back.** Patches first have to take poor matches, and then are crowded and repeat freely. In the gravel demo, a spacing of 48 raises the average score by 4%, and one of 64 by 10%. One of 80 raises it by 35% and crowds 33 of the 1024 patches, and one that spans the output crowds nearly all.

Patches may still share up to half of a block, so some small repeats stay. In the demo, 37% of the cells have another copy of their source within 32 cells without spacing, and 5% with a spacing of 48. With all eight poses too it's 13%.

### Follow-ons
The block that comes next to a neighbor's in the sample joins it with no seam, but a draw may miss it. With `follow_ons: true`, each earlier patch that overlaps the new one's place offers a follow-on. That's the block, in the earlier patch's pose, that puts the same cells of the sample on the same cells of the output where the two overlap. Overlaps across a wrapped edge count, and a patch that overlaps the place at both ends offers one for each, or up to four if both sides wrap. Fixed cells offer none, and there's none where the block would run off the sample's edge, or has a hole or an excluded cell.

The follow-ons are examined once each, and count toward `best_score` and `examined`. They get no other favor, so one that ties is picked no more often, and spacing sets one aside like any candidate.

**Turn it on if you see seams, and there are many more candidates than `max_candidates`,** as with a large photo or all eight poses. It gains nothing if every candidate is examined already, or if patches don't overlap. Extending the demo's gravel to 384 by 384, it leaves 69% of the seams' mismatch, or 52% with eight poses, or 23% from a sample of 1000 by 1000.

**Longer stretches of the sample then show whole,** since a run of patches may copy one part of it until they reach its edge. So the result looks more like pieces of the original, and a feature that stands out is easier to recognize. Leave it off if you want the sample well shuffled. Spacing doesn't break up such a stretch, since a patch that carries on from another isn't its twin.

### Regular patterns
A pattern that repeats exactly comes out without a flaw if you keep to all of the limits below. A *repeat* is how far you go straight across, or straight down, before the whole pattern is the same again. So diagonal stripes that are 8 apart have a repeat of 8 by 8.

A patch may have only a small square of filled cells to line up with, and not the whole length of its overlap. The side of this *telling square* is `min(overlap, (patch_size + 1) / 2 - overlap)`, rounding down. With the default overlap it's just the overlap, and **it's never larger than that: a wider overlap shrinks it.**

- The telling square tells the pattern's alignments apart, wherever you put it. That is, two such squares of the pattern only look alike to your `difference` where the whole pattern lines up. Check the emptiest ones first, since two blank squares look alike.
- The output is at least as wide and as tall as that square.
- `max_candidates` is at least the number of candidates. The sample's number of cells, times the number of poses, is always enough.
- The sample has a rectangle with no excluded cell or hole that's at least a patch plus one repeat, less a cell, both ways.
- Any fixed cells belong to the pattern, and wherever a patch covers the most of them, those tell its alignment. An intact square that's two patches across is enough.
- A side that wraps is a whole number of repeats, and is longer than a patch.
- There's no spacing, and the only pose is upright. Otherwise, see below.

A square that holds a whole repeat always tells, so **a patch of four times the repeat's longer side, with the default overlap, meets the first limit for any pattern.** One dot in each repeat needs about that much. If no two cells of a repeat are alike, a square of 1 will do. Thin diagonal stripes 8 apart need a square of 4, which takes a patch of 15 or more. A patch of 8 has a square of 2, or of 1 with an overlap of 3, and most seeds then space those stripes unevenly.

**Outside these limits, a pattern can be out of step with no seam reported.** A seam only compares cells that are side by side, so a blank stretch that's too long or too short doesn't show as one, and every patch may score 0.

The default of 2000 candidates is too few for a long repeat. One of 40 by 40 cells has 1600 alignments, so about one draw in four lacks the right one, and that flaw spreads to most later patches. Raise `max_candidates`, or crop the sample. Follow-ons leave far fewer flaws, but may leave some, since a patch whose follow-ons run off the sample's edge depends on the draw again.

With several poses, the first patch may lay the pattern in any of them, unless fixed cells decide. The rest keep to it, within the other limits above, if the telling square also tells apart the poses that look different, and a side that wraps is a whole number of repeats in each pose. To keep a pattern the right way up, allow only poses that leave it looking the same.

Leave spacing at 0 for a regular pattern, since its repeats are the point. Spacing can set aside every block that lines up, and then one that doesn't is laid, without the patch being crowded. Only a sample with many repeats to spare comes through.

### Cuts
A cut counts an old join for no more than the two joins that could replace it, which is why it can miss the least mismatch. Of 100,000 small random cuts with squared differences, 0.7% did, and the worst left 2.3 times the least. With absolute differences, 0.1% did, and the worst left 1.35 times. Those aren't limits. But even with old joins counted in full, a cut is never worse than keeping every old cell, and is flawless whenever some cut would be.

## Time and memory
On one core, the gravel demo makes 512 by 512 pixels in about a second, or two with eight poses, and 4096 by 4096 in about 70 seconds and 800 MB. Its spacing adds about a sixth of that. A sample of millions of cells is several times slower. So are large patches, whose cuts take longer for each cell: for 1024 by 1024 cells of noise, with 20 candidates, a patch of 32 took under a second, one of 256 took 7 seconds and one of 512 took 33.

**While candidates are plentiful, spacing takes at most about five times as long as none,** however small the patch, and even if it spans the output. It's usually under twice as long, and takes 8 more bytes for each cell of the sample.

| Sample | Output | Patch | Spacing | Seconds | With none |
|-|-|-|-|-|-|
| The demo's gravel | 512 by 512 | 8 | 12 | 5 | 3.5 |
| The demo's gravel | 512 by 512 | 8 | 48 | 6 | 3.5 |
| Its red channel | 256 by 256 | 4 | 24 | 4.5 | 2.3 |
| 1000 by 1000 of noise | 256 by 256 | 8 | 256 | 4 | 2.3 |

It can be slower once a large sample is running out, with only a few candidates in a hundred left, since it takes many looks to find each. Repairing 100 by 100 cells of 2000 by 2000 with eight poses takes half a second with a spacing of 48, and about 8 seconds with one of 2000, which leaves none. It also weighs more if you lower `max_candidates` far below the default.

**Follow-ons** make the gravel a little faster with a patch of 32, since a good score lets other candidates be ruled out sooner. With a patch of 4, though, it took about 2.5 times as long. With an overlap of nearly half a patch, a place may have hundreds of follow-ons, however low `max_candidates` is.

## Releasing your program
The proofs here cover the demos' cells, and Int cells with any `difference` whose answer depends only on the two cells, even one that can overflow or panic. When you run `stet release` on your program, it proves them again for your own cells and `difference`, with nothing for you to write. That takes a minute or two the first time, and five or more if your `difference` has effects, such as counting or logging. The proofs rely on the claims of Stet's `random`.

## Demos and source
- `stet build demo/main.stet -o tmp/map && tmp/map` prints a map that wraps around, with its islands in every pose.
- `stet build demo/gravel.stet -o tmp/gravel && cd tmp && ./gravel` saves a swatch of 128 by 128 and a larger picture as BMP files. It uses a patch of 32 and a spacing of 48.

quilt.stet has the calls and their claims, and cut.stet has the claims about cuts. terms.stet, pose.stet and search.stet define their words. To follow the work, start at engine.stet, which lays the patches, and dealer.stet, which draws their candidates. After changing a proof, run `slow/release.sh`, which releases the example above.
