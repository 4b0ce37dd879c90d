# Reviews

## 2027-01-07, of 46eebea
Two bugs, both seen from a separate program that added the package as README.md says.

### Bugs
**1. A program that copies README.md's example can't be released.**
- Input: `stet new DIR tool`, then `stet add` this package as `art/quilt`. Remove the starter's sample code and tests, put README.md's example in src/main.stet, and run `stet release`.
- Right answer: a release. SPEC.md asks for "a package that other programs import", and this is the package's own example.
- What happened: after about 100 seconds, `release: FAILED: the claim at deps/art.quilt/quilt.stet:380 isn't proved`, and nothing was released. It did so in three fresh projects, and `stet prove --thorough` fails there too. `stet run` and `stet build` work, so a user only finds out when they come to ship.
- With Int cells, the example's `u32((a - b).abs())` fails like that, and `u32((a - b) * (a - b))` fails at proofs/quilt.stet:67. These do release: Int cells with `if a == b { 0 } else { 1 }` or `u32(min((i128(a) - b).abs(), 1000000))`, small programs with u8, F64 and Text cells, and both demos.

**2. Diagonal stripes come out unevenly spaced within README.md's limits for a flawless pattern, sometimes with no seam reported.**
- Input: a sample of 20 by 20 that's 1 where `(x + y) % 8 == 0` and 0 elsewhere. Extend it to 32 by 32 with `Options { patch_size: 8 }`, the absolute difference and `random.new(14)`.
- Right answer: a stripe every 8 cells. The limits under "Regular patterns" are met: all 169 candidates are examined, the sample is large enough, and the overlap is wide enough, since any strip of 2 by 8 or 8 by 2 tells the alignment.
- What happened: the top row is `.......#........#......#.......#`, with stripes 9, 7 and 8 apart, and `worst_seams` is empty. With seed 1 the stripes break too, and seams are reported.
- Of seeds 1 to 100, 69 are wrong, and 14 of those report no seam. It's much the same with `follow_ons`, or with `wrap: :both`. The widest overlap, 3, makes it worse: 91 are wrong, and 85 of those report no seam.
- Stripes 30 apart, from 66 by 66 to 120 by 120 with a patch of 32, have seams for 16 of 40 seeds. A patch of one and a half repeats or more came out right for the stripes that are 8 apart.

### Known gaps, for the owner to decide
README.md or NOTES.md names each of these. I tried them, and they could hurt a user.
- **Too large a spacing can take minutes,** and a user who wants no repeats at all will ask for one. From 1000 by 1000 of noise to 512 by 512 with a patch of 8, a spacing that spans the output hadn't finished in 150 seconds, against 24 without it. Repairing 400 by 400 of that sample with a patch of 32 and eight poses took 76 seconds with a spacing of 1000, against 15. Four runs shared the machine.
- **An output that's too large for memory stops the caller's program.** 2^24 by 2^24 exits with "ran out of memory", even with an overlap that should be refused.
- **Excluded cells can steer a repair,** though SPEC.md says that they're "never used". Changing only the excluded cells around a hole changed what was copied into it. Someone who excludes a logo beside a hole gets a fill that's matched to the logo.
- **A cut can miss the least mismatch.** Two cells whose old join costs 10, where replacing one costs 3, are both kept if the two joins that could replace it cost 1 each.
- **Regular patterns get flaws** with the default number of candidates and a long repeat (179 of 256 patches, or 4 with `follow_ons`), with spacing (6 of 36, none marked as crowded), and on a wrapped side of two or three cells (about 70% of seeds).
- **Scattered holes leave nothing to copy.** With 2% of a picture's cells marked at random, as for dust, a repair with a patch of 32 is refused for lack of room.

### Tried, with nothing found
- 6,000 random calls of all three kinds, against a separate model of poses, twins, crowding, follow-ons, the number examined, sources and every reported join. They had empty and one-cell sides, masks, every wrap, many ties, and the largest options and differences.
- 4,000 fills of a known pattern whose every cell tells its alignment, around scattered fixed cells. The ticket's cases 1 to 3, for 1,000 seeds each.
- Cells that are optionals, floats with NaN, Texts, records, arrays and Bools. Both demos, with the gravel down to one pixel.
- Times for flat, smooth, sparse, striped and noisy samples with patches of 32 to 256, for overlaps of nearly half a patch, and for outputs of a million cells by one.

## 2027-01-07, of f3b2069
One new bug. The code hasn't changed since the review above, so its two bugs are still open. I tried the first again, and it fails as described.

### Bugs
**3. With a small patch, a moderate spacing turns seconds into minutes, though the sample isn't running out.**
- Input: `var rng = random.new(1)`, and the gravel demo's `paint_gravel(128, edit rng)` and `difference`. Extend it to 512 by 512 with `Options { patch_size: 8, spacing: 48 }`. That's the demo's own spacing, with a smaller patch.
- Right answer: a result in seconds. It takes 5 without spacing, and with a patch of 32 that spacing takes under twice as long as none. README.md says to raise the spacing while repeats show, and that it's too large if a patch is crowded or `examined` falls. It puts the extra time down to few candidates remaining, or to a spacing that spans the output.
- What happened: it took 258 seconds, over 50 times as long. Neither warning sign showed: no patch was crowded, and each examined the full 2000. The scores were only 7% higher, so it's a spacing that a user would want.
- A spacing of 24 takes 88 seconds, and README.md's starting value, 12, takes 29. A swatch of 1000 by 1000, with candidates to spare, takes 74 seconds with 48, against 10 with none. With one channel of the gravel, a patch of 4 and a spacing of 24 took 282 seconds for only 256 by 256, against 3. Up to three runs shared four cores.
- This isn't the gap that's listed above, where the spacing spans the output or the picture.

### Gaps, for the owner to decide
Neither breaks a stated rule, but each could hurt a user.
- **A map with a coast can come out blank, with no warning.** No page mentions this. Take a sample of 32 by 32 that's 0 (sea) where `x + y >= 38`, and `1 + (x * x + 3 * y * y + x * y) % 7` elsewhere, so it's 32% sea. Extend it to 100 by 100 with `Options { patch_size: 8 }` and the absolute difference. With seed 1 every cell is sea, and 80 of seeds 1 to 100 give at least 90% sea. With the sea in the opposite corner (`x + y <= 24`), the median is under 1%. Follow-ons don't help and a spacing of 12 helps little, but all eight poses bring it to about a quarter.
- **Fixing more cells in one place spoils the blend in another.** NOTES.md says that a smaller group is blended "less well", and README.md doesn't say so. In a target of 192 by 192, a fixed 10 by 10 piece of the gravel joined its surroundings with no mismatch for 8 of 8 seeds, with a patch of 32 and every candidate examined. With an 11 by 11 piece fixed 100 cells away, it had a seam for all 8. With two pieces of 10 by 10, it again had none.

### Tried, with nothing found
- 6,000 extends and fills of known patterns whose cells all differ within a repeat, with random sets of poses, narrow outputs, every wrap, follow-ons, and one fixed piece in any allowed pose. None was refused or reported a seam.
- Callers: README.md's advice on `tasks.isolated` with a memory limit, a CPU limit, four calls at once, and a `difference` that counts and logs. A web page builds with the package, and its test gets the native result, with differences near the top of a u32. There was no browser to run it in. `stet release` of the package itself passes.
- Follow-ons on against off, with wraps, spacing, poses, few candidates, uneven lighting and a repair. On average they always left less mismatch. Tolerances from 0 to 4 billion.
- Strips of 1, 2 and 32 rows with patches of 2048 to 8192, outputs barely larger than a patch of 256 or 512, and 300 specks repaired in a picture of 4000 by 3000.
- The gravel demo with bad arguments, with a folder in its file's way, and at 4096, which took 129 seconds and 802 MB and has only the swatch's colors.
