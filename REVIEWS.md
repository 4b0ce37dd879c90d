# Reviews

## 2027-01-07, of 46eebea
Two bugs, both seen from a separate program that added the package as README.md says.

### Bugs
**1. A program that copies README.md's example can't be released.**
- Input: `stet new DIR tool`, then `stet add` this package as `art/quilt`. Remove the starter's sample code and tests, put README.md's example in src/main.stet, and run `stet release`.
- Right answer: a release. SPEC.md asks for "a package that other programs import", and this is the package's own example.
- What happened: after about 100 seconds, `release: FAILED: the claim at deps/art.quilt/quilt.stet:380 isn't proved`, and nothing was released. It did so in three fresh projects, and `stet prove --thorough` fails there too. `stet run` and `stet build` work, so a user only finds out when they come to ship.
- With Int cells, the example's `u32((a - b).abs())` fails like that, and `u32((a - b) * (a - b))` fails at proofs/quilt.stet:67. These do release: Int cells with `if a == b { 0 } else { 1 }` or `u32(min((i128(a) - b).abs(), 1000000))`, small programs with u8, F64 and Text cells, and both demos.

**2. Diagonal stripes come out unevenly spaced within README.md's limits for a flawless pattern, sometimes with no seam reported.**
- Input: a sample of 20 by 20 that's 1 where `(x + y) % 8 == 0` and 0 elsewhere. Extend it to 32 by 32 with `Options { patch_size: 8 }`, the absolute difference and `random.new(14)`.
- Right answer: a stripe every 8 cells. The limits under "Regular patterns" are met: all 169 candidates are examined, the sample is large enough, and the overlap is wide enough, since any strip of 2 by 8 or 8 by 2 tells the alignment.
- What happened: the top row is `.......#........#......#.......#`, with stripes 9, 7 and 8 apart, and `worst_seams` is empty. With seed 1 the stripes break too, and seams are reported.
- Of seeds 1 to 100, 69 are wrong, and 14 of those report no seam. It's much the same with `follow_ons`, or with `wrap: :both`. The widest overlap, 3, makes it worse: 91 are wrong, and 85 of those report no seam.
- Stripes 30 apart, from 66 by 66 to 120 by 120 with a patch of 32, have seams for 16 of 40 seeds. A patch of one and a half repeats or more came out right for the stripes that are 8 apart.

### Known gaps, for the owner to decide
README.md or NOTES.md names each of these. I tried them, and they could hurt a user.
- **Too large a spacing can take minutes,** and a user who wants no repeats at all will ask for one. From 1000 by 1000 of noise to 512 by 512 with a patch of 8, a spacing that spans the output hadn't finished in 150 seconds, against 24 without it. Repairing 400 by 400 of that sample with a patch of 32 and eight poses took 76 seconds with a spacing of 1000, against 15. Four runs shared the machine.
- **An output that's too large for memory stops the caller's program.** 2^24 by 2^24 exits with "ran out of memory", even with an overlap that should be refused.
- **Excluded cells can steer a repair,** though SPEC.md says that they're "never used". Changing only the excluded cells around a hole changed what was copied into it. Someone who excludes a logo beside a hole gets a fill that's matched to the logo.
- **A cut can miss the least mismatch.** Two cells whose old join costs 10, where replacing one costs 3, are both kept if the two joins that could replace it cost 1 each.
- **Regular patterns get flaws** with the default number of candidates and a long repeat (179 of 256 patches, or 4 with `follow_ons`), with spacing (6 of 36, none marked as crowded), and on a wrapped side of two or three cells (about 70% of seeds).
- **Scattered holes leave nothing to copy.** With 2% of a picture's cells marked at random, as for dust, a repair with a patch of 32 is refused for lack of room.

### Tried, with nothing found
- 6,000 random calls of all three kinds, against a separate model of poses, twins, crowding, follow-ons, the number examined, sources and every reported join. They had empty and one-cell sides, masks, every wrap, many ties, and the largest options and differences.
- 4,000 fills of a known pattern whose every cell tells its alignment, around scattered fixed cells. The ticket's cases 1 to 3, for 1,000 seeds each.
- Cells that are optionals, floats with NaN, Texts, records, arrays and Bools. Both demos, with the gravel down to one pixel.
- Times for flat, smooth, sparse, striped and noisy samples with patches of 32 to 256, for overlaps of nearly half a patch, and for outputs of a million cells by one.
