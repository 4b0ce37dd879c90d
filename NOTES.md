# Notes

## Open questions about the spec
None.

## Rules that must always hold
1. A cell that I fixed never changes. Every other cell gets filled, with an exact copy of the sample's cell at its recorded source, in every pose.
2. A part of the sample that I excluded is never copied or compared, in any pose. But in a repair, an excluded cell that isn't a hole stays in the output, and may be compared there like any fixed cell.
3. Each patch scores within my tolerance of the best candidate that was examined for its place.
4. Each overlap is cut where the mismatch is least, across the edges of a wraparound output too, given that an old join counts for no more than the two joins that could replace it.
5. The seams that I'm told of are the worst that are left.
6. The same inputs and the same random numbers give me the same result, in later versions too, whatever options they add.
7. Unless a patch is marked as crowded, it's no earlier patch's twin, and doesn't repair from nearby. It's marked only if no candidate remained, follow-ons included.
8. With `follow_ons` on, a follow-on is never missed through the luck of the draw.
9. Whatever is proved here is also proved in my program, with nothing for me to add, even if my difference can overflow.
10. While candidates are plentiful, spacing takes at most about five times as long as none, however small the patch and however large the spacing.
11. Within the limits that README.md gives, a regular pattern has no flaw.

## Other rules that a user would notice
- If a request has several problems, too many cells is reported first, then the overlap and the masks, then an empty list of poses, and no room for a patch last. `repair` checks the masks before the overlap, and the other calls check the overlap first.
- The refusal for lack of room gives the patch's size in the output, even if every allowed pose would turn its block.
- An output with no cells succeeds, however long its other side is. Its options are still checked, as are those of any output with nothing to fill.
- The default overlap is the whole number nearest to a quarter of the patch, and a tie rounds down.
- A patch is shrunk to fit a smaller output, so a sample of one row can make an output of one row. Along a side that wraps, it's at least one cell shorter than the output, and its overlap shrinks in proportion, rounding down.
- A side of one cell doesn't wrap. One of two or three does, but its patches are too short to overlap across it, so some are picked blind and even a regular pattern gets flaws, which are reported as seams.
- A usable strip of the sample that's narrower than a patch is never copied.
- Where keeping an earlier patch's cell and taking the new one's cost the same, the new one's is taken.
- A join between two fixed cells is never a seam. In any other join, if a cell is fixed, or its neighbor in the sample is missing or excluded, the other comparison counts twice. If neither can be made, the two cells' own difference counts twice.
- Of two seams with the same mismatch, the one that starts first in reading order is listed first.
- Spacing and follow-ons go by an earlier patch's place and block alone, even if it's crowded, took none of the cells there or has since been covered over.
