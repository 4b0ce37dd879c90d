# Notes

## Open questions about the spec
None.

## Rules that must always hold
1. Every cell that was made for me is an exact copy of the sample's cell at its recorded source, in every pose.
2. A cell that I fixed never changes, and every other cell gets filled.
3. A part of the sample that I excluded is never copied or compared, in any pose. But in a repair, an excluded cell that isn't a hole stays in the output, and may be compared there like any fixed cell.
4. Each patch scores within my tolerance of the best candidate that was examined for its place.
5. Each overlap is cut where the mismatch is least, across the edges of a wraparound output too, given that an old join counts for no more than the two joins that could replace it.
6. The seams that I'm told of are the worst that are left.
7. The same inputs and the same random numbers give me the same result, in later versions too.
8. Unless a patch is marked as crowded, it's no earlier patch's twin, and doesn't repair from nearby. It's marked only if no candidate remained.
9. With `follow_ons` on, a follow-on is never missed through the luck of the draw.
10. With it off, every result is what it was before there was such an option.
11. Whatever is proved here is also proved in my program, with nothing for me to add, even if my difference can overflow.
12. While candidates are plentiful, spacing takes at most about five times as long as none, however small the patch and however large the spacing.
13. Within the limits that README.md gives, a regular pattern has no flaw.

## Other rules that a user would notice
- The tolerance is a percentage above the best score. So when an examined candidate matches exactly, only an exact match can be chosen.
- A difference is a whole number, a u32, so that scores and cuts are exact. A caller with floats scales and rounds them.
- One seam is the whole border between two patches, or between a patch and the fixed cells. The worst is the one whose mismatch adds up to the most.
- An output has no size limit short of what a list can hold, so one that's too large for memory stops the program.
- A patch is shrunk to fit a smaller output, so a sample of one row can make an output of one row. Along an axis that wraps, it's at least one cell shorter than the output, and its overlap shrinks in proportion, rounding down.
- An axis that's one cell long doesn't wrap.
- A wrapped side of two or three cells is accepted. Its patches are too short to overlap across it, so some are picked blind and even a regular pattern gets flaws, which are reported as seams.
- Only whole blocks with no excluded cell are used, so a usable strip that's narrower than a patch is never copied.
- An output with nothing to fill succeeds, however small the sample is, and so does one with no cells, however long its other side is. Its options are still checked.
- If a request has several problems, too many cells is reported first, then the overlap and the masks, then an empty list of poses, and no room for a patch last. `repair` checks the masks before the overlap, and the other calls check the overlap first.
- The default overlap is the whole number nearest to a quarter of the patch, and a tie rounds down.
- Where keeping an earlier patch's cell and taking the new one's cost the same, the new one's is taken.
- A join between two fixed cells is never a seam.
- Where a cell is fixed, or its neighbor in the sample is missing or excluded, a join's other comparison counts twice. If neither can be made, the two cells' own difference counts twice.
- Of two seams with the same mismatch, the one that starts first in reading order is listed first.
- Each pair of a block and a pose counts as one candidate, even if it looks like another.
- The refusal for lack of room gives the patch's size in the output, even if every allowed pose would turn its block.
- Spacing counts every earlier patch, even one that's crowded or has since been covered over.
- With spacing, the best score and the number examined are about the follow-ons and drawn candidates that remained, so one that was set aside may have scored better.
- An earlier patch offers a follow-on by its place alone, even if it's crowded or took none of the cells there. If both sides wrap, it may offer up to four.
- A patch isn't crowded while a follow-on remains. A crowded patch examines all of its follow-ons, as if there were no spacing.
