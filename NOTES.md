# Notes

## Open questions about the spec
- **Is a cut that's nearly always the least good enough?** Rule 5 isn't kept exactly. A minimum cut can't count an old join for more than the two joins that could replace it, which happens with squared differences, or beside an edge or an excluded cell of the sample. The cut may then keep an old join that was worth covering. An exact search would take time that can double with each such join, so the fast one is kept. README.md has how often it matters, and by how much.
- **May a repair blend into an excluded cell?** Such a cell is both a part of the sample that's "never used" and a fixed cell of the output. It's never copied, but a patch that reaches it is compared with it there. Otherwise, excluding all but one area to copy from would leave nothing to match the hole with. Rule 3 is read as being about the sample alone.
- **Should every group of fixed cells start its own patches?** Only the places that cover the most do, since patches that start from a stray cell put a regular pattern out of step. The price is that a smaller group blends in less well: on gravel with four groups, the mismatch along them was about a third higher. An option could offer both.
- **Should a wrapped side of two or three cells be refused?** Its patches are too short to overlap across it, so some are picked blind and even a regular pattern gets flaws. It's accepted, and the seams are reported.
- **Should an output have a size limit?** The spec gives none, so one that's too large for memory stops the program. An option for the most cells could refuse it.
- **What is "the stated tolerance"?** It's taken to be a percentage above the best score. So when some candidate matches exactly, only an exact match can be chosen.
- **What is one seam?** It's taken to be the whole border between two patches, or between a patch and the fixed cells. The worst is the one whose mismatch adds up to the most.
- **What kind of number is a difference?** It's taken to be a whole number, a u32, so that scores and cuts are exact. A caller with floats scales and rounds them.

## Rules that must always hold
1. Every cell that was made for me is an exact copy of the sample's cell at its recorded source.
2. A cell that I fixed never changes, and every other cell gets filled.
3. A part of the sample that I excluded is never used: it isn't copied, and it isn't compared.
4. Each patch scores within my tolerance of the best candidate that was examined for its place.
5. Each overlap is cut where the mismatch is least, across the edges of a wraparound output too.
6. The seams that I'm told of are the worst that are left.
7. The same inputs and the same random numbers give me the same result.

## Other rules that a user would notice
- A patch is shrunk to fit a smaller output, so a sample of one row can make an output of one row. Along an axis that wraps, it's at least one cell shorter than the output, and its overlap shrinks in proportion, rounding down.
- An axis that's one cell long doesn't wrap.
- Only whole blocks with no excluded cell are used, so a usable strip that's narrower than a patch is never copied.
- An output with nothing to fill succeeds, however small the sample is, and so does one with no cells, however long its other side is. Its options are still checked.
- If a request has several problems, too many cells is reported first and no room for a patch last. Between those, `repair` checks the masks before the overlap, and the other calls check the overlap first.
- The default overlap is the whole number nearest to a quarter of the patch, and a tie rounds down.
- Patches spread outward from the places where one covers the most fixed cells, or from the top left corner if there are none. A smaller group of fixed cells is blended in when they reach it.
- Where keeping an earlier patch's cell and taking the new one's cost the same, the new one's is taken.
- A join between two fixed cells is never a seam.
- Where a cell is fixed, or its neighbor in the sample is missing or excluded, a join's other comparison counts twice. If neither can be made, the two cells' own difference counts twice.
- Of two seams with the same mismatch, the one that starts first in reading order is listed first.
