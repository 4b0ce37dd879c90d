# Notes

## Open questions about the spec
- **What is "the stated tolerance"?** It's taken to be a percentage above the best score. So when some candidate matches exactly, only an exact match can be chosen.
- **What is one seam?** It's taken to be the whole border between two patches, or between a patch and the fixed cells. The worst is the one whose mismatch adds up to the most.
- **What kind of number is a difference?** It's taken to be a whole number, a u32, so that scores and cuts are exact. A caller with floats scales and rounds them.

## Rules that must always hold
1. Every cell that was made for me is an exact copy of the sample's cell at its recorded source.
2. A cell that I fixed never changes, and every other cell gets filled.
3. A part of the sample that I excluded is never used: it isn't copied, and it isn't compared.
4. Each patch scores within my tolerance of the best candidate that was examined for its place.
5. Each overlap is cut where the mismatch is least, across the edges of a wraparound output too.
6. The seams that I'm told of are the worst that are left.
7. The same inputs and the same random numbers give me the same result.
