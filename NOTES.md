# Notes

## Open questions
- **What does a NaN mean in a query?** SPEC.md has NaNs stored, but doesn't say how they count. Here
  a NaN is a base with no data, as in bigWig. The mean and the maximum leave it out, and it's above
  no threshold. The other choice is that one NaN makes a whole range's mean and maximum NaN.
- **Are "the bases above a threshold" a count or positions?** Both are offered. "Above" is strict.

## Rules that must always hold
1. Every base reads back with exactly the bits that I appended, and appending never changes an
   earlier base.
2. Neighboring bases share a run when their bits are equal, and only then. So 0 and -0 stay apart,
   and so do different NaNs.
3. A chromosome's runs cover consecutive bases with no gaps or overlaps, and their lengths add up to
   its length.
4. A range's maximum, mean and bases above a threshold are what a base-by-base scan would find.
5. A range that extends past the chromosome's end is refused, and I get no partial answer.
6. A range query never allocates or frees memory.
7. A saved track loads back exactly, and a damaged or cut-off file is refused.
