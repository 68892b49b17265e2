# Notes

## Open questions
- **What does a NaN mean in a query?** SPEC.md has NaNs stored, but doesn't say how they count. Here
  a NaN is a base with no data, as in bigWig. The mean and the maximum leave it out, and it's above
  no threshold. The other choice is that one NaN makes a whole range's mean and maximum NaN.
- **Are "the bases above a threshold" a count or positions?** Both are offered. "Above" is strict.
- **Do your depths reach 65,520, as amplicons' can?** A half float makes that infinity, and one such
  base makes the mean of any range around it infinite. Here an infinity is stored like any value. The
  other choices are to refuse it, or to have callers scale their depths.
- **Will tracks be loaded from people you don't trust?** Loading has no memory limit, and a valid 5 MB
  file of long runs takes 600 MB. The other choice is a limit that the caller passes.
- **Should an empty piece end `load`?** Here only none does, as in Stet's streams, so a source that
  ends by returning empty pieces hangs it. The other choice would refuse good files from sources that
  give an empty piece midway, as `save` does.
- **Should a record's size have its own checksum?** Here a size that's damaged upward is refused only
  after the rest of the file is in memory, and as `cut_off`. A checksum would report it at once as
  damage, but needs a new version of the layout.
- **Should a negative length fail, and not panic?** Here `append_run` takes it as the caller's mistake.
  A caller that works out gaps from an unsorted bedGraph would stop there, unless it checks first.

## Rules that must always hold
1. Every base reads back with exactly the bits that I appended, and appending never changes an
   earlier base.
2. Neighboring bases share a run when their bits are equal, and only then. So 0 and -0 stay apart,
   and so do different NaNs.
3. A chromosome's runs cover consecutive bases with no gaps or overlaps, and their lengths add up to
   its length.
4. A range's maximum, mean and bases above a threshold are what a base-by-base scan would find. A
   mean is rounded only once, to the nearest F64.
5. A range that extends past the chromosome's end is refused, and I get no partial answer.
6. A range query always ends, and never allocates or frees memory.
7. A saved track loads back exactly, and a damaged or cut-off file is refused.

## Other rules
- The maximum of 0 and -0 is 0, but 0 isn't above a threshold of -0. Nothing is above a NaN.
- A mean whose sum is zero is 0, even if every base is -0.
- A range that has both infinities has a mean of NaN.
- An empty range is allowed anywhere from base 0 to the chromosome's end.
- A run of length 0 adds nothing, whether it's appended or in a file. Equal neighbors in a file merge.
- A chromosome's name is any text, and is compared exactly. Chromosomes are saved in the order in
  which they were added, including empty ones.
- Two tracks are `==` if they have the same chromosomes under the same names, in any order.
- An empty file is refused as cut off.
- A file is refused if it names a chromosome twice, or has bytes after its end.
