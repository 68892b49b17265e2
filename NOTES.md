# Notes

## Rules that must always hold
1. Every base reads back with exactly the bits that I appended, and appending never changes an
   earlier base.
2. Neighboring bases share a run when their bits are equal, and only then. So 0 and -0 stay apart,
   and so do different NaNs.
3. A chromosome's runs cover consecutive bases with no gaps or overlaps, and their lengths add up to
   its length.
4. A range's maximum, mean, median and bases above a threshold are what I'd find by listing its bases
   and leaving out the NaNs. A mean is rounded only once, to the nearest F64, and a median is the
   middle of that list in order of size.
5. A range that extends past the chromosome's end is refused, and I get no partial answer.
6. A range query always ends, and never allocates or frees memory.
7. A saved track loads back exactly, and a damaged or cut-off file is refused.
8. If I write a track as bedGraph and read it back with its sizes and the same gap value (any, if I
   gave none), every base has the same bits, except that a NaN may become another NaN.
9. However bedGraph text is split into pieces, I get the same track or the same refusal.
10. No text crashes the bedGraph reader, and a refusal gives no partial track.
11. bedGraph text that has a CR with no LF after it is always refused. Such a CR makes its line
    malformed, even one that would be skipped.
12. Putting a byte order mark before text that doesn't begin with one changes neither the track nor
    the refusal. Any other mark that begins a line's first field makes that line malformed.

## Other rules
These are the ones that neither SPEC.md nor README.md gives.

Tracks and queries:
- A chromosome's name is any text. Chromosomes stay in the order in which they were added, and empty
  ones are saved too.
- Two tracks are `==` if they have the same chromosomes under the same names, in any order.
- A run of length 0 adds nothing, whether it's appended or in a file.
- An empty range is allowed anywhere from base 0 to the chromosome's end.
- The maximum of 0 and -0 is 0, but 0 isn't above a threshold of -0. Nothing is above a NaN.
- A mean whose sum is zero is 0, even if every base is -0.

Binary files:
- Equal neighbors in a file are accepted, and merge.
- A file is refused if it names a chromosome twice. An empty file is refused as cut off.

Reading bedGraph:
- A line has a name, a start, an end and a value, with one or more tabs or spaces between them. Those
  before the first field or after the last are ignored. The last line needs no ending.
- A line is skipped if it has no fields, or its first begins with `#` or is exactly `browser`. So is
  one whose first field is exactly `track`, if it comes before the data. The rest of a skipped line
  needn't be UTF-8.
- A line that has the gap value is data like any other, both for the order and for a later `track` line.
- A name is UTF-8, and may hold a byte order mark after its first character.
- Start and end are decimal digits, start is less than end, and end is at most 2^63 - 1.
- A value is a decimal number with an optional sign, point and exponent, such as `.5` or `+5.E-1`, or
  `nan`, `-nan`, `inf` or `-inf` in any case. `+inf` and `infinity` are malformed.
- A number is rounded to the nearest F64 and then to the nearest half float, with ties to even. One
  that would become infinite, of either sign, is too large, and one that becomes zero keeps its sign.
- `nan` has the bits 0x7e00, and `-nan` has 0xfe00. A gap has exactly the gap value's bits, even a NaN's.
- Chromosomes may be interleaved, but no line may start before the end of its chromosome's last one.
- Without sizes, chromosomes come in order of first appearance. An empty list of sizes allows none.
- A refusal's line number counts every line, from 1. A line with several faults gets the first of:
  malformed, value too large, out of order, not in the sizes, past the end, second track.

Writing bedGraph:
- Lines have single tabs and end in LF, and there's no header.
- Only runs with exactly the gap value's bits are left out, unless it's a NaN, when every NaN is.
- A value has the fewest decimal places that read back as the same bits, and no exponent. Of those
  it's the nearest, and a tie goes to the even last digit. The others are `-0`, `inf`, `-inf` and `nan`.
- A bad name is refused even if its chromosome would have no lines. The refusal names the first such
  chromosome.
