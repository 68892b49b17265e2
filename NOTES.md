# Notes

## Open questions
None.

## Rules that must always hold
1. Every base reads back with exactly the bits that I appended, and appending never changes an
   earlier base.
2. Neighboring bases share a run when their bits are equal, and only then. So 0 and -0 stay apart,
   and so do different NaNs.
3. A chromosome's runs cover consecutive bases with no gaps or overlaps, and their lengths add up to
   its length.
4. A range's maximum, mean and bases above a threshold are what a base-by-base scan would find. A
   mean is rounded only once, to the nearest F64.
5. A range that extends past the chromosome's end is refused, and I get no partial answer.
6. A range query always ends, and never allocates or frees memory.
7. A saved track loads back exactly, and a damaged or cut-off file is refused.
8. If I write a track as bedGraph and read it back with its sizes and the same gap value (any, if I
   gave none), every base has the same bits, except that a NaN may become another NaN.
9. However bedGraph text is split into pieces, I get the same track or the same refusal.
10. No text crashes the bedGraph reader, and a refusal gives no partial track.
11. A range's median is what I'd get by listing its bases, leaving out the NaNs, and taking the middle
    in order of size.
12. bedGraph text that has a CR with no LF after it is always refused.
13. Putting a byte order mark before text that has none changes neither the track nor the refusal,
    however the text is split into pieces.

## Other rules
- The maximum of 0 and -0 is 0, but 0 isn't above a threshold of -0. Nothing is above a NaN.
- A mean whose sum is zero is 0, even if every base is -0.
- A range that has both infinities has a mean of NaN.
- The median of an even number of values is exactly halfway between the two middle ones, even if no
  half float has that value. A median of zero is 0, never -0.
- Infinities take their place in a median's order. If a middle value is infinite, the median is that
  infinity, and if the two are opposite infinities, it's NaN.
- A long run costs a median no time per base, and a whole human chromosome is an ordinary range.
- An empty range is allowed anywhere from base 0 to the chromosome's end.
- A run of length 0 adds nothing, whether it's appended or in a file. Equal neighbors in a file merge.
- A chromosome's name is any text, and is compared exactly. Chromosomes are saved in the order in
  which they were added, including empty ones.
- Two tracks are `==` if they have the same chromosomes under the same names, in any order.
- An empty file is refused as cut off.
- A file is refused if it names a chromosome twice, or has bytes after its end.

Reading bedGraph:
- A line has a name, a start, an end and a value, with one or more tabs or spaces between them. Those
  before the first field or after the last are ignored.
- A line ends in LF or CRLF, which the last may lack. A CR with no LF after it isn't a line end, and
  makes its line malformed, even one that would be skipped.
- A line is skipped if it has no fields, or its first begins with `#` or is exactly `browser`. The
  rest of it can be any bytes but CR.
- So is a line whose first field is exactly `track`, if it comes before the data. After any line of
  data, even one that has the gap value, it's refused as a second track.
- One byte order mark at the very start of the text is ignored, whatever follows it. Otherwise, a line
  whose first field begins with a mark is malformed.
- A name is UTF-8, and may hold a mark after its first character.
- Start and end are decimal digits, start is less than end, and end is at most 2^63 - 1.
- A value is a decimal number with an optional sign, point and exponent, such as `.5` or `+5.E-1`, or
  `nan`, `-nan`, `inf` or `-inf` in any case. `+inf` and `infinity` are malformed.
- A number is rounded to the nearest F64 and then to the nearest half float, with ties to even. One
  that would become infinite is too large, and one that becomes zero keeps its sign.
- `nan` has the bits 0x7e00, and `-nan` has 0xfe00.
- Chromosomes may be interleaved, but no line may start before the end of its chromosome's last one.
- Bases that no line covers get the gap value, with exactly its bits.
- Without sizes, chromosomes come in order of first appearance, and each ends where its last line
  does. With sizes, even an empty list, the track has exactly those chromosomes, in that order and of
  those lengths.
- Sizes are refused before any text is read if they have a name that writing refuses, repeat a name or
  have a negative length. The refusal is for the first entry at fault, and the first of those faults.
- A refusal gives the first bad line's number, counting every line from 1. A line with several faults
  gets the first of: malformed, value too large, out of order, not in the sizes, past the end, second
  track.

Writing bedGraph:
- Each run is one line, with single tabs and LF, in the track's order, with no header.
- Runs with exactly the gap value's bits are left out. If it's a NaN, every NaN is.
- A value has the fewest decimal places that read back as the same bits, and no exponent. Of those
  it's the nearest, and a tie goes to the even last digit. The others are `-0`, `inf`, `-inf` and `nan`.
- A track is refused before anything is written if a name is empty, holds a space, tab, CR or LF,
  begins with a byte order mark, or would make its line be skipped. That's so even if the chromosome
  would have no lines. The refusal names the first such chromosome.

In both directions, a failed read or write is passed on, and a long run or gap costs no time per base.
In pieces, a whole genome's text is never held in memory.
