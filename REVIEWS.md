# Reviews

Five of the items for the owner below have since been fixed: the byte order mark, lines that end in CR
alone, two tracks in one text, sizes that name a skipped chromosome, and the README's expression for a
track's own sizes.

## 2027-01-07, at bbbb41f

**No bug found.** This looked where the review below didn't, from a separate program that imports the
package. The README's list of what's proved wasn't checked again.

- Five builds gave the same answers as a model in Python: JavaScript, Wasm, native with and without
  AVX-512, and a development build. That's 14,400 ranges, 190,000 bedGraph values, and the saved bytes
  and bedGraph of 240 tracks. They had batches that end around 64 bases, lengths around 2^32, 2^53 and
  2^63, copies that were then changed, removed chromosomes, and names such as `__proto__` or with a NUL.
- 720 binary files from another writer. Those with split, padded or empty runs loaded as the same
  track. Bad records with right checksums, and sizes up to 2^64 - 1, were refused with the right reason.
- A converter with 46 MB of bedGraph, piped into itself, through a link or a named pipe, and saving over
  its own input. Nothing was lost. It refused gzip, UTF-16, the other format, the same data twice, a
  file that shrank while it was read, and a binary file that was overwritten. A full disk was reported.
- 64 tasks that query one chromosome agreed with one task. A caller that has `claim never allocates`
  and `claim never frees` over the range queries passes `stet release`.
- Time grew in step with size from 1 to 4 million runs, in JavaScript too. 200,000 scaffolds, and
  appends mixed with queries, were quick.

### For the owner to decide
These follow README.md or NOTES.md, but give a wrong track with no warning. Those in the review below
are still open.

1. **A bedGraph whose writer died usually looks whole.** This goes further than item 3 below, since
   there's usually no missing LF to show it: `save_bedgraph` ends each piece at a line's end. Of 20
   writers that were killed while writing to standard output, 18 left a short file that ended in LF,
   and 19 left one that was read. A writer that fails before its first line leaves empty text, which
   with sizes is a whole genome of gap. Should the README tell callers to check that the writer finished?
2. **A bedGraph that's overwritten in place while it's read gives a mix of the old and the new.** That
   happened 8 times out of 8, with two samples whose lines had the same positions and widths. Replacing
   it by a rename, as `io.save_with` does, is safe.
3. **Writing with a gap and reading without sizes loses whole chromosomes.** The lines `chr1 0 4 10`,
   `chr1 4 10 0` and `chrY 0 10 0`, written and read back with a gap of 0, have no chrY, and chr1's median
   goes from 0 to 10. The README warns only that a gap at a chromosome's end is lost.
4. **Sizes may name a chromosome that no line can.** With a size of 10 for `#1` or `track`, the line
   `#1 0 10 30` or `track 0 10 30` is skipped, and the chromosome is all gap. Writing refuses such names.
5. **A value that's too small isn't refused, though one that's too large is.** `2e-8` is read as 0, and
   `4e-8` as about 6e-8. That could matter for coverage that's scaled to add up to 1.

On speed: the median of 249 million bases at 30x took 1.2 to 1.3 s here, where the README says under a
second. In JavaScript it took 23 s, and the program took 1.2 GB, against 370 MB natively. The README
doesn't say that its sizes and speeds are for native builds.

## 2027-01-07, at 3f7b01b

**No bug found.** Everything was tried from a separate program that imports the package, in a native
build. JavaScript wasn't tried.

- 30,000 ranges of 500 chromosomes, against exact fractions in Python: the mean, median, maximum, count,
  spans and runs all agreed. They had ties, NaNs, both zeros, infinities, page edges, bad ranges and
  lengths of 2^63 - 1, and a third were saved and loaded first.
- 20,000 bedGraph texts, whole or in pieces, against a reader written from NOTES.md. They had values at
  and beside ties, 120,000-digit numbers, odd names, and cut, doubled or damaged text. All gave the same
  track, or the same line and reason. All 65,536 values are written as NOTES.md says.
- A small saved file, cut at every byte, with every one-byte change, and doubled. All were refused.
- The median of 249 million random bases took 6.2 s at worst, and of 2^63 - 1 bases in two runs, 5 µs.
  A million scaffolds, and a line of 200 MB, were each read in about a second or less.
- The README's examples and the demo run as it says.

### For the owner to decide
These follow README.md or NOTES.md, but give a wrong track with no warning.

1. **A byte order mark splits the first chromosome in two.** Some Windows editors write one. The bytes
   EF BB BF and then the lines `chr1 0 5 10` and `chr1 5 9 30`, with a gap of 0 and no sizes, give two
   chromosomes that both print as chr1. The real chr1 has lost its first line, so its median from 0 to
   9 is 0 and not 10. With sizes, or with a header after the mark, line 1 is refused. Should the mark
   be skipped, or always refused?
2. **Text whose lines end in CR alone loses all its data if it has a header.**
   `track type=bedGraph\rchr1 0 5 10\rchr1 5 9 30\r` is one skipped line. It gives an empty track, or
   with sizes, a chr1 that's all gap. Without a header, such text is refused. Should it be with one?
3. **bedGraph that's cut off can be read.** With `chr1 5 9 30` cut to `chr1 5 9 3`, the depth is 3, and
   with sizes, all the rest is gap. Only a missing last LF shows it, which the bedGraph ticket allows.
4. **Two tracks in one bedGraph become one,** if their lines are in order and don't overlap, since the
   second `track` line is skipped.
5. **A threshold is rounded.** Five bases of 2,052 have none above `F16.from_f32(2051.0)`.

The bedGraph ticket already settled these as built, and they still happen:
- One depth of 70,000, appended through `F16.from_f32`, makes its range's mean infinite.
- Loading has no memory limit. 14 MB of bedGraph with long runs, which is 5 MB saved, took 600 MB.
- `load` never returns from a source that ends with empty pieces.
- A damaged record size can be reported as `cut_off`.
- A negative length for `append_run` panics.

One small snag: the README's expression for a track's own sizes compiles as an argument, but not by way
of `sizes = …`, unless that says `sizes: List<(Text, Int)>`.
