# Reviews

## 2027-01-07, at 3f7b01b

**No bug found.** Everything was tried from a separate program that imports the package, in a native
build. JavaScript wasn't tried.

- 30,000 ranges of 500 chromosomes, against exact fractions in Python: the mean, median, maximum, count,
  spans and runs all agreed. They had ties, NaNs, both zeros, infinities, page edges, bad ranges and
  lengths of 2^63 - 1, and a third were saved and loaded first.
- 20,000 bedGraph texts, whole or in pieces, against a reader written from NOTES.md. They had values at
  and beside ties, 120,000-digit numbers, odd names, and cut, doubled or damaged text. All gave the same
  track, or the same line and reason. All 65,536 values are written as NOTES.md says.
- A small saved file, cut at every byte, with every one-byte change, and doubled. All were refused.
- The median of 249 million random bases took 6.2 s at worst, and of 2^63 - 1 bases in two runs, 5 µs.
  A million scaffolds, and a line of 200 MB, were each read in about a second or less.
- The README's examples and the demo run as it says.

### For the owner to decide
These follow README.md or NOTES.md, but give a wrong track with no warning.

1. **A byte order mark splits the first chromosome in two.** Some Windows editors write one. The bytes
   EF BB BF and then the lines `chr1 0 5 10` and `chr1 5 9 30`, with a gap of 0 and no sizes, give two
   chromosomes that both print as chr1. The real chr1 has lost its first line, so its median from 0 to
   9 is 0 and not 10. With sizes, or with a header after the mark, line 1 is refused. Should the mark
   be skipped, or always refused?
2. **Text whose lines end in CR alone loses all its data if it has a header.**
   `track type=bedGraph\rchr1 0 5 10\rchr1 5 9 30\r` is one skipped line. It gives an empty track, or
   with sizes, a chr1 that's all gap. Without a header, such text is refused. Should it be with one?
3. **bedGraph that's cut off can be read.** With `chr1 5 9 30` cut to `chr1 5 9 3`, the depth is 3, and
   with sizes, all the rest is gap. Only a missing last LF shows it, which the bedGraph ticket allows.
4. **Two tracks in one bedGraph become one,** if their lines are in order and don't overlap, since the
   second `track` line is skipped.
5. **A threshold is rounded.** Five bases of 2,052 have none above `F16.from_f32(2051.0)`.

The bedGraph ticket already settled these as built, and they still happen:
- One depth of 70,000, appended through `F16.from_f32`, makes its range's mean infinite.
- Loading has no memory limit. 14 MB of bedGraph with long runs, which is 5 MB saved, took 600 MB.
- `load` never returns from a source that ends with empty pieces.
- A damaged record size can be reported as `cut_off`.
- A negative length for `append_run` panics.

One small snag: the README's expression for a track's own sizes compiles as an argument, but not by way
of `sizes = …`, unless that says `sizes: List<(Text, Int)>`.
