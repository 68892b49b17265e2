# coverage

This is a Stet package for programs that work with read coverage, such as genome browsers, variant
callers and quality-control tools. Coverage is a depth for each base of a genome. The package stores it
compactly, as runs of half-precision floats, and answers the mean, the median, the maximum and the
bases above a threshold in any range. It reads and writes bedGraph, and has a binary layout of its own
that's smaller and faster.

## Read a bedGraph and ask about a range

Make a project with `stet new depths tool empty`. In its folder, add this package with
`stet add PATH/TO/THIS/FOLDER genomics/coverage`, and save these lines as in.bedgraph:

```bedgraph
track type=bedGraph
chr1 0 4 10
chr1 6 10 30
chr2 0 5 7
```

The package touches no files itself, but this program does. So in package.stet, add the line
`may read in.bedgraph` above `may run nothing`, with the same indent. Then put this in src/main.stet,
and run it with `stet run`. It prints what the comments beside `Console.print` say.

```stet
import genomics/coverage { Track }
import half { F16 }
import io

fn main() {
  // Bases that no line covers get this depth. Here those are bases 4 and 5 of chr1.
  gap = F16.from_f32(0.0)
  var reader = io.reader("in.bedgraph")
  track = Track.load_bedgraph(gap, () => reader.next())

  // Bases count from 0, and the range from 0 to 10 ends with base 9.
  chr1 = track.get("chr1") else return Log.line("there's no chr1")
  if chr1.mean(0, 10) is some(mean) {
    Console.print("mean {mean}")  // mean 16
  }

  if chr1.maximum(0, 10) is some(maximum) {
    Console.print("maximum {maximum}")  // maximum 30
  }

  above = chr1.count_above(0, 10, F16.from_f32(20.0))
  Console.print("{above} bases above 20")  // 4 bases above 20
}
```

## Build a track, save it and load it

This example needs `may edit sample.cov` in package.stet.

```stet
import genomics/coverage { Track }
import half { F16 }
import io

fn main() {
  var track = Track {}
  edit chr1 = track.get_or_add("chr1")
  chr1.append_run(F16.from_f32(10.0), 3)
  chr1.append(F16.from_f32(30.0))
  io.save_with("sample.cov", write => track.save(write))

  var reader = io.reader("sample.cov")
  loaded = Track.load(() => reader.next())
  if loaded.get("chr1") is some(chromosome) and chromosome.mean(0, 4) is some(mean) {
    Console.print("mean depth {mean}")  // mean depth 15
  }
}
```

demo/main.stet shows more queries. In this folder, build it with
`stet build demo/main.stet -o tmp/demo`, and run `tmp/demo tmp/demo.cov`.

## Calls

Bases count from 0, and a range's `to` isn't included, as in a BED file. A range that isn't wholly
inside the chromosome fails with `BadRange`.

| On a `Chromosome` | What it does |
|-|-|
| `append(value)`, `append_bases(values)` | Appends one base, or a batch, which is faster |
| `append_run(value, length)` | Appends `length` bases of one value |
| `length`, `get(base)` | The number of bases, and one base's value or none |
| `mean(from, to)` | The F64 that's nearest to the exact mean |
| `median(from, to)` | The middle value in order of size, or exactly halfway between the middle two, as an F64 |
| `maximum(from, to)` | The largest value |
| `count_above(from, to, threshold)` | How many bases are greater than the threshold |
| `spans_above(from, to, threshold)` | Where those bases are, as an iterator of `{ from, to }` |
| `runs(from, to)`, `all_runs()` | The runs, as an iterator of `{ from, to, value }` |

| On a `Track` | What it does |
|-|-|
| `get(name)`, `get_or_add(name)` | Returns a chromosome. `chromosomes` is the Map of them all |
| `save(write)`, `Track.load(next_piece)` | Writes or reads the track a piece at a time |
| `to_bytes()`, `Track.from_bytes(bytes)` | The same, all at once. Loading fails with `BadFile` |

- **A NaN is a base with no data.** Queries leave it out, so `mean`, `median` and `maximum` return
  none for a range that's empty or all NaN.
- **Half floats are coarse.** `F16.from_f32` keeps whole depths exact up to 2,048, rounds larger ones,
  and turns 65,520 or more into infinity. A range that has an infinity has an infinite mean, or a
  mean of NaN if it has both. A threshold is a half float too, so one of 2,051 is 2,052.
- **`load` reads until `next_piece` returns none.** An empty piece isn't the end, so if your source
  ends by reading 0 bytes, return none for that, or `load` will never finish.
- **`cut_off` can also mean damage.** A record whose size was made too large looks the same.
- The file's layout is described at the top of layout.stet.

## bedGraph

| On a `Track` | What it does |
|-|-|
| `Track.load_bedgraph(gap, sizes, next_piece)` | Reads text a piece at a time, until `next_piece` returns none |
| `Track.from_bedgraph(text, gap, sizes)` | The same, all at once |
| `save_bedgraph(gap, write)`, `to_bedgraph(gap)` | Writes a line for each run, in pieces or all at once |

This example reads the same in.bedgraph with its chromosomes' sizes, writes it and reads it back. It
also needs `may edit out.bedgraph` in package.stet.

```stet
import genomics/coverage { Track }
import half { F16 }
import io

fn main() {
  gap = F16.from_f32(0.0)
  var reader = io.reader("in.bedgraph")
  track = Track.load_bedgraph(gap, [("chr1", 12), ("chr2", 5), ("chrM", 8)], () => reader.next())
  io.save_with("out.bedgraph", write => track.save_bedgraph(gap, write))

  // These are the track's own sizes. With them, it reads back whole.
  sizes = track.chromosomes.map((name, chromosome) => (name, Int(chromosome.length)))
  var written = io.reader("out.bedgraph")
  Console.print("{Track.load_bedgraph(gap, sizes, () => written.next()) == track}")  // true
}
```

- **Bases that no line covers get the `gap` value.** Use 0 for depth, or a NaN for no data. When
  writing, runs of `gap` are left out, or none are if you don't pass it.
- **`sizes` is optional.** With it, the track has exactly those chromosomes, in that order and of those
  lengths. Without it, each ends where its last line does.
- **Reading fails with `BadLine { line, reason }`,** for the first bad line. The reason is `:malformed`,
  `:value_too_large`, `:out_of_order`, `:not_in_sizes`, `:past_the_end` or `:second_track`.
- **Sizes fail with `BadSizes`,** before any text is read, for the first entry at fault. It's
  `:bad_name(name)` for a name that writing refuses, `:repeated_name(name)` or `:negative_length(name)`.
- **A text holds one track.** A `track` line after any line of data is refused as `:second_track`, even
  if it repeats the first. So if you join files of one sample, remove the later files' headers.
- **Writing fails with `BadName { name }`,** before anything is written, if a name couldn't be read
  back, as `chr 2`, `#2` and `track` couldn't.
- **Lines end in LF or CRLF,** and a CR alone is malformed. A byte order mark is ignored at the very
  start of the text, but is malformed at the start of a later line, as in files that were joined.
- In pieces, the reader holds one piece and one line, however long that is, and the writer holds about
  64 KB. NOTES.md has the rest of the text's rules.

### What bedGraph can lose with no warning

- **Text from a writer that died is usually read without complaint,** since bedGraph has no checksum
  or end mark. So check that the writer finished, and don't overwrite a file that's being read. Text
  that's damaged in other ways may be read too.
- **Writing with a gap and reading without sizes loses a chromosome that's all gap.** It also loses the
  gap at any other chromosome's end, which changes that one's length and its overall mean and median.
- **Two samples that are joined with no `track` line between them are blended** into one track, if
  their lines are in order.
- **Values are rounded to half floats.** So 2049 is read as 2048, and a value as small as 2e-8 is read
  as 0. Only a value that's too large, at 65,520 or more, is refused.

## Size and speed

These sizes and speeds are for native builds. JavaScript is much slower, and takes more memory.

Runs are kept in pages, with a summary of each page, so `mean` and `maximum` take logarithmic time. The
threshold queries visit each page's summary in the range, and read only the pages that the threshold
cuts through. `median` searches with up to 34 such counts, so it takes time for each run in the range,
and none for each base. That's under a second for the longest human chromosome at 30x, and up to 7 s if
every base differs from the next and the values are spread widely.

A page takes about 640 bytes however few runs it has, and is full at 128 runs or 65,536 bases. So a run
takes about 5 bytes of memory if runs are short, as in per-base coverage, but 90 if they're 10,000
bases long, and a whole page from 65,536 on. A chromosome that has any bases takes 900 bytes or more.
On disk a run takes 3 to 5 bytes, unless it has millions of bases. So a file can need over 100 times
its size in memory, and loading sets no limit.

slow/whole_genome.sh runs bench/main.stet on a simulated 30x human genome, with 3.1 billion bases in
945 million runs. On one core of a virtual Xeon:

| | |
|-|-|
| Memory, and the file | 4.8 GB, and 2.8 GB |
| Building it with `append_bases` | 9 s |
| A mean or a maximum, of 100 to a million bases at a random place | 1 to 2 µs |
| A median of 100 to 1,000 bases at a random place | 3 to 6 µs |
| The medians of all 24 chromosomes | 11 s |
| Counting all bases above 10, or above 30 | 0.03 s, or 1.1 s |
| Saving, and loading | 6 s, and 8 s |
| Writing, and reading, 24 GB of bedGraph (slow/whole_genome_bedgraph.sh) | 60 s, and 100 s |

## What's proved

These rules are proved for every input. Several compare the code with a plain version, which is slow
but short enough to check by eye. The proofs assume that memory doesn't run out, and rely on what
Stet's own libraries claim.

**Storing**
- A chromosome holds exactly the bits that were appended, in order. An append fails only if the
  length would pass 2^63 - 1, and then changes no base.
- A name finds the chromosome that has exactly that name. Appending by name changes no other
  chromosome.
- Two chromosomes are `==` exactly when they have the same bits in every base, however they were
  appended.
- The runs cover consecutive bases with no gaps or overlaps, and their lengths add up to the
  chromosome's. Neighboring bases share a run exactly when their bits are equal.

**Queries**

These hold however long the range is.
- `maximum`, `mean` and `count_above` give the same answers as the base-by-base scans in plain.stet.
- A mean of finite values is the F64 that's nearest to their exact mean, and a tie goes to the even
  one.
- `median` is what you'd get by listing the range's bases, leaving out NaNs and sorting: the middle
  value, or exactly halfway between the middle two. It's none exactly when the range is empty or all NaN.
- A median is never -0. If a middle value is infinite, the median is that infinity, or NaN if the
  middle two are opposite infinities.
- A whole loop over `spans_above` gives all the range's bases above the threshold and no others, in
  order, in spans that never touch. Their lengths add up to `count_above`.
- A range is refused exactly when it isn't inside the chromosome. No range can make this package's own
  code index out of range or overflow.
- Every query ends, and so does a loop over runs or spans.
- No query allocates or frees memory, and nor does stepping through runs or spans. That's checked in
  this package's own native build. To have it checked in yours, write `claim never allocates` on your
  function. JavaScript isn't covered.

**Binary files**
- What `to_bytes` returns, `from_bytes` loads back with the same names in the same order, and the
  same bits in every base. Both of them end.
- `from_bytes` accepts exactly the files that the plain reader in plain_layout.stet does. No file can
  make this package's own code index out of range or overflow.
- A good file is refused once it's cut off anywhere, has bytes added at its end, or has any one byte
  changed that isn't in a record's size.
- `from_bytes` says `not_a_track` exactly when a file doesn't start as a track does, however short it is.
- Splitting a file into pieces doesn't change whether it loads, or the track that it gives.

**bedGraph**

These leave out how a value is read and written, which is only tested.
- `from_bedgraph` gives the track that the plain reader in plain_bedgraph.stet does, or refuses the same
  line for the same reason.
- Sizes are refused exactly when they have a name that `to_bedgraph` refuses, repeat a name or have a
  negative length. The refusal names the first entry at fault, with the first of those faults.
- Splitting the text into pieces doesn't change the track or the refusal.
- Text that has a CR with no LF after it is always refused.
- Putting a byte order mark before text that doesn't begin with one changes neither the track nor the
  refusal.
- `from_bedgraph` ends. No text makes reading panic, whole or in pieces, unless the stack runs out.
- `to_bedgraph` gives one line for each run that isn't left out, in order. It refuses a track exactly
  when a name is empty, holds a space, tab, CR or LF, begins with a byte order mark, or would make its
  line be skipped.
- What `to_bedgraph` returns, `from_bedgraph` reads back with the track's sizes and the same gap value
  (any, if none was given). Every base has the same bits, except that a NaN may become another.

## What's only tested

- **What a float's bits mean is only tested,** since the proofs see only bits. Tests check their idea
  of a half float's value and order on all 65,536, and their idea of the nearest F64 against the
  processor's division and exact fractions.
- **bedGraph values are only tested,** including which ones are malformed or too large. Every half
  float is written with the fewest places and reads back. Numbers are rounded rightly at and beside
  every tie. Other spellings are tested by examples.
- **The calls that work in pieces have no claims of their own.** They are `save`, `load`,
  `save_bedgraph` and `load_bedgraph`, and each is two or three lines that call the proved writer or
  reader. Tests check that a failed write or read is passed on, and that `save_bedgraph` writes small
  pieces, and nothing for a refused track.
- **Time isn't proved.** Tests check that a long run costs `median` and bedGraph no time per base. The
  other speeds above are only measured.
- **Some details of a refusal are only tested.** Those are its words, which name a `BadName` gives, and
  a `BadFile`'s reason and offset, apart from `not_a_track`.
- **Other damage to a binary file is only tested.** That covers a changed size, several changed bytes,
  and records that were lost, repeated or swapped. Catching these can't be proved, since CRC-32C misses
  about one such change in 4 billion, and doesn't stop a forgery.
- **One file that was worked out by hand checks the layout,** to show that plain_layout.stet reads what
  layout.stet describes.

A negative length for `append_run` is checked at run time, and panics.

## Where things are

- coverage.stet lists the types that importers get, and track.stet has `Track`.
- chromosome.stet stores a chromosome in the pages of page.stet. Its queries are in queries.stet and
  walks.stet, and they rest on starts.stet, peaks.stet, ranks.stet, totals.stet and rounding.stet.
- halves.stet says what a half float's bits mean.
- layout.stet has the calls and errors of binary files, and bedgraph.stet has those of bedGraph. Each
  has its reader and its writer beside it, as in bedgraph_reader.stet. lines.stet has the form of a
  bedGraph line and the rule for names, and decimals.stet has the form of a value.
- plain.stet and the other plain_ files are the plain versions that the code is proved against, so
  keep them apart from it. model.stet has the terms for a list of bases, and their lemmas.
- The laws about several calls are in proved.stet, and most lemmas are in proofs/.
- Tests are beside each module and in tests/. They share samples.tests, tests/pieces.tests and
  tests/bedgraph_samples.tests. The scripts in test/ run this page's examples and the largest
  chromosome, and those in slow/ run the programs of bench/ on a whole genome.

To check a change, run `stet prove --thorough` and then `stet test --thorough --scripts`.
