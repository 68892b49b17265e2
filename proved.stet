// Laws about several calls. This file is only here for its proofs, and users can't import it.

// A claim says nothing of a call that panics, so no law may index out of range or overflow.
must only panic explicitly

import half { F16 }
import ./chromosome { BadRange, Chromosome, Run, Span, TooLong, is_greater }
import ./decimals
import ./lines
import ./model { repeated }
import ./page { Bases }
import ./track { BadFile, BadLine, BadSizes, Track }

// Each run starts where the one before it ended, and their lengths add up to the chromosome's.
pub fn runs_cover_every_base(chromosome: Chromosome) -> Bool {
  claim result
  claim terminates

  var runs = chromosome.all_runs(), total = 0
  while runs.next() is some(run) {
    decreases runs.to - runs.at

    if run.from != total or run.to <= run.from { return false }
    total += run.to - run.from
  }

  total == chromosome.length
}

// Lists a range's runs as a caller would.
pub fn walk_runs(chromosome: Chromosome, from: Int, to: Int) -> List<Run> fails BadRange {
  claim terminates
  claim succeeds == (0 <= from <= to <= chromosome.length)
  claim if succeeds { are_runs_of(result, chromosome.bases, from, to) }

  var runs = List<Run>()
  for run in chromosome.runs(from, to) {
    invariant are_runs_of(runs, chromosome.bases, from, _rest.at)
    invariant if runs.last() is some(last) and _rest.at < to {
      chromosome.bases[_rest.at] != last.value
    }

    runs.push(run)
  }

  runs
}

// The runs go from one end of a range to the other with no gap or overlap, each has the bits of all
// of its bases, and no two neighbors have the same bits.
spec fn are_runs_of(runs: [Run], bases: [F16], from: Int, to: Int) -> Bool {
  (if runs.size == 0 { from == to } else { runs[0].from == from and runs[runs.size - 1].to == to })
    and (every run in runs {
      every base in run.from..run.to { bases.get(base) == run.value }
    })
    and every i in 1..runs.size {
      runs[i - 1].to == runs[i].from and runs[i - 1].value != runs[i].value
    }
}

// Lists a range's spans as a caller would.
pub fn walk_spans(chromosome: Chromosome, from: Int, to: Int, threshold: F16) -> List<Span>
    fails BadRange {
  claim terminates
  claim succeeds == (0 <= from <= to <= chromosome.length)
  claim if succeeds { are_spans_of(result, chromosome.bases, from, to, threshold) }

  // Their lengths add up to the count.
  claim if succeeds {
    result.sum(span => span.to - span.from) == chromosome.count_above(from, to, threshold)
  }

  var spans = List<Span>()
  spec var done = from
  for span in chromosome.spans_above(from, to, threshold) {
    invariant identical(_rest.rest.chromosome, chromosome) and _rest.threshold == threshold
    invariant from <= done == _rest.rest.at and _rest.rest.to == to
    invariant are_spans_of(spans, chromosome.bases, from, done, threshold)
    invariant spans.size == 0 or done == to or not is_greater(chromosome.bases[done], threshold)
    invariant spans.sum(each => each.to - each.from)
      == chromosome.bases[from..done].count(value => is_greater(value, threshold))

    proof counts_a_span(chromosome.bases, from, done, span, threshold)
    spec done = span.to
    spans.push(span)
  }

  spans
}

// The spans are inside a range and in order, none is empty, and no two touch. A base of the range
// is in one exactly when it's above the threshold.
spec fn are_spans_of(spans: [Span], bases: [F16], from: Int, to: Int, threshold: F16) -> Bool {
  require 0 <= from <= to <= bases.size

  (every span in spans { from <= span.from < span.to <= to })
    and (every i in 1..spans.size { spans[i - 1].to < spans[i].from })
    and every base in from..to {
      is_greater(bases[base], threshold) == any span in spans { span.from <= base < span.to }
    }
}

proof fn counts_a_span(bases: [F16], from: Int, done: Int, span: Span, threshold: F16) {
  require 0 <= from <= done <= span.from <= span.to <= bases.size
  require every base in done..span.to { is_greater(bases[base], threshold) == (base >= span.from) }
  claim bases[from..span.to].count(value => is_greater(value, threshold))
    == bases[from..done].count(value => is_greater(value, threshold)) + span.to - span.from

  prove every end in done..span.to + 1 {
    bases[from..end].count(value => is_greater(value, threshold))
      == bases[from..done].count(value => is_greater(value, threshold)) + max(end - span.from, 0)
  }
}

// Appends to a chromosome by its name, as a caller would. The run goes after the bases that had
// exactly that name, and no other chromosome changes or moves.
pub fn append_by_name(edit track: Track, name: Str, value: F16, length: Bases) fails TooLong {
  spec earlier = if (old track).get(name) is some(known) { known.bases } else { [] }
  spec names = (old track).chromosomes.keys()

  claim succeeds == (earlier.size + length <= Int.max_value())
  claim track.get(name) is some(found)
    and found.bases == if succeeds { earlier + repeated(value, length) } else { earlier }
  claim every other: Text {
    other == name or identical(track.get(other), (old track).get(other))
  }

  claim track.chromosomes.keys() == if names.has(name) { names } else { names + [name] }

  track.get_or_add(name).append_run(value, length)
}

// A name finds the chromosome that has exactly that name, and nothing if there isn't one.
pub proof fn finds_by_name(track: Track, name: Str) {
  claim (track.get(name) is none) == (every key, _ in track.chromosomes { key != name })
  claim every key, chromosome in track.chromosomes { identical(track.get(key), some(chromosome)) }
}

// A saved track loads back with the same names in the same order, and the same bits in every base.
pub proof fn loads_back(saved: Track) {
  claim Track.from_bytes(saved.to_bytes()) == saved
  claim if Track.from_bytes(saved.to_bytes()) returns loaded {
    every index in 0..saved.chromosomes.size {
      loaded.chromosomes.entry_list().get(index) is some(entry)
        and entry.key == saved.chromosomes.entry_list()[index].key
        and entry.value.bases == saved.chromosomes.entry_list()[index].value.bases
    }
  }
}

// Loads a file as `load` does, from a source that gives each byte once, in pieces of these sizes
// and then one for the rest. This is only here for its claims: no way of splitting a file changes
// what's loaded. `load` can't say so itself, since a claim there has no name for the file.
pub fn load_in_pieces(file: [u8], sizes: [Size]) -> Track fails BadFile {
  claim if succeeds { track.contents_of(file) == some(result.contents()) }
  claim if fails { track.contents_of(file) is none }

  var reader = track.BinaryReader.new(proof_only(file)), given = 0, pieces = 0
  reader.read_track(() => {
    invariant reader.is_file and reader.file == file and given == reader.received() <= file.size
    invariant 0 <= pieces <= sizes.size

    if given == file.size and pieces == sizes.size { return none }
    size = sizes.get(pieces) else file.size
    piece = file[given..].first_items(size)
    given += piece.size
    pieces = min(pieces + 1, sizes.size)
    copy piece
  })
}

// No file that loads is the start of another that does. So one that's cut off anywhere is refused,
// and so is one with bytes after its end.
pub proof fn cut_off_is_refused(file: [u8], size: Int) {
  require 0 <= size < file.size
  claim not (Track.from_bytes(file) succeeds and Track.from_bytes(file[..size]) succeeds)

  track.valid_file_has_one_end(file, size)
}

// Changing any one byte of a file that loads has it refused, unless the byte is in a record's size.
// That moves where the checksum is read from, and the bytes there could match by chance.
pub proof fn changed_byte_is_refused(file: [u8], at: Int, byte: u8) {
  require 0 <= at < file.size, byte != file[at], not track.is_in_a_size(file, at)
  claim if Track.from_bytes(file) succeeds { Track.from_bytes(file.with_item_at(at, byte)) fails }

  track.change_is_not_valid(file, at, byte)
}

// Reads text as `load_bedgraph` does, from a source that gives it in pieces of these sizes and then
// one for the rest. This is only here for its claims, which are those of `from_bedgraph`.
pub fn load_bedgraph_in_pieces(
  text: [u8],
  piece_sizes: [Size],
  gap: F16,
  sizes: [(Text, Int)]?,
) -> Track fails BadLine | BadSizes {
  spec plain = track.reading_of(text, gap, sizes)

  claim track.first_fault(sizes) == if fails BadSizes(bad) { some(bad) } else { none }
  claim if succeeds { plain.refusal is none and plain.stored == result.contents() }
  claim if fails BadLine(bad) {
    plain.refusal == track.Refusal { line: bad.line, reason: bad.reason }
  }

  claim never panics except ["deep recursion"]

  var reader = track.TextReader.new(gap, sizes), given = 0, pieces = 0
  spec start = track.first_reading(gap, sizes)
  reader.add_pieces(() => {
    invariant 0 <= given <= text.size and 0 <= pieces <= piece_sizes.size
    invariant reader.reading() == track.with_text(start, text[..given])
      and reader.line_count <= given

    if given == text.size and pieces == piece_sizes.size { return none }
    piece = text[given..].first_items(piece_sizes.get(pieces) else text.size)
    proof {
      track.texts_join(start, text[..given], piece)
      track.refusal_is_final(start, text, given + piece.size)
    }

    given += piece.size
    pieces = min(pieces + 1, piece_sizes.size)
    copy piece
  })

  reader.finish()
}

// A track that's written as bedGraph reads back with its sizes and the same gap value, or any if
// none was left out. Every base has the same bits, except that a NaN may become another.
pub proof fn bedgraph_reads_back(saved: Track, left_out: F16?, gap: F16, sizes: [(Text, Int)]) {
  require every_value_reads_back()
  require track.are_sizes_of(sizes, saved.contents()), left_out is none or left_out == gap
  claim if saved.to_bedgraph(left_out) returns text {
    track.are_same_but_for_nans(Track.from_bedgraph(text, gap, sizes).contents(), saved.contents())
  }

  if saved.to_bedgraph(left_out) succeeds {
    track.text_reads_back(saved.contents(), sizes, left_out, gap)
  }
}

// Text that has a CR with no LF after it is refused, wherever that CR is. So lines that end in CR
// alone are never taken for one line, and lost.
pub proof fn lone_cr_is_refused(text: [u8], at: Int, gap: F16, sizes: [(Text, Int)]?) {
  require 0 <= at < text.size, text[at] == '\r', at + 1 == text.size or text[at + 1] != '\n'
  claim Track.from_bedgraph(text, gap, sizes) fails

  track.lone_cr_gives_a_refusal(text, at, gap, sizes)
}

// Putting a byte order mark before text that doesn't begin with one changes neither the track nor
// the refusal.
pub proof fn first_mark_is_ignored(text: [u8], marked: [u8], gap: F16, sizes: [(Text, Int)]?) {
  require marked == "\u{feff}".bytes + text, not text.starts_with("\u{feff}")
  claim if Track.from_bedgraph(text, gap, sizes) returns read {
    Track.from_bedgraph(marked, gap, sizes).contents() == read.contents()
  }

  claim if Track.from_bedgraph(text, gap, sizes) fails BadLine(bad) {
    Track.from_bedgraph(marked, gap, sizes) fails BadLine(same) and same == bad
  }

  claim if Track.from_bedgraph(text, gap, sizes) fails BadSizes(bad) {
    Track.from_bedgraph(marked, gap, sizes) fails BadSizes(same) and same == bad
  }

  track.mark_changes_no_reading(text, gap, sizes)
}

// Writes and parses every half float. That this returns true isn't proved, but a test runs it.
fn every_value_reads_back() -> Bool {
  claim if result { lines.values_read_back() }

  for bits in 0..0x1_0000 {
    invariant every value: F16 {
      value.bits() >= bits or lines.spells(decimals.spelling_of(value), value)
    }

    if not value_reads_back(F16.from_bits(u16(bits))) { return false }
  }

  true
}

fn value_reads_back(value: F16) -> Bool {
  claim if result { lines.spells(decimals.spelling_of(value), value) }

  var text = ""
  decimals.put(edit text, value)
  parsed = decimals.parse(text) catch _ { return false }

  // The parser only gets the whole of this text if it's a single field of its line.
  lines.is_one_field(text)
    and parsed.bits() == if value.bits() & 0x7fff > 0x7c00 { 0x7e00 } else { value.bits() }
}
