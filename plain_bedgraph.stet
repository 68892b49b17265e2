// A plain reader of bedGraph, which takes one byte at a time and keeps a value for each base, and a
// plain writer. They share no code with TextReader and TextWriter, which are proved against them.
// None of this runs.
part of track

internal spec data Refusal { line: Int, reason: LineFault }

// How far the plain reader has come. Nothing changes once there's a refusal.
internal spec data Reading {
  gap: F16,
  stored: List<Stored>,
  lengths: List<Int>?,
  line_count: Int = 0,
  has_data: Bool = false,
  unfinished: List<u8> = [],
  refusal: Refusal? = none,
}

// The fault of the first entry that has one, or none if the sizes are good.
internal spec fn first_fault(sizes: [(Text, Int)]?) -> BadSizes? {
  given = try sizes
  fault_at(given, try range_list(0, given.size).find_where(at => fault_at(given, at) is not none))
}

spec fn fault_at(sizes: [(Text, Int)], index: Int) -> BadSizes? {
  require 0 <= index < sizes.size

  (name, length) = sizes[index]
  if not lines.is_good_name(name.bytes) { return :bad_name(name) }
  if any earlier in 0..index { sizes[earlier].0 == name } { return :repeated_name(name) }
  if length < 0 { return :negative_length(name) }
  none
}

// Reads a whole text. The result has a refusal, or else the track's names and bases.
internal spec fn reading_of(text: [u8], gap: F16, sizes: [(Text, Int)]?) -> Reading {
  finished(with_text(first_reading(gap, sizes), text))
}

internal spec fn first_reading(gap: F16, sizes: [(Text, Int)]?) -> Reading {
  given = sizes else return Reading { gap, stored: [], lengths: none }
  Reading {
    gap,
    stored: given.map(size => Stored { name: size.0.bytes, bases: [] }),
    lengths: given.map(size => size.1),
  }
}

internal spec fn with_text(reading: Reading, text: [u8]) -> Reading {
  decreases text.size

  byte = text.last() else return reading
  before = with_text(reading, text[..text.size - 1])
  if before.refusal is not none { return before }
  line = before.unfinished
  if byte != '\n' { return Reading { ..before, unfinished: line + [byte] } }
  with_line(
    Reading { ..before, unfinished: [] },
    if line.last() == '\r' { line[..line.size - 1] } else { line },
  )
}

spec fn finished(reading: Reading) -> Reading {
  if reading.refusal is not none { return reading }
  last = with_line(Reading { ..reading, unfinished: [] }, reading.unfinished)
  lengths = last.lengths else return last
  Reading {
    ..last,
    stored: range_list(0, last.stored.size).map(index => Stored {
      name: last.stored[index].name,
      bases: filled_to(last.stored[index].bases, lengths.get(index) else 0, last.gap),
    }),
  }
}

spec fn with_line(reading: Reading, line: [u8]) -> Reading {
  opaque

  counted = Reading { ..reading, line_count: reading.line_count + 1 }
  match lines.meaning_of(if reading.line_count == 0 { lines.unmarked(line) } else { line }) {
    :skipped => counted
    :track_line => if reading.has_data { refused(counted, :second_track) } else { counted }
    :refused(reason) => refused(counted, reason)
    :interval(interval) => with_interval(Reading { ..counted, has_data: true }, interval)
  }
}

spec fn with_interval(reading: Reading, interval: lines.Interval) -> Reading {
  index = reading.stored.find_where(stored => stored.name == interval.name) else {
    if reading.lengths is not none { return refused(reading, :not_in_sizes) }
    return Reading { ..reading, stored: reading.stored + [covered([], interval, reading.gap)] }
  }

  bases = reading.stored[index].bases
  if interval.from < bases.size { return refused(reading, :out_of_order) }
  if reading.lengths is some(lengths) and interval.to > (lengths.get(index) else 0) {
    return refused(reading, :past_the_end)
  }

  Reading {
    ..reading,
    stored: reading.stored.with_item_at(index, covered(bases, interval, reading.gap)),
  }
}

spec fn refused(reading: Reading, reason: LineFault) -> Reading {
  Reading { ..reading, refusal: Refusal { line: reading.line_count, reason } }
}

spec fn covered(bases: [F16], interval: lines.Interval, gap: F16) -> Stored {
  Stored {
    name: interval.name,
    bases: filled_to(filled_to(bases, interval.from, gap), interval.to, interval.value),
  }
}

spec fn filled_to(bases: [F16], length: Int, value: F16) -> [F16] {
  bases + repeated(value, max(length - bases.size, 0))
}

// The text that's written for some chromosomes.
internal spec fn text_of(stored: [Stored], gap: F16?) -> [u8] {
  last = stored.last() else return []
  text_of(stored[..stored.size - 1], gap) + lines_of(last.name, last.bases, gap)
}

spec fn lines_of(name: [u8], bases: [F16], gap: F16?) -> [u8] {
  decreases bases.size

  value = bases.last() else return []
  from = last_run_start(bases)
  earlier = lines_of(name, bases[..from], gap)
  if gap is some(given) and lines.are_alike(value, given) { return earlier }
  earlier + lines.line_of(lines.Interval { name, from, to: bases.size, value }) + ['\n']
}

spec fn last_run_start(bases: [F16]) -> Int {
  require bases.size > 0
  claim 0 <= result < bases.size
  claim every base in result..bases.size { bases[base] == bases[bases.size - 1] }
  claim result == 0 or bases[result - 1] != bases[bases.size - 1]

  if bases.size == 1 or bases[bases.size - 2] != bases[bases.size - 1] { return bases.size - 1 }
  last_run_start(bases[..bases.size - 1])
}
