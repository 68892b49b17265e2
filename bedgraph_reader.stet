// Builds a track from bedGraph text, which may come in pieces.
part of track

// The text that has been read so far.
internal type TextReader {
  // Each chromosome ends where its last line did.
  track: Track,
  gap: F16,

  // If there are sizes, the length that each of those chromosomes has to reach.
  lengths: List<Bases>?,
  internal readonly line_count: Int = 0,
  has_data: Bool = false,

  // The text since the last LF.
  unfinished: List<u8> = [],
}
  // No chromosome has outgrown its size.
  claim if @lengths is some(lengths) {
    lengths.size == @track.chromosomes.size and every index in 0..lengths.size {
      @track.chromosomes.value_at(index).length <= lengths[index]
    }
  }

internal fn TextReader.new(gap: F16, sizes: [(Text, Int)]?) -> TextReader fails BadSizes {
  claim first_fault(sizes) == if fails bad { some(bad) } else { none }
  claim if succeeds { result.reading() == first_reading(gap, sizes) }

  given = sizes else return TextReader { track: Track {}, gap, lengths: none }
  var track = Track {}, lengths = List<Bases>()
  for index, (name, length) in given {
    invariant every earlier in 0..index { fault_at(given, earlier) is none }

    prove if fault_at(given, index) is not none { first_fault(sizes) == fault_at(given, index) }
    if not lines.is_readable_name(name) { fail :bad_name(name) }
    if track.chromosomes.has(name) { fail :repeated_name(name) }
    if length < 0 { fail :negative_length(name) }
    track.chromosomes[name] = Chromosome.new()
    lengths.push(length)
  }

  TextReader { track, gap, lengths }
}

internal fn TextReader.add_pieces<E>(edit self, next_piece: fn() -> List<u8>? fails E | BadLine)
    fails E | BadLine {
  while next_piece() is some(piece) { @add_piece(piece) }
}

fn TextReader.add_piece(edit self, piece: [u8]) fails BadLine {
  spec start = (old self).reading()
  spec next = with_text(start, piece)

  claim @line_count <= old @line_count + piece.size
  claim if succeeds { next == @reading() }
  claim if fails BadLine(bad) {
    next.refusal == Refusal { line: bad.line, reason: bad.reason }
  }

  var at = 0
  while piece[at..].find('\n') is some(size) {
    invariant at <= piece.size and @reading() == with_text(start, piece[..at])
    invariant @line_count <= old @line_count + at

    proof reads_to_a_line_end(start, piece, at, at + size)

    // Only a line that began in an earlier piece is copied.
    if @unfinished.is_empty() {
      @add_line(without_cr(piece[at..at + size]))
    } else {
      @unfinished.extend(piece[at..at + size])
      line = @unfinished.take()
      @add_line(without_cr(line))
    }

    at += size + 1
  }

  proof reads_part_of_a_line(@reading(), piece[at..])
  proof texts_join(start, piece[..at], piece[at..])
  @unfinished.extend(piece[at..])
}

fn without_cr(line: [u8]) -> [u8] { line.strip_suffix("\r") else line }

// A byte order mark is only ignored at the very start of the text.
fn without_first_mark(line: [u8], number: Int) -> [u8] {
  if number == 1 { line.strip_prefix(lines.byte_order_mark) else line } else { line }
}

// Counts a line that has had its ending removed, and gives its number to any refusal of it.
fn TextReader.add_line(edit self, line: [u8]) fails BadLine {
  spec next = with_line((old self).reading(), line)

  claim @line_count == old @line_count + 1
  claim if succeeds { next == @reading() }
  claim if fails BadLine(bad) {
    next.refusal == Refusal { line: bad.line, reason: bad.reason }
  }

  @line_count = @line_count.checked_add(1) else panic("no text has 2^63 lines")
  @apply(lines.parse(without_first_mark(line, @line_count))) catch reason {
    fail BadLine { line: @line_count, reason }
  }
}

inline fn TextReader.apply(edit self, line: Line) fails LineFault {
  match line {
    :skipped => {}

    // The text can't show whether a later header starts another sample or repeats the first.
    :track_line => if @has_data { fail :second_track }
    :entry(entry) => {
      @has_data = true
      @add_entry(entry)
    }
  }
}

fn TextReader.add_entry(edit self, entry: Entry) fails LineFault {
  spec next = with_interval((old self).reading(), entry.interval())

  claim if succeeds { next == @reading() }
  claim if fails reason { next.refusal == Refusal { line: @line_count, reason } }

  Entry { name, run } = entry
  index = @track.chromosomes.position(name) else @add_chromosome(name)
  edit chromosome = @track.chromosomes.value_at(index)
  if run.from < chromosome.length { fail :out_of_order }
  if @lengths is some(lengths) and run.to > lengths[index] { fail :past_the_end }
  fill_to(edit chromosome, run.from, @gap)
  fill_to(edit chromosome, run.to, run.value)
}

// Returns the new chromosome's position.
fn TextReader.add_chromosome(edit self, name: Str) -> Int fails LineFault {
  if @lengths is not none { fail :not_in_sizes }
  @track.chromosomes.position_or_insert(name, Chromosome.new())
}

internal fn TextReader.finish(take self) -> Track fails BadLine {
  spec last = finished((old self).reading())

  claim if succeeds { last.refusal is none and last.stored == result.contents() }
  claim if fails BadLine(bad) {
    last.refusal == Refusal { line: bad.line, reason: bad.reason }
  }

  last_line = @unfinished.take()
  @add_line(last_line)
  spec stored = @track.contents()
  var track = take @track
  if @lengths is some(lengths) {
    for index, length in lengths {
      invariant track.contents() == last.stored[..index] + stored[index..]

      fill_to(edit track.chromosomes.value_at(index), length, @gap)
    }
  }

  track
}

// Appends bases of one value, until the chromosome has `length` of them.
inline fn fill_to(edit chromosome: Chromosome, length: Bases, value: F16) {
  proved require chromosome.length <= length
  claim chromosome.bases == filled_to(old chromosome.bases, length, value)

  chromosome.append_run(value, length - chromosome.length) catch _ { never }
}
