// Reads and writes a track as bedGraph text. lines.stet has the form of each line.
part of track

// The first line of bedGraph text that was refused. Every line is counted, from 1.
pub data BadLine { line: Int, reason: LineFault }

BadLine is Shown {
  fn text(self) -> Text { "line {@line} of the bedGraph is refused, since {@reason}" }
}

// Why sizes were refused, with the name of the first chromosome that's at fault. A bad name is one
// that writing refuses, and comes before that entry's other faults.
pub type BadSizes = repeated_name(Text) | negative_length(Text) | bad_name(Text)

BadSizes is Shown {
  fn text(self) -> Text {
    match self {
      :repeated_name(name) => "the sizes have \"{name}\" twice"
      :negative_length(name) => "the sizes give \"{name}\" a negative length"
      :bad_name(name) => "the sizes have \"{name}\", a name that bedGraph can't hold"
    }
  }
}

// Reads a track from `next_piece`, which returns bedGraph text in pieces of any size, and then
// none. An empty piece doesn't end the text.
//
// Bases that no line covers get the value `gap`. If there are `sizes`, each a name and a length,
// the track has exactly those chromosomes, in that order.
pub fn Track.load_bedgraph<E>(
  gap: F16,
  sizes: [(Text, Int)]? = none,
  next_piece: fn() -> List<u8>? fails E | BadLine | BadSizes,
) -> Track fails E | BadLine | BadSizes {
  var reader = TextReader.new(gap, sizes)
  reader.add_pieces(next_piece)
  reader.finish()
}

// Reads a track from whole bedGraph text, as `load_bedgraph` would.
pub fn Track.from_bedgraph(text: [u8], gap: F16, sizes: [(Text, Int)]? = none) -> Track
    fails BadLine | BadSizes {
  spec plain = reading_of(text, gap, sizes)

  claim (fails BadSizes(_)) == not are_good_sizes(sizes)
  claim if fails BadSizes(bad) { first_fault(sizes) == bad }
  claim if succeeds { plain.refusal is none and plain.stored == result.contents() }
  claim if fails BadLine(bad) {
    plain.refusal == Refusal { line: bad.line, reason: bad.reason }
  }

  // The only recursion is in `Peaks.push`, which goes a level deeper for each 32 times as many
  // pages.
  claim never panics except ["deep recursion"]
  claim terminates

  var reader = TextReader.new(gap, sizes)
  reader.add_piece(text)
  reader.finish()
}

// The text that has been read so far.
type TextReader {
  // Each chromosome ends where its last line did.
  track: Track,
  gap: F16,

  // If there are sizes, the length that each of those chromosomes has to reach.
  lengths: List<Bases>?,
  line_count: Int = 0,
  has_data: Bool = false,

  // The text since the last LF.
  unfinished: List<u8> = [],
}
  // No chromosome has outgrown its size.
  claim if @lengths is some(lengths) {
    lengths.size == @track.chromosomes.size and every index in 0..lengths.size {
      @track.chromosomes.value_at(index).length <= lengths[index]
    }
  }

fn TextReader.new(gap: F16, sizes: [(Text, Int)]?) -> TextReader fails BadSizes {
  claim succeeds == are_good_sizes(sizes)
  claim if fails bad { first_fault(sizes) == bad }
  claim if succeeds { result.reading() == first_reading(gap, sizes) }

  given = sizes else return TextReader { track: Track {}, gap, lengths: none }
  var track = Track {}, lengths = List<Bases>()
  for index, (name, length) in given {
    invariant every earlier in 0..index { fault_at(given, earlier) is none }

    prove if fault_at(given, index) is not none { first_fault(sizes) == fault_at(given, index) }
    if not lines.is_readable_name(name) { fail :bad_name(name) }
    if track.chromosomes.has(name) { fail :repeated_name(name) }
    if length < 0 { fail :negative_length(name) }
    track.chromosomes[name] = Chromosome.new()
    lengths.push(length)
  }

  TextReader { track, gap, lengths }
}

fn TextReader.add_pieces<E>(edit self, next_piece: fn() -> List<u8>? fails E | BadLine)
    fails E | BadLine {
  while next_piece() is some(piece) { @add_piece(piece) }
}

fn TextReader.add_piece(edit self, piece: [u8]) fails BadLine {
  spec start = (old self).reading()
  spec next = with_text(start, piece)

  claim @line_count <= old @line_count + piece.size
  claim if succeeds { next == @reading() }
  claim if fails BadLine(bad) {
    next.refusal == Refusal { line: bad.line, reason: bad.reason }
  }

  var at = 0
  while piece[at..].find('\n') is some(size) {
    invariant at <= piece.size and @reading() == with_text(start, piece[..at])
    invariant @line_count <= old @line_count + at

    proof reads_to_a_line_end(start, piece, at, at + size)

    // Only a line that began in an earlier piece is copied.
    if @unfinished.is_empty() {
      @add_line(without_cr(piece[at..at + size]))
    } else {
      @unfinished.extend(piece[at..at + size])
      line = @unfinished.take()
      @add_line(without_cr(line))
    }

    at += size + 1
  }

  proof reads_part_of_a_line(@reading(), piece[at..])
  proof texts_join(start, piece[..at], piece[at..])
  @unfinished.extend(piece[at..])
}

fn without_cr(line: [u8]) -> [u8] { line.strip_suffix("\r") else line }
fn without_mark(line: [u8]) -> [u8] { line.strip_prefix(lines.byte_order_mark) else line }

fn TextReader.add_line(edit self, line: [u8]) fails BadLine {
  spec next = with_line((old self).reading(), line)

  claim @line_count == old @line_count + 1
  claim if succeeds { next == @reading() }
  claim if fails BadLine(bad) {
    next.refusal == Refusal { line: bad.line, reason: bad.reason }
  }

  @line_count = @line_count.checked_add(1) else panic("no text has 2^63 lines")
  unmarked = if @line_count == 1 { without_mark(line) } else { line }
  {
    match lines.parse(unmarked) {
      :skipped => {}

      // The text can't show whether a later header starts another sample or repeats the first.
      :track_line => if @has_data { fail LineFault.second_track }
      :entry(entry) => {
        @has_data = true
        @add_entry(entry)
      }
    }
  } catch reason {
    fail BadLine { line: @line_count, reason }
  }
}

fn TextReader.add_entry(edit self, entry: Entry) fails LineFault {
  spec next = with_interval((old self).reading(), entry.interval())

  claim if succeeds { next == @reading() }
  claim if fails reason { next.refusal == Refusal { line: @line_count, reason } }

  Entry { name, run } = entry
  index = @track.chromosomes.position(name) else @add_chromosome(name)
  edit chromosome = @track.chromosomes.value_at(index)
  if run.from < chromosome.length { fail :out_of_order }
  if @lengths is some(lengths) and run.to > lengths[index] { fail :past_the_end }
  fill_to(edit chromosome, run.from, @gap)
  fill_to(edit chromosome, run.to, run.value)
}

// Returns the new chromosome's position.
fn TextReader.add_chromosome(edit self, name: Str) -> Int fails LineFault {
  if @lengths is not none { fail :not_in_sizes }
  @track.chromosomes.position_or_insert(name, Chromosome.new())
}

fn TextReader.finish(take self) -> Track fails BadLine {
  spec last = finished((old self).reading())

  claim if succeeds { last.refusal is none and last.stored == result.contents() }
  claim if fails BadLine(bad) {
    last.refusal == Refusal { line: bad.line, reason: bad.reason }
  }

  last_line = @unfinished.take()
  @add_line(last_line)
  spec stored = @track.contents()
  var track = take @track
  if @lengths is some(lengths) {
    for index, length in lengths {
      invariant track.contents() == last.stored[..index] + stored[index..]

      fill_to(edit track.chromosomes.value_at(index), length, @gap)
    }
  }

  track
}

// Appends bases of one value, until the chromosome has `length` of them.
inline fn fill_to(edit chromosome: Chromosome, length: Bases, value: F16) {
  proved require chromosome.length <= length
  claim chromosome.bases == filled_to(old chromosome.bases, length, value)

  chromosome.append_run(value, length - chromosome.length) catch _ { never }
}

// A track has a chromosome whose name couldn't be read back from bedGraph.
pub data BadName { name: Text }

BadName is Shown {
  fn text(self) -> Text { "bedGraph can't hold a chromosome named \"{@name}\"" }
}

// Text is passed on in pieces of about this size.
const text_piece_size = 1 << 16

// Passes the track's bedGraph text to `write`, a piece at a time. Runs that have the bits of `gap`
// are left out, and if that's a NaN, so is every NaN. A refused track has nothing written.
pub fn Track.save_bedgraph<E>(self, gap: F16? = none, write: fn([u8]) fails E | BadName)
    fails E | BadName {
  var writer = TextWriter {}
  writer.put_track(self, gap, piece => write(piece))
}

// Returns all that `save_bedgraph` would write.
pub fn Track.to_bedgraph(self, gap: F16? = none) -> Text fails BadName {
  claim succeeds == every stored in @contents() { lines.is_good_name(stored.name) }
  claim if succeeds { result.bytes == text_of(@contents(), gap) }
  claim terminates

  var text = "", writer = TextWriter {}
  writer.put_track(self, gap, piece => {
    invariant text.bytes == writer.written

    text.add(piece)
  })

  text
}

// Text that's being written. For proofs, `written` is all that has been passed to `write`.
type TextWriter { piece: Text = "", written: ProofOnly<List<u8>> = proof_only([]) }

fn TextWriter.put_track<E>(edit self, track: Track, gap: F16?, write: fn(Str) fails E | BadName)
    fails E | BadName {
  proved require @written.size == 0 and @piece.size == 0
  claim if succeeds { @written == text_of(track.contents(), gap) }

  check_names(track)
  for index in 0..track.chromosomes.size {
    invariant @written + @piece.bytes == text_of(track.contents()[..index], gap)

    @put_runs(track.chromosomes.key_at(index), track.chromosomes.value_at(index), gap, write)
  }

  if not @piece.is_empty() { @flush(write) }
}

fn check_names(track: Track) fails BadName {
  claim succeeds == every stored in track.contents() { lines.is_good_name(stored.name) }
  claim if fails BadName(bad) {
    track.chromosomes.has(bad.name) and not lines.is_good_name(bad.name.bytes)
  }

  for name, _ in track.chromosomes {
    if not lines.is_readable_name(name) { fail BadName { name } }
  }
}

fn TextWriter.put_runs<E>(
  edit self,
  name: Str,
  chromosome: Chromosome,
  gap: F16?,
  write: fn(Str) fails E,
) fails E {
  spec bases = chromosome.bases
  spec earlier = old @written + old @piece.bytes

  claim if succeeds {
    @written + @piece.bytes == earlier + lines_of(name.bytes, bases, gap)
  }

  for run in chromosome.all_runs() {
    invariant @written + @piece.bytes == earlier + lines_of(name.bytes, bases[.._rest.at], gap)
    invariant _rest.at == 0 or _rest.at == bases.size or bases[_rest.at - 1] != bases[_rest.at]

    prove last_run_start(bases[..run.to]) == run.from
    if is_left_out(run.value, gap) { continue }
    lines.put(edit @piece, name, run)
    if @piece.size >= text_piece_size { @flush(write) }
  }
}

fn TextWriter.flush<E>(edit self, write: fn(Str) fails E) fails E {
  claim if succeeds {
    @written == old @written + old @piece.bytes and @piece.size == 0
  }

  write(@piece)
  @written = proof_only(@written + @piece.bytes)
  @piece.clear()
}

inline fn is_left_out(value: F16, gap: F16?) -> Bool {
  claim result == (gap is some(given) and lines.are_alike(value, given))

  given = gap else return false
  if is_number(given) { value == given } else { not is_number(value) }
}
