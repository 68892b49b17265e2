// Reads a track as bedGraph text. lines.stet has the form of each line.
part of track

// The first line of bedGraph text that was refused. Every line is counted, from 1.
pub data BadLine { line: Int, reason: LineFault }

BadLine is Shown {
  fn text(self) -> Text { "line {@line} of the bedGraph is refused, since {@reason}" }
}

// Reads a track from whole bedGraph text. Bases that no line covers get the value `gap`.
pub fn Track.from_bedgraph(text: [u8], gap: F16) -> Track fails BadLine {
  var reader = TextReader { track: Track {}, gap }
  var rest = text
  while rest.find('\n') is some(end) {
    reader.add_line(without_cr(rest[..end]))
    rest = rest[end + 1..]
  }

  reader.add_line(rest)
  reader.track
}

// The text that has been read so far. Each of the track's chromosomes ends where its last line did.
type TextReader { track: Track, gap: F16, line_count: Int = 0 }

fn without_cr(line: [u8]) -> [u8] { line.strip_suffix("\r") else line }

fn TextReader.add_line(edit self, line: [u8]) fails BadLine {
  @line_count = @line_count.checked_add(1) else panic("no text has 2^63 lines")
  {
    if lines.parse(line) is some(entry) { @add_entry(entry) }
  } catch reason {
    fail BadLine { line: @line_count, reason }
  }
}

fn TextReader.add_entry(edit self, entry: Entry) fails LineFault {
  edit chromosome = @track.get_or_add(entry.name)
  if entry.run.from < chromosome.length { fail :out_of_order }
  fill_to(edit chromosome, entry.run.from, @gap)
  fill_to(edit chromosome, entry.run.to, entry.run.value)
}

// Appends bases of one value, until the chromosome has `length` of them.
inline fn fill_to(edit chromosome: Chromosome, length: Bases, value: F16) {
  proved require chromosome.length <= length

  chromosome.append_run(value, length - chromosome.length) catch _ { never }
}
