// Terms and lemmas for the proofs of reading bedGraph.
part of track

// The plain reader's state that matches this one's.
spec fn TextReader.reading(self) -> Reading {
  Reading {
    gap: @gap,
    stored: @track.contents(),
    lengths: if @lengths is some(lengths) {
      some(lengths.map(length => Int(length)))
    } else {
      none
    },
    line_count: @line_count,
    unfinished: @unfinished,
  }
}

// Reading one text and then another is the same as reading them joined.
proof fn texts_join(reading: Reading, first: [u8], second: [u8]) {
  claim with_text(with_text(reading, first), second) == with_text(reading, first + second)
  decreases second.size

  if second.size > 0 { texts_join(reading, first, second[..second.size - 1]) }
}

proof fn refusal_stays(reading: Reading, text: [u8]) {
  claim if reading.refusal is not none { with_text(reading, text) == reading }
}

proof fn reads_part_of_a_line(reading: Reading, text: [u8]) {
  require reading.refusal is none, not text.has('\n')
  claim with_text(reading, text) == Reading { ..reading, unfinished: reading.unfinished + text }
  decreases text.size

  if text.size > 0 { reads_part_of_a_line(reading, text[..text.size - 1]) }
}

// The plain reader takes the line that ends at `end`, and a refusal of it is the whole text's.
proof fn reads_to_a_line_end(start: Reading, text: [u8], at: Int, end: Int) {
  require 0 <= at <= end < text.size, text[end] == '\n', not text[at..end].has('\n')

  spec before = with_text(start, text[..at])
  spec line = before.unfinished + text[at..end]
  spec after = with_text(start, text[..end + 1])

  require before.refusal is none

  claim after == with_line(
    Reading { ..before, unfinished: [] },
    if line.last() == '\r' { line[..line.size - 1] } else { line },
  )
  claim if after.refusal is not none { with_text(start, text) == after }

  reads_part_of_a_line(before, text[at..end])
  texts_join(start, text[..at], text[at..end])
  texts_join(start, text[..end + 1], text[end + 1..])
  refusal_stays(after, text[end + 1..])
}
