// Terms and lemmas for the proofs of reading bedGraph.
part of track

// The plain reader's state that matches this one's.
internal spec fn TextReader.reading(self) -> Reading {
  Reading {
    gap: @gap,
    stored: @track.contents(),
    lengths: if @lengths is some(lengths) {
      some(lengths.map(length => Int(length)))
    } else {
      none
    },
    line_count: @line_count,
    has_data: @has_data,
    unfinished: @unfinished,
  }
}

// Reading one text and then another is the same as reading them joined.
internal proof fn texts_join(reading: Reading, first: [u8], second: [u8]) {
  claim with_text(with_text(reading, first), second) == with_text(reading, first + second)
  decreases second.size

  if second.size > 0 { texts_join(reading, first, second[..second.size - 1]) }
}

// If the start of a text is refused, the whole has the same refusal.
internal proof fn refusal_is_final(reading: Reading, text: [u8], size: Int) {
  require 0 <= size <= text.size
  claim if with_text(reading, text[..size]).refusal is not none {
    with_text(reading, text) == with_text(reading, text[..size])
  }

  decreases text.size - size

  if size < text.size { refusal_is_final(reading, text, size + 1) }
}

proof fn reads_part_of_a_line(reading: Reading, text: [u8]) {
  require reading.refusal is none, not text.has('\n')
  claim with_text(reading, text) == Reading { ..reading, unfinished: reading.unfinished + text }
  decreases text.size

  if text.size > 0 { reads_part_of_a_line(reading, text[..text.size - 1]) }
}

// The plain reader takes the line that ends at `end`, and a refusal of it is the whole text's.
proof fn reads_to_a_line_end(start: Reading, text: [u8], at: Int, end: Int) {
  require 0 <= at <= end < text.size, text[end] == '\n', not text[at..end].has('\n')

  spec before = with_text(start, text[..at])
  spec line = before.unfinished + text[at..end]
  spec after = with_text(start, text[..end + 1])

  require before.refusal is none

  claim after == with_line(
    Reading { ..before, unfinished: [] },
    if line.last() == '\r' { line[..line.size - 1] } else { line },
  )
  claim if after.refusal is not none { with_text(start, text) == after }

  reads_part_of_a_line(before, text[at..end])
  texts_join(start, text[..at], text[at..end])
}

internal proof fn lone_cr_gives_a_refusal(text: [u8], at: Int, gap: F16, sizes: [(Text, Int)]?) {
  require 0 <= at < text.size, text[at] == '\r', at + 1 == text.size or text[at + 1] != '\n'
  claim reading_of(text, gap, sizes).refusal is not none

  lone_cr_is_held(first_reading(gap, sizes), text, at)
}

// A CR with no LF after it stays in the unfinished line, until that line is refused.
proof fn lone_cr_is_held(start: Reading, text: [u8], at: Int) {
  require 0 <= at < text.size, text[at] == '\r', at + 1 == text.size or text[at + 1] != '\n'

  spec after = with_text(start, text)
  claim after.refusal is not none
    or after.unfinished.get(after.unfinished.size - (text.size - at)) == '\r'

  decreases text.size

  if at + 1 < text.size { lone_cr_is_held(start, text[..text.size - 1], at) }
}

internal proof fn mark_changes_no_reading(text: [u8], gap: F16, sizes: [(Text, Int)]?) {
  require not lines.starts_with_mark(text)
  claim reading_of("\u{feff}".bytes + text, gap, sizes) == reading_of(text, gap, sizes)

  start = first_reading(gap, sizes)
  reads_part_of_a_line(start, "\u{feff}".bytes)
  texts_join(start, "\u{feff}".bytes, text)
  mark_is_held(start, text)
}

// A mark stays before the first line until that ends, and then leaves no trace.
proof fn mark_is_held(start: Reading, text: [u8]) {
  require start.line_count == 0, start.unfinished.size == 0, start.refusal is none
  require not lines.starts_with_mark(text)

  spec plain = with_text(start, text)
  spec marked = with_text(Reading { ..start, unfinished: "\u{feff}".bytes }, text)
  claim marked == plain
    or (plain == Reading { ..start, unfinished: text }
      and marked == Reading { ..start, unfinished: "\u{feff}".bytes + text })

  decreases text.size

  if text.size > 0 { mark_is_held(start, text[..text.size - 1]) }
}
