// Single lines of bedGraph text.
part plain_lines, proofs/lines

import half { F16 }
import ./chromosome { Run }
import ./decimals

// Why a line was refused. One that has several faults gets the first of these.
pub type LineFault =
  | malformed
  | value_too_large
  | out_of_order
  | not_in_sizes
  | past_the_end
  | second_track

pub LineFault is Shown {
  fn text(self) -> Text {
    match self {
      :malformed => "it's malformed"
      :value_too_large => "its value is too large for a half float"
      :out_of_order => "it starts before the end of its chromosome's previous line"
      :not_in_sizes => "its chromosome isn't in the sizes"
      :past_the_end => "it goes past its chromosome's end"
      :second_track => "it's a track line after data, so it may start a second track"
    }
  }
}

// A line that isn't refused. A blank line, a comment or a `browser` line is skipped, a `track` line
// is the header that starts a track, and any other is an entry of data.
pub type Line = skipped | track_line | entry(Entry)

// What a line of data says: that some bases of a chromosome have a value.
pub data Entry { name: Str, run: Run }

const blanks = ascii_set(" \t")

// Some Windows editors write this at the start of a file.
pub const byte_order_mark = "\u{feff}"

// Parses a line that has had its ending removed.
pub fn parse(line: [u8]) -> Line fails LineFault {
  claim match meaning_of(line) {
    :skipped => succeeds and result is :skipped
    :track_line => succeeds and result is :track_line
    :refused(reason) => fails reason
    :interval(interval) => succeeds and result is :entry(entry) and entry.interval() == interval
  }

  // This comes before skipping, since text whose lines end in CR alone is all one line.
  if line.has('\r') { fail :malformed }

  (name_field, after_name) = cut_field(line)
  match role_of(name_field) {
    :name => {}
    :skips_line => return :skipped
    :starts_track => return :track_line
    :forbidden => fail :malformed
  }

  (start_field, after_start) = cut_field(after_name)
  (end_field, after_end) = cut_field(after_start)
  (value_field, after_value) = cut_field(after_end)
  if not cut_field(after_value).0.is_empty() { fail :malformed }
  name = name_field.utf8() else fail :malformed
  from = start_field.parse_digits(10) else fail :malformed
  to = end_field.parse_digits(10) else fail :malformed
  if from >= to { fail :malformed }
  value = decimals.parse(value_field) catch error {
    fail if error is :too_large { LineFault.value_too_large } else { LineFault.malformed }
  }

  :entry(Entry { name, run: Run { from, to, value } })
}

// Returns the first field, which is empty if there are none, and what comes after it.
inline fn cut_field(text: [u8]) -> ([u8], [u8]) {
  claim fields_of(text) == if result.0.size == 0 { [] } else { [result.0] + fields_of(result.1) }
  claim result.0.size > 0 or result.1.size == 0

  prove every at in 0..text.skip(0, blanks) + 1 { fields_of(text[at..]) == fields_of(text) }
  rest = text[text.skip(0, blanks)..]
  size = rest.find_in_or_end(blanks)
  (rest[..size], rest[size..])
}

// What a first field makes of its line.
type Role = name | skips_line | starts_track | forbidden

// This is the whole rule for which fields are names. Reading and writing both go by it.
inline fn role_of(first_field: [u8]) -> Role {
  if first_field.is_empty() or first_field[0] == '#' { return :skips_line }
  if first_field == "browser".bytes { return :skips_line }
  if first_field == "track".bytes { return :starts_track }

  // A mark doesn't print, so it would start a second chromosome that looks like the first.
  if first_field.starts_with(byte_order_mark) { :forbidden } else { :name }
}

// Whether `parse` would give this name back from a line that began with it.
pub fn is_readable_name(name: Str) -> Bool {
  claim result == is_good_name(name.bytes)

  is_one_field(name) and role_of(name) is :name
}

// Whether some text would be read as a single field, and not be split or end its line.
pub fn is_one_field(text: Str) -> Bool {
  claim result == is_word(text.bytes)

  not text.is_empty() and text.bytes.all(byte => byte is not ' ' | '\t' | '\r' | '\n')
}

// Appends a run's line, with its ending.
pub fn put(edit text: Text, name: Str, run: Run) {
  claim text.bytes
    == old text.bytes
      + line_of(Interval { name: name.bytes, from: run.from, to: run.to, value: run.value })
      + ['\n']

  text.add(name)
  text.push('\t')
  text.add_int(run.from)
  text.push('\t')
  text.add_int(run.to)
  text.push('\t')
  decimals.put(edit text, run.value)
  text.push('\n')
}
