// What a line of bedGraph means, written plainly from the rules in README.md and NOTES.md. None of
// this runs. Values are left to decimals.stet, which is tested on every half float.
part of lines

pub spec data Interval { name: List<u8>, from: Int, to: Int, value: F16 }
pub spec type Meaning = skipped | track_line | refused(LineFault) | interval(Interval)

pub spec fn Entry.interval(self) -> Interval {
  Interval { name: @name.bytes, from: @run.from, to: @run.to, value: @run.value }
}

// The meaning of a line that has had its ending removed.
pub spec fn meaning_of(line: [u8]) -> Meaning {
  opaque

  claim if result is :interval(it) { 0 <= it.from < it.to <= Int.max_value() }

  if line.has('\r') { return :refused(:malformed) }
  fields = fields_of(line)
  if fields.size > 0 and fields[0] == "track".bytes { return :track_line }
  if fields.size == 0 or starts_no_data(fields[0]) { return :skipped }
  if fields.size != 4 or not is_utf8(fields[0]) or starts_with_mark(fields[0]) {
    return :refused(:malformed)
  }

  from = fields[1].parse_digits(10) else return :refused(:malformed)
  to = fields[2].parse_digits(10) else return :refused(:malformed)

  // No field in memory is longer than this, but a proof's may be.
  if from >= to or fields[3].size > 1 << 48 { return :refused(:malformed) }
  value = decimals.parse(fields[3]) catch error {
    return :refused(if error is :too_large { :value_too_large } else { :malformed })
  }

  :interval(Interval { name: fields[0], from, to, value })
}

spec fn fields_of(line: [u8]) -> List<List<u8>> {
  decreases line.size

  if line.size == 0 { return [] }
  if is_blank(line[0]) { return fields_of(line[1..]) }
  size = line.find_where(byte => is_blank(byte)) else line.size
  [line[..size]] + fields_of(line[size..])
}

spec fn is_blank(byte: u8) -> Bool { byte == ' ' or byte == '\t' }

spec fn starts_no_data(field: [u8]) -> Bool {
  field.first() == '#' or field == "track".bytes or field == "browser".bytes
}

// In UTF-8, a byte order mark is these three bytes.
pub spec fn starts_with_mark(bytes: [u8]) -> Bool {
  bytes.size >= 3 and bytes[0] == 0xef and bytes[1] == 0xbb and bytes[2] == 0xbf
}

// Drops the three bytes of a byte order mark, if some bytes start with one.
pub spec fn unmarked(bytes: [u8]) -> [u8] {
  if starts_with_mark(bytes) { bytes[3..] } else { bytes }
}

// The line that's written for an interval, without its ending.
pub spec fn line_of(interval: Interval) -> [u8] {
  opaque

  interval.name
    + ['\t']
    + signed_decimal(interval.from)
    + ['\t']
    + signed_decimal(interval.to)
    + ['\t']
    + decimals.spelling_of(interval.value)
}

pub spec fn is_good_name(name: [u8]) -> Bool {
  is_word(name) and not starts_no_data(name) and not starts_with_mark(name)
}

pub spec fn is_word(bytes: [u8]) -> Bool {
  bytes.size > 0 and every byte in bytes { not is_blank(byte) and byte != '\r' and byte != '\n' }
}

// Whether two values have the same bits, or are both NaNs.
pub spec fn are_alike(a: F16, b: F16) -> Bool { a == b or (is_nan(a) and is_nan(b)) }

spec fn is_nan(value: F16) -> Bool {
  value.bits() & 0x7c00 == 0x7c00 and value.bits() & 0x3ff != 0
}
