// Lemmas that say that a written line means what it was written for.
part of lines

// The value that another comes back as.
pub spec fn read_back(value: F16) -> F16 {
  claim are_alike(result, value)

  if is_nan(value) { F16.from_bits(0x7e00) } else { value }
}

// Whether a text is one field, which is parsed as what a value should come back as.
pub spec fn spells(text: [u8], value: F16) -> Bool {
  is_word(text)
    and text.size <= 1 << 48
    and decimals.parse(text) returns parsed
    and parsed == read_back(value)
}

// `every_value_reads_back`, in proved.stet, shows this by trying every value.
pub spec fn values_read_back() -> Bool {
  opaque

  every value: F16 { spells(decimals.spelling_of(value), value) }
}

pub proof fn parses_back(interval: Interval) {
  spec line = line_of(interval)

  require values_read_back(), is_good_name(interval.name), is_utf8(interval.name)
  require 0 <= interval.from < interval.to <= Int.max_value()

  claim not line.has('\n') and not line.has('\r')
  claim meaning_of(line) == :interval(Interval { ..interval, value: read_back(interval.value) })

  (from, to) = (signed_decimal(interval.from), signed_decimal(interval.to))
  value = decimals.spelling_of(interval.value)
  number_reads_back(interval.from, 0)
  number_reads_back(interval.to, 0)
  prove spells(value, interval.value)
  prove line == interval.name + ['\t'] + (from + ['\t'] + (to + ['\t'] + value))
  prove fields_of(value) == [value]
  word_is_a_field(to, value)
  word_is_a_field(from, to + ['\t'] + value)
  word_is_a_field(interval.name, from + ['\t'] + (to + ['\t'] + value))
  prove fields_of(line) == [interval.name, from, to, value]
}

proof fn word_is_a_field(word: [u8], rest: [u8]) {
  require is_word(word)
  claim fields_of(word + ['\t'] + rest) == [word] + fields_of(rest)
}
