// Lemmas that say that the plain reader of bedGraph gets back what the plain writer was given.
part of track

// The same names in the same order, and the same bits in every base, but for which NaN it is.
internal spec fn are_same_but_for_nans(a: [Stored], b: [Stored]) -> Bool {
  a.size == b.size and every index in 0..a.size {
    a[index].name == b[index].name
      and a[index].bases.size == b[index].bases.size
      and every base in 0..a[index].bases.size {
        lines.are_alike(a[index].bases[base], b[index].bases[base])
      }
  }
}

internal spec fn are_sizes_of(sizes: [(Text, Int)], stored: [Stored]) -> Bool {
  sizes.size == stored.size and every index in 0..sizes.size {
    sizes[index].0.bytes == stored[index].name and sizes[index].1 == stored[index].bases.size
  }
}

// What has been read would give these bases, if it were filled up with the gap value.
spec fn fills_to(read: [F16], bases: [F16], gap: F16) -> Bool {
  read.size <= bases.size and every base in 0..bases.size {
    lines.are_alike(if base < read.size { read[base] } else { gap }, bases[base])
  }
}

// The reader is between lines, has refused none, and has the names and lengths of `whole`.
spec fn is_ready(reading: Reading, whole: [Stored]) -> Bool {
  reading.refusal is none
    and reading.unfinished.size == 0
    and reading.lengths is some(lengths)
    and lengths.size == whole.size
    and reading.stored.size == whole.size
    and every index in 0..whole.size {
      reading.stored[index].name == whole[index].name and lengths[index] == whole[index].bases.size
    }
}

spec fn is_writable(whole: [Stored]) -> Bool {
  every index in 0..whole.size {
    lines.is_good_name(whole[index].name)
      and is_utf8(whole[index].name)
      and whole[index].bases.size <= Int.max_value()
      and every earlier in 0..index { whole[earlier].name != whole[index].name }
  }
}

internal proof fn text_reads_back(whole: [Stored], sizes: [(Text, Int)], left_out: F16?, gap: F16) {
  spec reading = reading_of(text_of(whole, left_out), gap, sizes)

  require lines.values_read_back(), is_writable(whole), are_sizes_of(sizes, whole)
  require left_out is none or left_out == gap

  claim first_fault(sizes) is none
  claim reading.refusal is none and are_same_but_for_nans(reading.stored, whole)

  start = first_reading(gap, sizes)
  chromosomes_read_back(start, whole, whole.size, left_out)
  prove lines.meaning_of([]) is :skipped
}

proof fn chromosomes_read_back(start: Reading, whole: [Stored], count: Int, left_out: F16?) {
  require lines.values_read_back(),
    is_writable(whole),
    is_ready(start, whole),
    0 <= count <= whole.size
  require every stored in start.stored { stored.bases.size == 0 }
  require left_out is none or left_out == start.gap

  spec after = with_text(start, text_of(whole[..count], left_out))
  claim is_ready(after, whole) and after.gap == start.gap
  claim every index in 0..count {
    fills_to(after.stored[index].bases, whole[index].bases, start.gap)
  }

  claim every index in count..whole.size { after.stored[index].bases.size == 0 }

  decreases count

  if count > 0 {
    last = whole[count - 1]
    earlier = text_of(whole[..count - 1], left_out)
    chromosomes_read_back(start, whole, count - 1, left_out)
    runs_read_back(with_text(start, earlier), whole, count - 1, last.bases, left_out)
    texts_join(start, earlier, lines_of(last.name, last.bases, left_out))
  }
}

proof fn runs_read_back(start: Reading, whole: [Stored], index: Int, bases: [F16], left_out: F16?) {
  require lines.values_read_back(),
    is_writable(whole),
    is_ready(start, whole),
    0 <= index < whole.size
  require start.stored[index].bases.size == 0, bases.size <= whole[index].bases.size
  require left_out is none or left_out == start.gap

  spec name = whole[index].name
  spec after = with_text(start, lines_of(name, bases, left_out))
  claim is_ready(after, whole) and after.gap == start.gap
  claim fills_to(after.stored[index].bases, bases, start.gap)
  claim every other in 0..whole.size {
    other == index or after.stored[other] == start.stored[other]
  }

  decreases bases.size

  if bases.last() is some(value) {
    from = last_run_start(bases)
    earlier = lines_of(name, bases[..from], left_out)
    interval = lines.Interval { name, from, to: bases.size, value }
    runs_read_back(start, whole, index, bases[..from], left_out)
    line_reads_back(with_text(start, earlier), whole, index, interval)
    texts_join(start, earlier, lines.line_of(interval) + ['\n'])
  }
}

proof fn line_reads_back(start: Reading, whole: [Stored], index: Int, interval: lines.Interval) {
  require lines.values_read_back(),
    is_writable(whole),
    is_ready(start, whole),
    0 <= index < whole.size
  require interval.name == whole[index].name
  require start.stored[index].bases.size <= interval.from < interval.to <= whole[index].bases.size

  spec line = lines.line_of(interval)
  spec read = lines.Interval { ..interval, value: lines.read_back(interval.value) }
  claim with_text(start, line + ['\n']) == Reading {
    ..start,
    line_count: start.line_count + 1,
    has_data: true,
    stored: start.stored.with_item_at(index, covered(start.stored[index].bases, read, start.gap)),
  }

  lines.parses_back(interval)
  reads_part_of_a_line(start, line)
  prove with_text(start, line + ['\n']) == with_line(start, line)
  prove start.stored.find_where(stored => stored.name == interval.name) == index
}
