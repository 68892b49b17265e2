import ./samples {
  Values, chromosome_of, depth, minus_zero, nan, other_nan, sample, some_ranges, zero,
}

test "an empty chromosome has no bases" {
  chromosome = Chromosome.new()
  expect chromosome.length == 0 and chromosome.get(0) is none
}

test "every base reads back with the bits that were appended" (seed: Int, values: Values) {
  made = sample(seed, values)
  expect made.chromosome.length == made.bases.size
  for base in -1..=made.bases.size { expect made.chromosome.get(base) == made.bases.get(base) }
}

test "appending base by base gives the same chromosome as appending runs" (
  seed: Int,
  values: Values,
) {
  made = sample(seed, values)
  var chromosome = Chromosome.new()
  for value in made.bases { chromosome.append(value) }
  expect chromosome == made.chromosome
}

test "appending bases in batches gives the same chromosome too" (
  seed: Int,
  values: Values,
  size: u8,
) {
  made = sample(seed, values)
  var chromosome = Chromosome.new()
  chromosome.append_bases([])
  for batch in made.bases.chunks(Int(size) + 1) { chromosome.append_bases(batch) }
  expect chromosome == made.chromosome
}

test "a batch's runs may end anywhere in its blocks of 64" {
  (first, second) = (each(1, 63, 64, 65, 128, 200), each(0, 1, 63, 64, 65, 200))
  var chromosome = Chromosome.new()
  chromosome.append_bases(List.filled(first, zero) + List.filled(second, minus_zero))
  expect chromosome == chromosome_of([(zero, first), (minus_zero, second)])
}

test "chromosomes that differ in any base, or in length, aren't equal" {
  other = each(
    [(zero, 2), (nan, 4)],
    [(zero, 3), (nan, 2)],
    [(zero, 2), (other_nan, 3)],
    [(minus_zero, 2), (nan, 3)],
  )
  expect chromosome_of([(zero, 2), (nan, 3)]) != chromosome_of(other)
}

test "one changed bit in any page makes a chromosome unequal" (seed: Int, values: Values, bit: u8) {
  made = sample(seed, values)
  for (base, _) in some_ranges(seed, made.bases.size).filter(((from, to)) => from < to) {
    var bases = copy made.bases, changed = Chromosome.new()
    bases[base] = F16.from_bits(bases[base].bits() ^ (u16(1) << (bit % 16)))
    changed.append_bases(bases)
    expect changed != made.chromosome
  }
}

test "a run may start on either side of the largest offset that a page can store" {
  length = each(65_534, 65_535, 65_536, 65_537, 1 << 40)
  chromosome = chromosome_of([(depth(1.0), length), (depth(2.0), 1), (depth(3.0), length)])
  expect chromosome.get(length - 1) == depth(1.0)
  expect chromosome.get(length) == depth(2.0)
  expect chromosome.get(length + 1) == depth(3.0)
  expect chromosome.get(2 * length) == depth(3.0)
  expect chromosome.get(2 * length + 1) is none
}

test "a length that an Int can't hold is refused, and changes nothing" {
  var chromosome = chromosome_of([(depth(1.0), Int.max_value() - 1)])
  before = chromosome
  expect chromosome.append_run(depth(2.0), 2) fails TooLong {}
  expect chromosome.append_bases([zero, nan]) fails TooLong {}
  expect chromosome == before
  chromosome.append(depth(2.0))
  expect chromosome.get(Int.max_value() - 1) == depth(2.0)
  expect chromosome.append(depth(2.0)) fails TooLong {}
}

test "runs merge when their bits are equal, and only then" {
  var chromosome = Chromosome.new()
  for value in [zero, zero, minus_zero, nan, nan, other_nan] { chromosome.append(value) }
  chromosome.append_run(depth(7.0), 0)
  chromosome.append_run(other_nan, 4)
  expect chromosome.runs(0, 10).list() == [
    Run { from: 0, to: 2, value: zero },
    Run { from: 2, to: 3, value: minus_zero },
    Run { from: 3, to: 5, value: nan },
    Run { from: 5, to: 10, value: other_nan },
  ]
}

test "the last run of a full page still grows" {
  var chromosome = chromosome_of(List.filled_by(128, i => (depth(F32(i)), 1)))
  chromosome.append_run(depth(127.0), 100_000)
  expect chromosome.runs(127, chromosome.length).count() == 1
}

test "a range's runs are its stretches of equal bits" (seed: Int, values: Values) {
  made = sample(seed, values)
  for (from, to) in some_ranges(seed, made.bases.size) {
    var expected = List<Run>(), at = from
    for stretch in made.bases[from..to].chunks_by(value => value.bits()) {
      expected.push(Run { from: at, to: at + stretch.size, value: stretch[0] })
      at += stretch.size
    }

    expect made.chromosome.runs(from, to).list() == expected
  }
}

test "a range that isn't inside the chromosome is refused" {
  chromosome = chromosome_of([(depth(1.0), 10)])
  (from, to) =
    each((0, 11), (10, 11), (11, 11), (-1, 5), (6, 5), (Int.min_value(), Int.max_value()))
  expect chromosome.runs(from, to) fails BadRange { length: 10, .. }
  expect chromosome.mean(from, to) fails BadRange { length: 10, .. }
  expect chromosome.median(from, to) fails BadRange { length: 10, .. }
  expect chromosome.count_above(from, to, zero) fails BadRange { length: 10, .. }
  expect chromosome.spans_above(from, to, zero) fails BadRange { length: 10, .. }
  expect chromosome.maximum(from, to) fails BadRange { length: 10, .. }
}

// The proofs rest on this test. Both orders are transitive, so it's enough to compare neighbors.
test "is_greater is the order of floats" {
  (numbers, nans) = (
    all_halves().filter(value => not value.to_f32().is_nan()),
    all_halves().filter(value => value.to_f32().is_nan()),
  )
  in_order = numbers.sorted_by(value => value.to_f32())
  for at in 1..in_order.size {
    (lower, higher) = (in_order[at - 1], in_order[at])
    expect is_greater(higher, lower) == (higher.to_f32() > lower.to_f32())
    expect not is_greater(lower, higher)
  }

  for value in nans {
    expect not is_greater(value, in_order[0]) and not is_greater(in_order[in_order.size - 1], value)
  }

  expect numbers.all(halves.is_number) and not nans.any(halves.is_number)
}

// And on this one.
test "a plain mean of one base is the number that its bits stand for" {
  chromosome = chromosome_of(all_halves().map(value => (value, 1)))
  for base, value in all_halves() {
    number = F64(value.to_f32())
    expect chromosome.plain_mean(base, base + 1)
      == if number.is_nan() { none } else { some(number) }
  }
}

fn all_halves() -> List<F16> { List.filled_by(0x1_0000, bits => F16.from_bits(u16(bits))) }
