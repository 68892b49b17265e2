// Compares each query with a scan of a plain list. The scans work on floats, and call nothing of
// the package's.
import half { F16 }
import random
import ../coverage { Span }
import ../samples {
  Values, any_value, chromosome_of, depth, infinity, minus_infinity, minus_zero, nan, other_nan,
  sample, some_ranges, zero,
}

fn scanned_maximum(bases: [F16]) -> F16? {
  var best: F16? = none
  for value in bases.filter(value => not value.to_f32().is_nan()) {
    so_far = best else value
    is_larger = value.to_f32() > so_far.to_f32() or (value == zero and so_far == minus_zero)
    best = if is_larger { value } else { so_far }
  }

  best
}

test "the maximum is what a scan finds" (seed: Int, values: Values) {
  made = sample(seed, values)
  for (from, to) in some_ranges(seed, made.bases.size) {
    expect made.chromosome.maximum(from, to) == scanned_maximum(made.bases[from..to])
  }
}

test "the maximum of odd values" {
  values = [
    nan,
    other_nan,
    minus_infinity,
    depth(-2.0),
    minus_zero,
    zero,
    minus_zero,
    infinity,
    nan,
  ]
  chromosome = chromosome_of(values.map(value => (value, 1)))
  expect chromosome.maximum(3, 3) is none
  expect chromosome.maximum(0, 2) is none
  expect chromosome.maximum(0, 3) == minus_infinity
  expect chromosome.maximum(0, 4) == depth(-2.0)
  expect chromosome.maximum(0, 5) == minus_zero
  expect chromosome.maximum(0, 7) == zero
  expect chromosome.maximum(0, 9) == infinity
}

// Each of these runs is too long to share a page with the next.
test "the maximum over many pages" {
  depths = List.filled_by(100, i => depth(F32(i * 37 % 101)))
  chromosome = chromosome_of(depths.map(value => (value, 70_000)))
  for first in 0..100 {
    for last in first..100 {
      found = chromosome.maximum(first * 70_000 + 69_999, (last + 1) * 70_000)
      expect found == scanned_maximum(depths[first..last + 1])
    }
  }
}

// The samples are small enough that an F64 sum of their half floats is exact.
fn scanned_mean(bases: [F16]) -> F64? {
  numbers = bases.map(value => F64(value.to_f32())).filter(number => not number.is_nan())
  var sum = 0.0
  for number in numbers { sum += number }
  if numbers.is_empty() { none } else { sum / F64(numbers.size) }
}

test "the mean is what a scan finds" (seed: Int, values: Values) {
  made = sample(seed, values)
  for (from, to) in some_ranges(seed, made.bases.size) {
    expected = scanned_mean(made.bases[from..to])
    expect made.chromosome.mean(from, to).map(mean => mean.bits())
      == expected.map(mean => mean.bits())
  }
}

test "the mean of odd values" {
  chromosome =
    chromosome_of([(nan, 2), (depth(3.0), 1), (depth(6.0), 2), (infinity, 1), (minus_infinity, 1)])
  expect chromosome.mean(3, 3) is none
  expect chromosome.mean(0, 2) is none
  expect chromosome.mean(0, 5) == 5.0
  expect chromosome.mean(0, 6) == F64.infinity()
  expect chromosome.mean(6, 7) == -F64.infinity()
  expect (try chromosome.mean(0, 7)).is_nan()
}

test "huge or infinite values earlier in a chromosome don't disturb a mean of tiny ones" {
  (tiny, small) = (F16.from_bits(1), F16.from_bits(3))
  var chromosome = chromosome_of([(depth(65_504.0), 1 << 62), (infinity, 1), (nan, 1)])
  start = chromosome.length
  for i in 0..1000 {
    chromosome.append(if i % 2 == 0 { tiny } else { small })
  }

  expect chromosome.mean(start, start + 1000) == F64(F16.from_bits(2).to_f32())
  expect chromosome.mean(0, 1 << 62) == 65_504.0
}

fn is_above(value: F16, threshold: F16) -> Bool { value.to_f32() > threshold.to_f32() }

test "the count above a threshold is what a scan finds" (seed: Int, values: Values) {
  made = sample(seed, values)
  var rng = random.stream(seed, 2)
  for (from, to) in some_ranges(seed, made.bases.size) {
    threshold = any_value(edit rng, values, from)
    expected = made.bases[from..to].count(value => is_above(value, threshold))
    expect made.chromosome.count_above(from, to, threshold) == expected
  }
}

test "odd values and thresholds compare as floats do" {
  chromosome =
    chromosome_of([(nan, 1), (minus_infinity, 2), (minus_zero, 4), (zero, 8), (infinity, 1 << 40)])
  counts = [nan, minus_infinity, minus_zero, zero, infinity].map(
    threshold => chromosome.count_above(0, 31, threshold)
  )
  expect counts == [0, 4 + 8 + 16, 16, 16, 0]
  expect chromosome.count_above(0, chromosome.length, zero) == 1 << 40
}

test "a threshold is rounded to a half float" {
  chromosome = chromosome_of([(depth(2052.0), 5)])
  expect chromosome.count_above(0, 5, depth(2051.0)) == 0
  expect chromosome.count_above(0, 5, depth(2050.0)) == 5
}

test "bases of -0 have a mean of 0 and a maximum of -0, and aren't above -0" {
  chromosome = chromosome_of([(minus_zero, 3)])
  expect (try chromosome.mean(0, 3)).bits() == 0
  expect chromosome.maximum(0, 3) == minus_zero
  expect chromosome.count_above(0, 3, minus_zero) == 0
}

test "the spans above a threshold are what a scan finds" (seed: Int, values: Values) {
  made = sample(seed, values)
  var rng = random.stream(seed, 2)
  for (from, to) in some_ranges(seed, made.bases.size) {
    threshold = any_value(edit rng, values, from)
    var expected = List<Span>(), at = from
    for stretch in made.bases[from..to].chunks_by(value => is_above(value, threshold)) {
      if is_above(stretch[0], threshold) { expected.push(Span { from: at, to: at + stretch.size }) }
      at += stretch.size
    }

    expect made.chromosome.spans_above(from, to, threshold).list() == expected
  }
}

test "a span crosses pages, and is cut to fit the range" {
  chromosome = chromosome_of([1, 5, 6, 7, 1, 1, 9].map(number => (depth(F32(number)), 100_000)))
  expect chromosome.spans_above(150_000, 650_000, depth(1.0)).list()
    == [Span { from: 150_000, to: 400_000 }, Span { from: 600_000, to: 650_000 }]
}

type Length = Int where 1 <= it <= Int.max_value() - 8

test "an even stretch has its own value as its mean, however long it is" (
  bits: u16,
  length: Length,
) {
  value = F16.from_bits(bits)
  chromosome = chromosome_of([(depth(0.1), 7), (value, length), (infinity, 1)])
  expected = if value.to_f32().is_nan() { none } else { some(F64(value.to_f32())) }
  expect chromosome.mean(7, chromosome.length - 1) == expected
}

test "a mean is rounded only once, though an F64 can't hold its sum" {
  runs = [(2279, 13_996_437), (8022, 8_614_419), (20_315, 40_764_412), (6907, 50_702_634)]
  chromosome = chromosome_of(runs.map(((bits, length)) => (F16.from_bits(u16(bits)), length)))
  expect chromosome.mean(0, chromosome.length) == 10.515639203090855
}

test "a mean is never above the maximum, though an F64 can't hold the length" {
  length = (1 << 53) + 1
  expect chromosome_of([(depth(3.0), length)]).mean(0, length) == 3.0
}
