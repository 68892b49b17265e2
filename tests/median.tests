// Tests the median by examples, and against a sorted list of floats.
import half { F16 }
import ../coverage { BadRange, Chromosome, Track }
import ../samples {
  Values, chromosome_of, depth, infinity, minus_infinity, minus_zero, nan, other_nan, sample,
  some_ranges, zero,
}

fn of_bases(bases: [F16]) -> Chromosome { chromosome_of(bases.map(value => (value, 1))) }

fn of_depths(depths: [F32]) -> Chromosome { of_bases(depths.map(depth)) }

test "a pile-up drags the mean, but not the median" {
  chromosome = of_depths([30.0, 30.0, 2000.0, 28.0, 31.0])
  expect chromosome.mean(0, 5) == 423.8
  expect chromosome.median(0, 5) == 30.0
  expect chromosome.median(2, 5) == 31.0
  expect chromosome.median(2, 3) == 2000.0
}

test "a run counts as often as it has bases in the range" {
  chromosome = chromosome_of([(depth(10.0), 3), (depth(30.0), 1), (depth(20.0), 2)])
  expect chromosome.median(0, 6) == 15.0
  expect chromosome.median(1, 6) == 20.0
  expect chromosome.median(0, 4) == 10.0
}

test "a median is exactly halfway, though no half float has that value or the sum" {
  expect of_depths([2048.0, 2050.0]).median(0, 2) == 2049.0
  expect of_depths([65_504.0, 65_504.0]).median(0, 2) == 65_504.0
  expect of_bases([depth(65_504.0), F16.from_bits(1)]).median(0, 2) == 32_752.0 + 1.0 / F64(1 << 25)
}

test "a median leaves out NaNs, and refuses a range that isn't inside the chromosome" {
  chromosome = of_bases([depth(5.0), nan, other_nan, nan, depth(1.0), depth(9.0)])
  expect chromosome.median(0, 6) == 5.0
  expect chromosome.median(0, 5) == 3.0
  expect chromosome.median(1, 4) is none
  expect chromosome.median(6, 6) is none
  expect chromosome.median(0, 7) fails BadRange { from: 0, to: 7, length: 6 }
  expect chromosome.median(-1, 2) fails BadRange { from: -1, to: 2, length: 6 }
  expect chromosome.median(3, 2) fails BadRange { from: 3, to: 2, length: 6 }
  expect Chromosome.new().median(0, 0) is none
}

test "a median can be negative" {
  expect of_depths([-1.0, 4.0, -3.0, -2.0]).median(0, 4) == -1.5
}

test "a median of zero has no minus sign" {
  bases: List<F16> =
    each([minus_zero], [minus_zero, minus_zero], [zero, minus_zero], [depth(-3.0), depth(3.0)])
  expect (try of_bases(bases).median(0, bases.size)).bits() == 0
}

test "infinities take their place in the order" {
  chromosome = of_bases([depth(1.0), infinity, depth(2.0)])
  expect chromosome.median(0, 3) == 2.0
  expect chromosome.median(0, 2) == F64.infinity()
  expect (try of_bases([minus_infinity, infinity]).median(0, 2)).is_nan()
  expect of_bases([minus_infinity, depth(1.0)]).median(0, 2) == -F64.infinity()
  expect of_bases([infinity, minus_infinity, depth(1.0)]).median(0, 3) == 1.0
}

test "a long run costs a median no time per base" {
  chromosome = chromosome_of([(depth(1.0), 1 << 62), (depth(3.0), (1 << 62) - 1)])
  expect chromosome.median(0, chromosome.length) == 1.0
  expect chromosome.median(1, chromosome.length) == 2.0
}

test "a bedGraph's gaps count toward a median, unless they're NaN" {
  text = "c 2 5 10\nc 8 9 30\n"
  (gap, expected) = each((zero, 0.0), (nan, 10.0))
  track = Track.from_bedgraph(text, gap, [("c", 10)])
  expect (try track.get("c")).median(0, 10) == expected
}

test "every half float is its own median, and neighbors have theirs halfway between" {
  bases = List.filled_by(0x1_0000, bits => F16.from_bits(u16(bits)))
  chromosome = of_bases(bases)
  for from in 0..bases.size {
    for to in from + 1..=min(from + 2, bases.size) {
      expect bits_of(chromosome.median(from, to)) == bits_of(sorted_median(bases[from..to]))
    }
  }
}

test "the median is the middle of the sorted bases" (seed: Int, values: Values) {
  made = sample(seed, values)
  for (from, to) in some_ranges(seed, made.bases.size) {
    expect bits_of(made.chromosome.median(from, to)) == bits_of(sorted_median(made.bases[from..to]))
  }
}

// This works on floats, and calls nothing of the package's. An F64 holds the sum of any two half
// floats exactly.
fn sorted_median(bases: [F16]) -> F64? {
  numbers = bases.map(value => F64(value.to_f32())).filter(number => not number.is_nan())
  if numbers.is_empty() { return none }
  in_order = numbers.sorted_by(number => number)
  halfway = (in_order[(numbers.size - 1) / 2] + in_order[numbers.size / 2]) / 2.0
  if halfway == 0.0 { 0.0 } else { halfway }
}

// Unlike `==` on floats, these tell 0 from -0, and take all NaNs to be the same.
fn bits_of(median: F64?) -> u64? {
  median.map(number => if number.is_nan() { F64.nan().bits() } else { number.bits() })
}
