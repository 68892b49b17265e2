// Each query as a scan over every base. The real queries are proved to give the same answers, so
// these say what they mean. They use no ranks, totals, runs or pages.
part of chromosome

fn Chromosome.plain_maximum(self, from: Int, to: Int) -> F16? fails BadRange {
  claim never panics

  @check_range(from, to)
  var best: F16? = none
  for base in from..to {
    value = @value_at(base)
    if not is_nan(value) { best = larger(best else value, value) }
  }

  best
}

// The sum is exact, so the order in which bases are added doesn't matter. This shares only the last
// rounding with `mean`, and that has a claim of its own.
fn Chromosome.plain_mean(self, from: Int, to: Int) -> F64? fails BadRange {
  claim never panics

  @check_range(from, to)
  var sum: i128 = 0, numbers = 0, has_infinity = false, has_minus_infinity = false
  for base in from..to {
    // Each variable describes the bases so far.
    invariant sum == model.sum_of_units(@bases[from..base])
    invariant numbers == @bases[from..base].count(halves.is_number)
    invariant has_infinity == (@bases[from..base].count(halves.is_plus_infinity) > 0)
    invariant has_minus_infinity == (@bases[from..base].count(halves.is_minus_infinity) > 0)

    value = @value_at(base)
    proof model.totals_of_run(@bases, base, base + 1, value)
    if is_nan(value) { continue }
    numbers += 1
    match signed_magnitude(value) {
      0x7c00 => has_infinity = true
      -0x7c00 => has_minus_infinity = true
      else => sum += plain_units(value)
    }
  }

  if numbers == 0 { return none }
  if has_infinity and has_minus_infinity { return F64.nan() }
  if has_infinity { return F64.infinity() }
  if has_minus_infinity { return -F64.infinity() }
  rounding.nearest_mean(sum, numbers)
}

// Returns a finite value in units of 2^-24, as IEEE 754 defines it.
fn plain_units(value: F16) -> Int {
  claim if value.bits() % 0x8000 < 0x7c00 { result == halves.units_of(value) }

  bits = Int(value.bits())
  (exponent, fraction) = (bits / 1024 % 32, bits % 1024)
  magnitude = if exponent == 0 { fraction } else { (1024 + fraction) << (exponent - 1) }
  if bits >= 0x8000 { -magnitude } else { magnitude }
}

// Like `plain_mean`, this shares only `nearest_mean` with the real query.
fn Chromosome.plain_median(self, from: Int, to: Int) -> F64? fails BadRange {
  claim if 0 <= from <= to <= @length {
    succeeds and is_median(result, @bases[from..to])
  } else {
    fails refusal and refusal == BadRange { from, to, length: @length }
  }

  @check_range(from, to)
  var numbers = List<F16>()
  for base in from..to {
    value = @value_at(base)
    if not is_nan(value) { numbers.push(value) }
  }

  if numbers.is_empty() { return none }
  numbers.sort_by(signed_magnitude)
  (lower, upper) = (numbers[(numbers.size - 1) / 2], numbers[numbers.size / 2])
  proof sorting_gives_the_place(@bases[from..to], numbers, (numbers.size - 1) / 2)
  proof sorting_gives_the_place(@bases[from..to], numbers, numbers.size / 2)
  prove numbers.size == @bases[from..to].count(value => not is_nan(value))
  plain_halfway(lower, upper)
}

fn plain_halfway(lower: F16, upper: F16) -> F64 {
  proved require not is_nan(lower) and not is_nan(upper) and not is_greater(lower, upper)
  claim is_halfway(result, lower, upper)

  match (signed_magnitude(lower), signed_magnitude(upper)) {
    (-0x7c00, 0x7c00) => F64.nan()
    (-0x7c00, _) => -F64.infinity()
    (_, 0x7c00) => F64.infinity()
    else => rounding.nearest_mean(plain_units(lower) + plain_units(upper), 2)
  }
}

// Whether this is the median of some bases. With an odd number of values, the middle two are one.
spec fn is_median(median: F64?, bases: [F16]) -> Bool {
  numbers = bases.count(value => not is_nan(value))
  found = median else return numbers == 0
  any lower: F16 {
    any upper: F16 {
      is_nth_highest(lower, numbers / 2, bases)
        and is_nth_highest(upper, (numbers - 1) / 2, bases)
        and is_halfway(found, lower, upper)
    }
  }
}

// Whether a number can come after `n` others, if some bases' numbers are listed from the highest
// down. At most `n` are greater than it, and more than `n` are at least as great.
spec fn is_nth_highest(number: F16, n: Int, bases: [F16]) -> Bool {
  not is_nan(number)
    and bases.count(value => is_greater(value, number)) <= n
    and n < bases.count(value => not is_nan(value) and not is_greater(number, value))
}

spec fn is_halfway(median: F64, a: F16, b: F16) -> Bool {
  has_infinity = signed_magnitude(a) == 0x7c00 or signed_magnitude(b) == 0x7c00
  has_minus_infinity = signed_magnitude(a) == -0x7c00 or signed_magnitude(b) == -0x7c00
  if has_infinity and has_minus_infinity { return identical(median, F64.nan()) }
  if has_infinity { return identical(median, F64.infinity()) }
  if has_minus_infinity { return identical(median, -F64.infinity()) }
  rounding.is_exact(median, plain_units(a) + plain_units(b), 2)
}

fn Chromosome.plain_count_above(self, from: Int, to: Int, threshold: F16) -> Int fails BadRange {
  claim never panics

  @check_range(from, to)
  var count = 0
  for base in from..to {
    if is_greater(@value_at(base), threshold) { count += 1 }
  }

  count
}

fn Chromosome.value_at(self, base: Int) -> F16 {
  claim if 0 <= base < @length { result == @bases[base] }

  @get(base) else panic("the range was checked")
}

fn is_nan(value: F16) -> Bool { value.bits() % 0x8000 > 0x7c00 }

// Returns the larger of two numbers, where 0 is larger than -0.
fn larger(a: F16, b: F16) -> F16 {
  if is_greater(b, a) or (b.bits() == 0 and a.bits() == 0x8000) { b } else { a }
}

// This is `a > b` on floats. The prover can't compare what `to_f32` gives, so it's spelled out in
// bits.
internal fn is_greater(a: F16, b: F16) -> Bool {
  not is_nan(a) and not is_nan(b) and signed_magnitude(a) > signed_magnitude(b)
}

fn signed_magnitude(value: F16) -> Int {
  bits = Int(value.bits())
  if bits >= 0x8000 { 0x8000 - bits } else { bits }
}
