// Rounds an exact mean to the nearest F64.
//
// Dividing two F64s would round the sum and the count first, and could put the mean of a long
// stretch above its maximum. So this divides integers, and builds the F64 from its bits.

// Whether no F64 is nearer than `mean` to `units / count` units of 2^-24. A tie goes to the even
// one, and a sum of zero gives 0 and not -0.
pub spec fn is_nearest(mean: F64, units: Int, count: Int) -> Bool {
  error = error_of(mean, units, count) else return false
  if error == 0 { return true }

  // The next F64 is `count` further from zero on this scale. The one before is as far the other
  // way, or half as far below a power of two.
  significand = significand_of(mean)
  if significand == 1 << 52 and error > 0 { return 4 * error <= count }
  if significand % 2 == 0 { -count <= 2 * error <= count } else { -count < 2 * error < count }
}

// Whether `mean` is exactly `units / count` units of 2^-24, and isn't -0.
pub spec fn is_exact(mean: F64, units: Int, count: Int) -> Bool {
  error_of(mean, units, count) == 0
}

// How much further from zero `mean` is than `units / count` units of 2^-24, on a scale where its
// last bit is worth `count`. It's none if `mean` has the wrong sign or an exponent that no mean
// has, and for a sum of zero, if it's anything but 0.
spec fn error_of(mean: F64, units: Int, count: Int) -> Int? {
  bits = Int(mean.bits())
  if units == 0 {
    return if bits == 0 { 0 } else { none }
  }

  (is_negative, exponent) = (bits >= 1 << 63, bits / (1 << 52) % 2048)
  if is_negative != (units < 0) or not (0 < exponent <= 1075 - 24) { return none }
  significand_of(mean) * count - (max(units, -units) << (1075 - 24 - exponent))
}

// As IEEE 754 lays it out, a normal F64 is `significand / 2^(1075 - exponent)`.
spec fn significand_of(number: F64) -> Int { (1 << 52) + Int(number.bits()) % (1 << 52) }

pub proof fn exact_half_is_unique(a: F64, b: F64, units: Int) {
  require is_exact(a, units, 2), is_exact(b, units, 2)
  claim identical(a, b)
}

// Returns the mean of `count` half floats whose sum is `units`.
pub fn nearest_mean(units: i128, count: Int) -> F64 {
  proved require count > 0 and -(count << 40) <= units <= count << 40
  claim is_nearest(result, units, count)
  claim never panics

  if units == 0 { return 0.0 }
  (scaled, scale) = scale_up(units.abs(), count)
  significand = divide(scaled, count)

  exponent = 1075 - 24 - scale
  if significand < 1 << 53 { return float_of(units < 0, exponent, significand) }

  // It was rounded up to a power of two.
  proof shift_of_sum(scale - 1, 1)
  float_of(units < 0, exponent + 1, 1 << 52)
}

fn float_of(is_negative: Bool, exponent: Int, significand: Int) -> F64 {
  proved require 0 < exponent < 2047 and 1 << 52 <= significand < 1 << 53
  claim (result.bits() >= 1 << 63) == is_negative and result.bits() / (1 << 52) % 2048 == exponent
  claim (1 << 52) + result.bits() % (1 << 52) == significand
  claim never panics

  magnitude = u64((exponent << 52) + (significand - (1 << 52)))
  F64.from_bits(if is_negative { magnitude + (1 << 63) } else { magnitude })
}

// Returns `units << scale` and that scale, which makes its quotient by `count` 53 bits long.
fn scale_up(units: i128, count: Int) -> (i128, Int) {
  proved require count > 0 and 0 < units <= count << 40
  claim 12 <= result.1 <= 116 and result.0 == units << result.1
  claim count << 52 <= result.0 < count << 53
  claim never panics

  scale = 52 + count.bit_width() - bit_width(units)
  scaled = units << scale
  if scaled < i128(count) << 52 { (scaled * 2, scale + 1) } else { (scaled, scale) }
}

fn bit_width(number: i128) -> Int {
  proved require number > 0
  claim 1 <= result <= 127 and 1 << (result - 1) <= number < 1 << result

  high = u64(number >> 64)
  proof shift_of_sum(64, high.bit_width())
  if high > 0 { 64 + high.bit_width() } else { u64(number).bit_width() }
}

// Divides, rounding to the nearest whole number, and a tie to the even one.
fn divide(scaled: i128, count: Int) -> Int {
  proved require count > 0 and count << 52 <= scaled < count << 53
  claim 1 << 52 <= result <= 1 << 53
  claim -count <= 2 * (result * count - scaled) <= count
  claim result % 2 == 0 or -count < 2 * (result * count - scaled) < count
  claim never panics

  Int(scaled.div_round(count, :half_even) else never)
}
