// What a half float's bits mean. From the top, there's a sign bit, 5 bits of exponent and 10 of
// fraction. The highest exponent is an infinity's if the fraction is 0, and otherwise a NaN's.
//
// The plain models spell these rules out again, so that one slip can't change both.
import half { F16 }

pub const sign_bit: u16 = 0x8000
const exponent_bits: u16 = 0x7c00
const fraction_bits: u16 = 0x03ff
const fraction_width = 10

// The 1 before a fraction, which isn't stored. A value whose exponent is 0 doesn't have it.
const leading_one: i16 = 1 << fraction_width
const highest_finite_exponent: u16 = 30

// Every finite half float is a whole number of units of 2^-24.
pub const unit_shift = 24
pub const units_in_one = 1 << unit_shift

// There's one for each fraction but 0.
pub const nans_per_sign = fraction_bits

pub const minus_zero = F16.from_bits(sign_bit)
pub const plus_infinity = F16.from_bits(exponent_bits)
pub const minus_infinity = F16.from_bits(sign_bit | exponent_bits)

// The usual NaN has only the top bit of its fraction set.
pub const nan = F16.from_bits(0x7e00)
pub const minus_nan = F16.from_bits(sign_bit | nan.bits())

// This is true of -0, and of half of the NaNs.
pub inline fn has_minus_sign(value: F16) -> Bool { value.bits() >= sign_bit }

pub inline fn without_sign(value: F16) -> F16 { F16.from_bits(value.bits() & ~sign_bit) }

// Whether a value isn't a NaN. The infinities count as numbers.
pub inline fn is_number(value: F16) -> Bool { without_sign(value).bits() <= exponent_bits }

pub inline fn is_plus_infinity(value: F16) -> Bool { value == plus_infinity }
pub inline fn is_minus_infinity(value: F16) -> Bool { value == minus_infinity }
pub inline fn is_either_infinity(value: F16) -> Bool { without_sign(value) == plus_infinity }

// Returns a finite value in units. Any other counts as 0 units.
pub inline fn units_of(value: F16) -> Int {
  claim -(1 << 40) < result < 1 << 40

  Int(significand_of(value)) << scale_of(value)
}

// Returns `units_of(value) * length`. It multiplies first, in 32 bits, which vectors do quickly.
pub inline fn units_of_short_run(value: F16, length: u16) -> Int {
  claim result == units_of(value) * length

  Int(i32(significand_of(value)) * i32(length)) << scale_of(value)
}

inline fn significand_of(value: F16) -> i16 {
  claim -0x800 < result < 0x800

  (exponent, fraction) = (value.bits() & exponent_bits, i16(value.bits() & fraction_bits))
  magnitude = if exponent == exponent_bits {
    0
  } else if exponent == 0 {
    fraction
  } else {
    fraction + leading_one
  }

  if has_minus_sign(value) { -magnitude } else { magnitude }
}

inline fn scale_of(value: F16) -> u16 {
  exponent = (value.bits() & exponent_bits) >> fraction_width
  min(max(exponent, 1), highest_finite_exponent) - 1
}
