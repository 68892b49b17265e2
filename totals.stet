// Exact totals of bases, from which a mean is worked out.
//
// Every finite half float is a whole number of units of 2^-24, so sums are kept as integers. They
// never round, and one total can be subtracted from another to give the total of the bases between.
import half { F16 }
import ./rounding

pub data Totals {
  // The sum of the finite values, in units.
  sum: i128 = 0,

  // How many bases aren't NaN, and how many of those are each infinity.
  numbers: Int = 0,
  infinities: Int = 0,
  minus_infinities: Int = 0,
}

// A finite value is `significand_of(value) << scale_of(value)` units. Any other counts as 0 units.
pub inline fn significand_of(value: F16) -> i16 {
  claim -0x800 < result < 0x800

  (exponent, fraction) = (value.bits() & 0x7c00, i16(value.bits() & 0x3ff))
  magnitude = if exponent == 0x7c00 {
    0
  } else if exponent == 0 {
    fraction
  } else {
    fraction + 0x400
  }

  if value.bits() >= 0x8000 { -magnitude } else { magnitude }
}

pub inline fn scale_of(value: F16) -> u16 { min(max((value.bits() >> 10) & 31, 1), 30) - 1 }

pub inline fn units_of(value: F16) -> Int {
  claim -(1 << 40) < result < 1 << 40

  Int(significand_of(value)) << scale_of(value)
}

// Returns `units_of(value) * length`. It multiplies first, in 32 bits, which vectors do quickly.
pub inline fn units_of_short_run(value: F16, length: u16) -> Int {
  claim result == units_of(value) * length

  Int(i32(significand_of(value)) * i32(length)) << scale_of(value)
}

pub inline fn is_number(value: F16) -> Bool { value.bits() & 0x7fff <= 0x7c00 }
pub inline fn is_infinity(value: F16) -> Bool { value.bits() == 0x7c00 }
pub inline fn is_minus_infinity(value: F16) -> Bool { value.bits() == 0xfc00 }

pub inline fn Totals.of_run(value: F16, length: Int) -> Totals {
  Totals {
    sum: i128(units_of(value)) * length,
    numbers: if is_number(value) { length } else { 0 },
    infinities: if is_infinity(value) { length } else { 0 },
    minus_infinities: if is_minus_infinity(value) { length } else { 0 },
  }
}

pub spec fn sum_fits(sum: Int) -> Bool { i128.min_value() <= sum <= i128.max_value() }
pub spec fn count_fits(count: Int) -> Bool { 0 <= count <= Int.max_value() }

pub inline fn Totals.plus(self, other: Totals) -> Totals {
  proved require sum_fits(@sum + other.sum), count_fits(@numbers + other.numbers)
  proved require count_fits(@infinities + other.infinities)
  proved require count_fits(@minus_infinities + other.minus_infinities)

  Totals {
    sum: @sum + other.sum,
    numbers: @numbers + other.numbers,
    infinities: @infinities + other.infinities,
    minus_infinities: @minus_infinities + other.minus_infinities,
  }
}

pub inline fn Totals.minus(self, other: Totals) -> Totals {
  proved require sum_fits(@sum - other.sum), count_fits(@numbers - other.numbers)
  proved require count_fits(@infinities - other.infinities)
  proved require count_fits(@minus_infinities - other.minus_infinities)

  Totals {
    sum: @sum - other.sum,
    numbers: @numbers - other.numbers,
    infinities: @infinities - other.infinities,
    minus_infinities: @minus_infinities - other.minus_infinities,
  }
}

// Returns the mean of the bases that aren't NaN, or none if there aren't any.
pub fn Totals.mean(self) -> F64? {
  proved require -(@numbers << 40) <= @sum <= @numbers << 40

  if @numbers == 0 { return none }
  match (@infinities > 0, @minus_infinities > 0) {
    (true, true) => F64.nan()
    (true, false) => F64.infinity()
    (false, true) => -F64.infinity()
    (false, false) => rounding.nearest_mean(@sum, @numbers)
  }
}
