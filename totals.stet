// Exact totals of bases, from which a mean is worked out.
//
// Every finite half float is a whole number of units of 2^-24, so sums are kept as integers. They
// never round, and one total can be subtracted from another to give the total of the bases between.
import half { F16 }

const units_in_one = 1 << 24

pub data Totals {
  // The sum of the finite values, in units.
  sum: i128 = 0,

  // How many bases aren't NaN, and how many of those are each infinity.
  numbers: Int = 0,
  infinities: Int = 0,
  minus_infinities: Int = 0,
}

pub type Units = Int where -(1 << 40) < it < 1 << 40

// Returns a finite value in units, and 0 for any other.
pub inline fn units_of(value: F16) -> Units {
  bits = Int(value.bits())
  (exponent, fraction) = ((bits >> 10) & 31, bits & 0x3ff)
  magnitude = match exponent {
    0 => fraction
    31 => 0
    else => (fraction + 0x400) << (exponent - 1)
  }

  if bits >= 0x8000 { -magnitude } else { magnitude }
}

pub inline fn is_number(value: F16) -> Bool { value.bits() & 0x7fff <= 0x7c00 }
pub inline fn is_infinity(value: F16) -> Bool { value.bits() == 0x7c00 }
pub inline fn is_minus_infinity(value: F16) -> Bool { value.bits() == 0xfc00 }

pub inline fn Totals.of_run(value: F16, length: Int) -> Totals {
  Totals {
    sum: i128(units_of(value)) * length,
    numbers: if is_number(value) { length } else { 0 },
    infinities: if is_infinity(value) { length } else { 0 },
    minus_infinities: if is_minus_infinity(value) { length } else { 0 },
  }
}

pub inline fn Totals.plus(self, other: Totals) -> Totals {
  Totals {
    sum: @sum + other.sum,
    numbers: @numbers + other.numbers,
    infinities: @infinities + other.infinities,
    minus_infinities: @minus_infinities + other.minus_infinities,
  }
}

pub inline fn Totals.minus(self, other: Totals) -> Totals {
  Totals {
    sum: @sum - other.sum,
    numbers: @numbers - other.numbers,
    infinities: @infinities - other.infinities,
    minus_infinities: @minus_infinities - other.minus_infinities,
  }
}

// Returns the mean of the bases that aren't NaN, or none if there aren't any.
pub fn Totals.mean(self) -> F64? {
  if @numbers == 0 { return none }
  match (@infinities > 0, @minus_infinities > 0) {
    (true, true) => F64.nan()
    (true, false) => F64.infinity()
    (false, true) => -F64.infinity()
    (false, false) => F64(@sum) / F64(@numbers) / F64(units_in_one)
  }
}
