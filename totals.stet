// Exact totals of bases, from which a mean is worked out.
//
// Every finite half float is a whole number of units of 2^-24, so sums are kept as integers. They
// never round, and one total can be subtracted from another to give the total of the bases between.
import half { F16 }
import ./halves { is_minus_infinity, is_number, is_plus_infinity, units_of }
import ./rounding

pub data Totals {
  // The sum of the finite values, in units.
  sum: i128 = 0,

  // How many bases aren't NaN, and how many of those are each infinity.
  numbers: Int = 0,
  infinities: Int = 0,
  minus_infinities: Int = 0,
}

pub inline fn Totals.of_run(value: F16, length: Int) -> Totals {
  Totals {
    sum: i128(units_of(value)) * length,
    numbers: if is_number(value) { length } else { 0 },
    infinities: if is_plus_infinity(value) { length } else { 0 },
    minus_infinities: if is_minus_infinity(value) { length } else { 0 },
  }
}

pub spec fn sum_fits(sum: Int) -> Bool { i128.min_value() <= sum <= i128.max_value() }
pub spec fn count_fits(count: Int) -> Bool { 0 <= count <= Int.max_value() }

pub inline fn Totals.plus(self, other: Totals) -> Totals {
  proved require sum_fits(@sum + other.sum), count_fits(@numbers + other.numbers)
  proved require count_fits(@infinities + other.infinities)
  proved require count_fits(@minus_infinities + other.minus_infinities)

  Totals {
    sum: @sum + other.sum,
    numbers: @numbers + other.numbers,
    infinities: @infinities + other.infinities,
    minus_infinities: @minus_infinities + other.minus_infinities,
  }
}

pub inline fn Totals.minus(self, other: Totals) -> Totals {
  proved require sum_fits(@sum - other.sum), count_fits(@numbers - other.numbers)
  proved require count_fits(@infinities - other.infinities)
  proved require count_fits(@minus_infinities - other.minus_infinities)

  Totals {
    sum: @sum - other.sum,
    numbers: @numbers - other.numbers,
    infinities: @infinities - other.infinities,
    minus_infinities: @minus_infinities - other.minus_infinities,
  }
}

// Returns the mean of the bases that aren't NaN, or none if there aren't any.
pub fn Totals.mean(self) -> F64? {
  proved require -(@numbers << 40) <= @sum <= @numbers << 40

  if @numbers == 0 { return none }
  match (@infinities > 0, @minus_infinities > 0) {
    (true, true) => F64.nan()
    (true, false) => F64.infinity()
    (false, true) => -F64.infinity()
    (false, false) => rounding.nearest_mean(@sum, @numbers)
  }
}
