// Ranks put half floats in order, so that queries can compare them as small integers.
//
// Every bit pattern has its own rank. The NaNs come first, and then the numbers from -infinity up
// to infinity, with -0 just before 0.
import half { F16 }
import ./halves { nans_per_sign, sign_bit }

pub type Rank = u16

// The rank of -infinity. Every rank below it is a NaN's.
pub const lowest_number: Rank = 2 * nans_per_sign

pub inline fn rank_of(value: F16) -> Rank {
  bits = value.bits()
  ordered = if halves.has_minus_sign(value) { ~bits } else { bits | sign_bit }

  // That order has NaNs at both ends, so this wraps the top ones around to the bottom.
  ordered +% nans_per_sign
}

// Returns the number that has a rank, or none if it's a NaN's.
pub fn number_of(rank: Rank) -> F16? {
  if rank < lowest_number { return none }
  ordered = rank - nans_per_sign
  F16.from_bits(if ordered >= sign_bit { ordered & ~sign_bit } else { ~ordered })
}

// Returns the highest rank that isn't above a threshold. As with floats, 0 isn't above -0, a NaN
// isn't above anything, and nothing is above a NaN.
pub fn bar_for(threshold: F16) -> Rank {
  rank = rank_of(threshold)
  if rank < lowest_number { return Rank.max_value() }
  if threshold == halves.minus_zero { rank + 1 } else { rank }
}
