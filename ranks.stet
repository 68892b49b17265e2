// Ranks put half floats in order, so that queries can compare them as small integers.
//
// Every bit pattern has its own rank. The NaNs come first, and then the numbers from -infinity up
// to infinity, with -0 just before 0.
import half { F16 }

pub type Rank = u16

// Each sign has this many NaNs.
const nans_per_sign: u16 = 0x3ff

// The rank of -infinity. Every rank below it is a NaN's.
pub const lowest_number: Rank = 2 * nans_per_sign

pub inline fn rank_of(value: F16) -> Rank {
  bits = value.bits()
  ordered = if bits >= 0x8000 { ~bits } else { bits | 0x8000 }

  // That order has NaNs at both ends, so this wraps the top ones around to the bottom.
  ordered +% nans_per_sign
}

// Returns the number that has a rank, or none if it's a NaN's.
pub fn number_of(rank: Rank) -> F16? {
  if rank < lowest_number { return none }
  ordered = rank - nans_per_sign
  F16.from_bits(if ordered >= 0x8000 { ordered & 0x7fff } else { ~ordered })
}

// Returns the highest rank that isn't above a threshold. As with floats, 0 isn't above -0, a NaN
// isn't above anything, and nothing is above a NaN.
pub fn bar_for(threshold: F16) -> Rank {
  rank = rank_of(threshold)
  if rank < lowest_number { return Rank.max_value() }
  if threshold.bits() == 0x8000 { rank + 1 } else { rank }
}
