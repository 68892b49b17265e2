import random

// These were worked out with exact fractions, apart from the package.
test "ties, carries and the ends of the range" {
  most = Int.max_value()
  cases: List<(i128, Int, u64)> = [
    (0, 5, 0),
    (-1, 3, 0xbe55_5555_5555_5555),
    (1, most, 0x3a80_0000_0000_0000),
    (i128(most) * (65_504 << 24), most, 0x40ef_fc00_0000_0000),
    ((1 << 53) + 1, 1 << 53, 0x3e70_0000_0000_0000),  // A tie goes down to an even number,
    ((1 << 53) + 3, 1 << 53, 0x3e70_0000_0000_0002),  // or up to one.
    (-(1 << 53) - 1, 1 << 53, 0xbe70_0000_0000_0000),
    ((1 << 54) + 3, 1 << 54, 0x3e70_0000_0000_0001),
    ((1 << 54) - 1, 1 << 54, 0x3e70_0000_0000_0000),  // This rounds up to a power of two,
    ((1 << 55) - 3, 1 << 55, 0x3e6f_ffff_ffff_ffff),  // and this doesn't.
  ]

  for (units, count, bits) in cases { expect nearest_mean(units, count).bits() == bits }
}

// The processor's division rounds once, if F64s hold both numbers. A factor that they share takes
// them beyond that, and doesn't change the answer.
test "a mean is the quotient that the processor gives" (seed: Int) {
  var rng = random.new(seed)
  for _ in 0..200 {
    count = 1 + rng.below(1 << rng.below(54))
    units = rng.below(1 << rng.below(min(count.bit_width() + 40, 54))) * (1 - 2 * rng.below(2))
    factor = 1 + rng.below(Int.max_value() / count)
    expected = F64(units) / F64(count) / F64(1 << 24)
    expect nearest_mean(units, count) == expected
    expect nearest_mean(i128(units) * factor, count * factor) == expected
  }
}
