test "every number is found again from its rank, and no NaN is" {
  for bits in 0..0x1_0000 {
    value = F16.from_bits(u16(bits))
    expect number_of(rank_of(value)) == if value.to_f32().is_nan() { none } else { some(value) }
  }
}

test "each rank's number is greater than the one before, apart from 0 after -0" {
  for rank in Int(lowest_number)..0xffff {
    (lower, higher) = (try number_of(u16(rank)), try number_of(u16(rank + 1)))
    expect lower.to_f32() < higher.to_f32() or (lower.bits() == 0x8000 and higher.bits() == 0)
  }
}

// Ranks are in order, so a bar is right for every value if it's right for those beside it.
test "a value is over a threshold's bar exactly when it's the greater float" {
  for bits in 0..0x1_0000 {
    threshold = F16.from_bits(u16(bits))
    bar = bar_for(threshold)
    if threshold.to_f32().is_nan() {
      expect bar == 0xffff
    } else {
      expect (try number_of(bar)).to_f32() == threshold.to_f32()
      if bar < 0xffff {
        expect (try number_of(bar + 1)).to_f32() > threshold.to_f32()
      }
    }
  }
}
