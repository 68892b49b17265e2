test "every half float is totaled as the number that it stands for" {
  for bits in 0..0x1_0000 {
    value = F16.from_bits(u16(bits))
    number = F64(value.to_f32())
    expect Totals.of_run(value, 3).mean() == if number.is_nan() { none } else { some(number) }
  }
}
