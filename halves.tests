test "every half float's bits are taken to mean what its F32 does" {
  for bits in 0..0x1_0000 {
    value = F16.from_bits(u16(bits))
    number = F64(value.to_f32())
    expect is_number(value) == not number.is_nan()
    expect is_plus_infinity(value) == (number == F64.infinity())
    expect is_minus_infinity(value) == (number == -F64.infinity())
    expect is_either_infinity(value) == (number.abs() == F64.infinity())
    expect F64(units_of(value)) == if number.is_finite() { number * F64(1 << 24) } else { 0.0 }
    if is_number(value) {
      expect has_minus_sign(value) == (number.bits() >= 1 << 63)
      expect F64(without_sign(value).to_f32()).bits() == number.abs().bits()
    }
  }
}
