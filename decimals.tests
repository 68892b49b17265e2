import ./samples { depth, infinity, minus_infinity, minus_zero, nan, zero }

test "a number may have a sign, a point and an exponent" {
  expect parse(each("5", "+5", "005", "5.", "5.0", ".5e1", "50E-1", "+0.05e+2")) == depth(5.0)
  expect parse("-2.5") == depth(-2.5)
}

test "NaN and infinity are spelled in any case" {
  expect parse(each("nan", "NaN", "NAN")) == nan
  expect parse(each("-nan", "-NaN")) == F16.from_bits(0xfe00)
  expect parse(each("inf", "Inf", "INF")) == infinity
  expect parse(each("-inf", "-iNF")) == minus_infinity
}

test "anything else is malformed" {
  numbers = [
    "",
    ".",
    "-",
    "--1",
    "1,5",
    "1.2.3",
    "1e",
    "e1",
    "1e1.5",
    "1_0",
    "0x1",
    "1\r",
    "\u{661}",
  ]
  for text in numbers { expect parse(text) fails :malformed }
  expect parse(each("+nan", "+inf", "infinity", "nan(1)", "NA")) fails :malformed
  expect parse(['1', 0xff]) fails :malformed
}

test "a number that would become infinite is too large" {
  expect parse("65519.999999") == depth(65504.0)
  expect parse(
    each("65520", "-65520", "1e300", "1e999", "-1e99999999999999999999")
  ) fails :too_large
  expect parse("9".repeat(5000)) fails :too_large
}

test "a number that becomes zero keeps its sign" {
  expect parse(each("0", "1e-999", "0e99999999999999999999")) == zero
  expect parse(each("-0", "-0.0", "-1e-8", "-1e-999")) == minus_zero
}

// Going by way of an F32 would take the F64s on each side of a tie for the tie itself.
test "between any two half floats, a tie goes to the even one and anything else to the nearer" {
  for bits in 0..0x7bff {
    (low, high) = (F16.from_bits(u16(bits)), F16.from_bits(u16(bits + 1)))
    tie = (F64(low.to_f32()) + F64(high.to_f32())) / 2.0
    expect parse("{tie}") == if bits % 2 == 0 { low } else { high }
    expect parse("{F64.from_bits(tie.bits() - 1)}") == low
    expect parse("{F64.from_bits(tie.bits() + 1)}") == high
  }
}

test "a number is rounded to an F64 first" {
  expect parse("2049.00000000000000000001") == depth(2048.0)
  expect parse("65519.99999999999999999999") fails :too_large
}
