import ./samples { depth, infinity, minus_infinity, minus_zero, nan, other_nan, zero }

test "a number may have a sign, a point and an exponent" {
  expect parse(each("5", "+5", "005", "5.", "5.0", ".5e1", "50E-1", "+0.05e+2")) == depth(5.0)
  expect parse("-2.5") == depth(-2.5)
}

test "NaN and infinity are spelled in any case" {
  expect parse(each("nan", "NaN", "NAN")) == nan
  expect parse(each("-nan", "-NaN")) == F16.from_bits(0xfe00)
  expect parse(each("inf", "Inf", "INF")) == infinity
  expect parse(each("-inf", "-iNF")) == minus_infinity
}

test "anything else is malformed" {
  numbers = [
    "",
    ".",
    "-",
    "--1",
    "1,5",
    "1.2.3",
    "1e",
    "e1",
    "1e1.5",
    "1_0",
    "0x1",
    "1\r",
    "\u{661}",
  ]
  for text in numbers { expect parse(text) fails :malformed }
  expect parse(each("+nan", "+inf", "infinity", "nan(1)", "NA")) fails :malformed
  expect parse(['1', 0xff]) fails :malformed
}

test "a number that would become infinite is too large" {
  expect parse("65519.999999") == depth(65504.0)
  expect parse(
    each("65520", "-65520", "1e300", "1e999", "-1e99999999999999999999")
  ) fails :too_large
  expect parse("9".repeat(5000)) fails :too_large
}

test "a number that becomes zero keeps its sign" {
  expect parse(each("0", "1e-999", "0e99999999999999999999")) == zero
  expect parse(each("-0", "-0.0", "-1e-8", "-1e-999")) == minus_zero
}

// Going by way of an F32 would take the F64s on each side of a tie for the tie itself.
test "between any two half floats, a tie goes to the even one and anything else to the nearer" {
  for bits in 0..0x7bff {
    (low, high) = (F16.from_bits(u16(bits)), F16.from_bits(u16(bits + 1)))
    tie = (F64(low.to_f32()) + F64(high.to_f32())) / 2.0
    expect parse("{tie}") == if bits % 2 == 0 { low } else { high }
    expect parse("{F64.from_bits(tie.bits() - 1)}") == low
    expect parse("{F64.from_bits(tie.bits() + 1)}") == high
  }
}

test "a number is rounded to an F64 first" {
  expect parse("2049.00000000000000000001") == depth(2048.0)
  expect parse("65519.99999999999999999999") fails :too_large
}

fn written(value: F16) -> Text {
  var text = ""
  put(edit text, value)
  text
}

test written {
  depth(30.0)      => "30"
  depth(-2.5)      => "-2.5"
  depth(0.1)       => "0.1"
  depth(4104.0)    => "4104"
  depth(65504.0)   => "65504"
  F16.from_bits(1) => "0.00000006"
  zero             => "0"
  minus_zero       => "-0"
  infinity         => "inf"
  minus_infinity   => "-inf"
  nan              => "nan"
  other_nan        => "nan"
}

test "a tie goes to the even last digit" {
  expect written(depth(0.15625)) == "0.1562"
  expect written(depth(0.21875)) == "0.2188"
}

test "a power of two takes the farther decimal, if the nearer doesn't read back" {
  expect parse("0.01562") != depth(0.015625)
  expect written(depth(0.015625)) == "0.01563"
}

test "every number reads back from its text, and every NaN as a NaN" {
  for bits in 0..0x1_0000 {
    value = F16.from_bits(u16(bits))
    expect parse(written(value)) == if value.to_f32().is_nan() { nan } else { value }
  }
}

// This goes by the rule's words. It lists the decimals around a value that `parse` reads as it.
fn plain_written(value: F16) -> Text {
  for places in 0..20 {
    // An F64 holds this product exactly.
    exact = F64(value.to_f32()) * 10.0.powi(places)
    middle = exact.to_int() else panic("a value is finite")
    fitting = [middle - 1, middle, middle + 1, middle + 2].filter(number => {
      (parse("{number}e-{places}") catch _ { nan }) == value
    })

    if fitting.min_by(number => ((F64(number) - exact).abs(), number % 2)) is some(best) {
      digits = best.zero_pad(places + 1)
      point = digits.size - places
      return if places == 0 { digits } else { "{digits[..point]}.{digits[point..]}" }
    }
  }

  panic("some decimal reads back")
}

test "every number has the nearest decimal of those with the fewest places" {
  for bits in 0..0x7c00 {
    expected = plain_written(F16.from_bits(u16(bits)))
    expect written(F16.from_bits(u16(bits))) == expected
    expect written(F16.from_bits(u16(bits + 0x8000))) == "-{expected}"
  }
}
