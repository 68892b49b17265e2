// Half floats as decimal text, in the form that bedGraph has them.
import half { F16 }
import ./totals

// Returns the half float that a decimal number rounds to, by way of the nearest F64. A number that
// would become infinite is too large, so an infinity has to be spelled out.
pub fn parse(field: [u8]) -> F16 fails ParseError {
  text = field.utf8() else fail :malformed
  number = text.parse_float() catch :malformed { return parse_word(field) }
  value = F16.from_f64(number)
  if is_infinite(value) { fail :too_large }
  value
}

fn parse_word(field: [u8]) -> F16 fails ParseError {
  if field.equals_no_case_ascii("nan") { return F16.from_bits(0x7e00) }
  if field.equals_no_case_ascii("-nan") { return F16.from_bits(0xfe00) }
  if field.equals_no_case_ascii("inf") { return F16.from_bits(0x7c00) }
  if field.equals_no_case_ascii("-inf") { return F16.from_bits(0xfc00) }
  fail :malformed
}

fn is_infinite(value: F16) -> Bool { totals.is_infinity(value) or totals.is_minus_infinity(value) }
