// Half floats as decimal text, in the form that bedGraph has them.
import half { F16 }
import ./halves

// Returns the half float that a decimal number rounds to, by way of the nearest F64. A number that
// would become infinite is too large, so an infinity has to be spelled out.
pub fn parse(field: [u8]) -> F16 fails ParseError {
  claim never panics
  claim terminates

  text = field.utf8() else fail :malformed
  number = text.parse_float() catch :malformed { return parse_word(field) }
  value = F16.from_f64(number)
  if halves.is_either_infinity(value) { fail :too_large }
  value
}

fn parse_word(field: [u8]) -> F16 fails ParseError {
  if field.equals_no_case_ascii("nan") { return halves.nan }
  if field.equals_no_case_ascii("-nan") { return halves.minus_nan }
  if field.equals_no_case_ascii("inf") { return halves.plus_infinity }
  if field.equals_no_case_ascii("-inf") { return halves.minus_infinity }
  fail :malformed
}

// Appends the shortest text that `parse` reads as the same bits, or "nan" for any NaN.
pub fn put(edit text: Text, value: F16) {
  claim text.bytes == old text.bytes + spelling_of(value)

  if not halves.is_number(value) { return text.add("nan") }
  if halves.has_minus_sign(value) { text.push('-') }
  if halves.is_either_infinity(value) { return text.add("inf") }

  Digits { number, places } = shortest(halves.without_sign(value))
  text.add_int(number / powers_of_ten[places])
  if places > 0 {
    text.push('.')
    text.add_padded(number % powers_of_ten[places], places)
  }
}

// What `put` appends, for claims to name. The tests say that these are the right digits. This has
// its own masks for the sign, so that it checks the ones that `put` uses.
pub spec fn spelling_of(value: F16) -> [u8] {
  opaque

  if not halves.is_number(value) { return "nan".bytes }
  sign: [u8] = if value.bits() >= 0x8000 { ['-'] } else { [] }
  if halves.is_either_infinity(value) { return sign + "inf".bytes }
  Digits { number, places } = shortest(F16.from_bits(value.bits() & 0x7fff))
  whole = sign + signed_decimal(number / powers_of_ten[places])
  if places == 0 {
    whole
  } else {
    whole + ['.'] + zero_padded(number % powers_of_ten[places], places)
  }
}

// Half floats are at least 2^-24 apart, so this many places tell any two apart.
const max_places = 8
const powers_of_ten = [1, 10, 100, 1000, 10_000, 100_000, 1_000_000, 10_000_000, 100_000_000]

type Places = Int where 0 <= it <= max_places

// A decimal number without its point, and how many of its digits come after the point.
data Digits { number: Int, places: Places }

// Returns the nearest of the decimals with the fewest places that read back as a finite magnitude.
fn shortest(magnitude: F16) -> Digits {
  for places in 0..max_places {
    (nearer, farther) = neighbors(magnitude, places)
    if nearer.reads_as(magnitude) { return nearer }

    // Half floats are twice as far apart above a power of two as below it, so the farther decimal
    // can read back where the nearer doesn't.
    if farther.reads_as(magnitude) { return farther }
  }

  neighbors(magnitude, max_places).0
}

// Returns the decimals on each side of a magnitude, the nearer first. A tie goes to the even one.
inline fn neighbors(magnitude: F16, places: Places) -> (Digits, Digits) {
  // This is exact, in units of 2^-24 of the last place.
  scaled = i128(halves.units_of(magnitude)) * powers_of_ten[places]
  (number, rest) = (Int(scaled >> halves.unit_shift), scaled & (halves.units_in_one - 1))
  halfway = halves.units_in_one / 2
  (below, above) = (Digits { number, places }, Digits { number: number + 1, places })
  is_below = rest < halfway or (rest == halfway and number % 2 == 0)
  if is_below { (below, above) } else { (above, below) }
}

// Both sides of the division are exact, so it gives the same F64 as parsing the digits would.
inline fn Digits.reads_as(self, magnitude: F16) -> Bool {
  F16.from_f64(F64(@number) / F64(powers_of_ten[@places])) == magnitude
}
