// Reads and writes decimal numbers. An amount is a whole number of its currency's smallest unit,
// of any size, so no total can overflow.
import big { Integer }

// How many decimal places a currency has.
pub type Decimals = Int where it == 0 or it == 2 or it == 3

// A number as it was written: 12.50 has the digits 1250 and 2 places.
pub data Written { digits: Integer, places: Size }

pub fn zero() -> Integer { Integer.from_int(0) }

pub fn power_of_ten(exponent: Size) -> Integer { Integer.from_int(10).pow(exponent) }

fn is_digits(text: Str) -> Bool { not text.is_empty() and text.bytes.all(b => b.is_digit()) }

// Reads a plain number, such as -1234.50. An exponent is refused, since a spreadsheet that writes
// 4.00638E+11 has already dropped digits.
pub fn read_number(text: Str) -> Written? {
  (whole, fraction) = text.cut('.')
  if not is_digits(whole.trim_prefix("-")) { return none }
  if fraction is some(after_point) and not is_digits(after_point) { return none }
  places = fraction else ""
  digits = try Integer.parse_decimal("{whole}{places}", max_digits: text.size)
  Written { digits, places: places.size }
}

// Returns none for more places than the currency has, even if they're zeros, since 1.000 yen was
// probably meant as a thousand.
pub fn read(text: Str, decimals: Decimals) -> Integer? {
  number = try read_number(text)
  number.digits.mul(power_of_ten(try Size.of(decimals - number.places)))
}

// Writes an amount with all of its currency's places, as in -1234.50.
pub fn text(units: Integer, decimals: Decimals) -> Text {
  var digits = units.abs().decimal().pad_start(decimals + 1, '0')
  if decimals > 0 { digits.insert(digits.size - decimals, ".") }
  if units.negative { "-{digits}" } else { digits }
}
