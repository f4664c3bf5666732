// Fractions that are rounded to some decimal places, and how they're written.

import big { Integer, power }
import ./equation { Point }
import ./fraction { Fraction }

// A number of any size, counted in units of its last place. So 3.67 is 367 units at 2 places.
pub data Rounded { units: Integer, places: Size }

// Rounds to the nearest at the last place. A half goes away from zero.
pub fn Rounded.new(value: Fraction, places: Size) -> Rounded {
  claim result.places == places and result.is_nearest_to(value)

  scaled = value.numerator.mul(Integer.from_int(10).pow(places))
  units = scaled.div_rounded(value.denominator, :half_up) else panic("a denominator isn't 0")
  Rounded { units, places }
}

// Whether this is at most half a unit from the value, and the farther from zero if it's just half.
pub spec fn Rounded.is_nearest_to(self, value: Fraction) -> Bool {
  mine = @units.value() * value.bottom()
  exact = value.top() * power(10, @places)
  gap = 2 * (mine - exact).abs()
  gap < value.bottom() or (gap == value.bottom() and mine.abs() > exact.abs())
}

pub fn rounded_point(point: Point, places: Size) -> Point {
  claim Rounded(point.x, places).is_exactly(result.x)
  claim Rounded(point.y, places).is_exactly(result.y)

  Point { x: Rounded(point.x, places).fraction(), y: Rounded(point.y, places).fraction() }
}

fn Rounded.fraction(self) -> Fraction { Fraction.of_big(@units, Integer.from_int(10).pow(@places)) }

pub spec fn Rounded.is_exactly(self, value: Fraction) -> Bool {
  @units.value() * value.bottom() == value.top() * power(10, @places)
}

const spreadsheet_digits = 15

// Counts the digits from the first that isn't 0 to the last that isn't.
pub fn Rounded.fits_spreadsheet(self) -> Bool {
  claim result == is_exact_in(spreadsheet_digits, @units.magnitude.value())

  proof end_zeros_are_free(spreadsheet_digits, @units.magnitude.value())
  @units.magnitude.decimal().trim_end_chars("0").size <= spreadsheet_digits
}

// Whether rounding a whole number to its first few digits leaves it as it is, since the rest are 0.
pub spec fn is_exact_in(digits: Int, number: Int) -> Bool {
  number < power(10, digits) or (number % 10 == 0 and is_exact_in(digits, number / 10))
}

pub Rounded is Shown {
  fn text(self) -> Text {
    claim @is_spelled_by(result)

    sign = if @units.negative { "-" } else { "" }
    digits = @units.magnitude.decimal().pad_start(@places + 1, '0')
    proof padding_keeps_value(@units.magnitude.value(), @places + 1)
    if @places == 0 { return "{sign}{digits}" }

    point = digits.size - @places
    written = "{sign}{digits[..point]}.{digits[point..]}"
    prove written.bytes[sign.size..sign.size + point] + written.bytes[written.size - @places..]
      == digits.bytes
    written
  }
}

// Whether the text is a minus sign if this is below zero, one or more digits, and a point and a
// digit for each place if there are any, and its digits have this value.
pub spec fn Rounded.is_spelled_by(self, text: [u8]) -> Bool {
  start = if @units.value() < 0 { 1 } else { 0 }
  point = if @places == 0 { text.size } else { text.size - @places - 1 }
  if point <= start { return false }

  digits = text[start..point] + text[text.size - @places..]
  (start == 0 or text[0] == '-')
    and (@places == 0 or text[point] == '.')
    and (every digit in digits { '0' <= digit <= '9' })
    and value_of_digits(digits, 10) == @units.value().abs()
}

proof fn padding_keeps_value(number: Int, width: Int) {
  require number >= 0
  claim value_of_digits(decimal(number).pad_start(width, '0'), 10) == number

  // Padding only puts zeros in front.
  zeros_in_front(width - decimal(number).char_count(), decimal(number))
}

proof fn zeros_in_front(count: Int, digits: [u8]) {
  claim value_of_digits(repeated_byte('0', count) + digits, 10) == value_of_digits(digits, 10)
}

proof fn end_zeros_are_free(digits: Int, number: Int) {
  require digits >= 1, number >= 0
  claim is_exact_in(digits, number)
    == every at in digits..decimal(number).size { decimal(number)[at] == '0' }
  decreases number

  size_of_decimal(digits, number)
  if number >= 10 { end_zeros_are_free(digits, number / 10) }
}

proof fn size_of_decimal(digits: Int, number: Int) {
  require digits >= 1, number >= 0
  claim (decimal(number).size <= digits) == (number < power(10, digits))
  decreases number

  if digits > 1 and number >= 10 { size_of_decimal(digits - 1, number / 10) }
}
