// Fractions that are rounded to some decimal places, and how they're written.

import big { Integer, power }
import ./fraction { Fraction }

// A number of any size, counted in units of its last place. So 3.67 is 367 units at 2 places.
pub data Rounded { units: Integer, places: Size }

// Rounds to the nearest at the last place. A half goes away from zero.
pub fn Rounded.new(value: Fraction, places: Size) -> Rounded {
  claim result.places == places and result.is_nearest_to(value)

  scaled = value.numerator.mul(Integer.from_int(10).pow(places))
  units = scaled.div_rounded(value.denominator, :half_up) else panic("a denominator isn't 0")
  Rounded { units, places }
}

// Whether this is at most half a unit from the value, and the farther from zero if it's just half.
pub spec fn Rounded.is_nearest_to(self, value: Fraction) -> Bool {
  mine = @units.value() * value.bottom()
  exact = value.top() * power(10, @places)
  gap = 2 * (mine - exact).abs()
  gap < value.bottom() or (gap == value.bottom() and mine.abs() > exact.abs())
}

pub fn Rounded.fraction(self) -> Fraction {
  Fraction.of_big(@units, Integer.from_int(10).pow(@places))
}

pub Rounded is Shown {
  fn text(self) -> Text {
    sign = if @units.negative { "-" } else { "" }
    digits = @units.magnitude.decimal().pad_start(@places + 1, '0')
    if @places == 0 { return "{sign}{digits}" }

    point = digits.size - @places
    "{sign}{digits[..point]}.{digits[point..]}"
  }
}
