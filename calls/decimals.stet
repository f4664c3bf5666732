// A cell's sample, written in decimals.

part of arrangement

// A cell's sample as text, with the same number of decimal places in x and y.
pub data DecimalSample {
  x: Text,
  y: Text,

  // Whether x and y each have at most 15 digits, from the first that isn't 0 to the last that
  // isn't. If not, a spreadsheet rounds them again, which may move the point out of its cell.
  fits_spreadsheet: Bool,
}

const max_places_asked = 18

pub data PlacesOutOfRange { places: Int }

pub PlacesOutOfRange is Shown {
  fn text(self) -> Text {
    "the fewest decimal places must be from 0 to {max_places_asked}, not {@places}"
  }
}

// Returns a cell's sample, rounded to the nearest, with a half going away from zero. If that would
// put it on a line or in another cell, it gets as few more places as keep it in its own.
pub fn Arrangement.decimal_sample(self, id: CellId, fewest_places: Int = 2) -> DecimalSample
    fails PlacesOutOfRange {
  spec needed = @places_needed(@sample(id), fewest_places)
  claim fails == not (0 <= fewest_places <= 18)
  claim if succeeds {
    Rounded(@sample(id).x, needed).is_spelled_by(result.x)
      and Rounded(@sample(id).y, needed).is_spelled_by(result.y)
  }

  // It's said to fit just when rounding to 15 digits would change neither number.
  claim if succeeds {
    result.fits_spreadsheet
      == (is_exact_in(15, Rounded(@sample(id).x, needed).units.magnitude.value())
        and is_exact_in(15, Rounded(@sample(id).y, needed).units.magnitude.value()))
  }

  if not 0 <= fewest_places <= max_places_asked { fail PlacesOutOfRange { places: fewest_places } }

  sample = @sample(id)
  places = @places_needed(sample, fewest_places)
  (x, y) = (Rounded(sample.x, places), Rounded(sample.y, places))
  DecimalSample {
    x: x.text(),
    y: y.text(),
    fits_spreadsheet: x.fits_spreadsheet() and y.fits_spreadsheet(),
  }
}

// ---- Private helpers ----

// Returns the least number of places, from `fewest` up, at which rounding changes none of a
// sample's sides. Each is tried in turn, since more places may leave a cell that fewer stayed in.
fn Arrangement.places_needed(self, sample: Point, fewest: Size) -> Size {
  claim result >= fewest
  claim @sides_at(rounded_point(sample, result)) is some(sides) and @is_pattern_of(sides, sample)
  claim every fewer in fewest..result {
    if rounded_point(sample, fewer) returns point {
      if @sides_at(point) returns sides { sides != @sides_at(sample) }
    }
  }

  sides = off_the_lines(@sides_at(sample))
  var places = fewest

  // allow(may-not-terminate): a cell is open, so it has every point that's near enough its sample.
  while @sides_at(rounded_point(sample, places)) != sides { places += 1 }

  places
}
