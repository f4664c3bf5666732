import arrangement { Arrangement, Cell, CellId, Fraction, PlacesOutOfRange, Point, Side }
import big { Integer }
import ./helpers { Figure, Row, arrange, cell_named, workshop }

fn decimals(plane: Arrangement, name: Str, places: Int? = none) -> Text {
  id = cell_named(plane, name)
  sample = if places is some(fewest) {
    plane.decimal_sample(id, fewest)
  } else {
    plane.decimal_sample(id)
  }

  "{sample.x} and {sample.y}"
}

test "there are two places unless the caller says, and the sample keeps its fractions" {
  plane = workshop()
  expect decimals(plane, "<<<") == "0.00 and 0.00"
  expect decimals(plane, "<<>") == "0.00 and 3.67"
  expect decimals(plane, "><>") == "0.00 and 4.50"
  expect decimals(plane, ">>>") == "0.00 and 6.00"
  expect decimals(plane, "<><") == "4.00 and 1.25"
  expect decimals(plane, ">><") == "4.00 and 1.40"
  expect "{plane.sample(cell_named(plane, "<<>"))}" == "(0, 11/3)"
}

test "the caller may ask for more places, or none" {
  expect decimals(workshop(), "<<>", 5) == "0.00000 and 3.66667"
  expect decimals(workshop(), "<<>", 18) == "0.000000000000000000 and 3.666666666666666667"
  expect decimals(workshop(), ">>>", 0) == "0 and 6"
}

test "a half goes away from zero" {
  expect decimals(workshop(), "<><", 1) == "4.0 and 1.3"
  expect decimals(arrange([(2, -3, 12), (1, -1, 5), (1, -2, 7)]), "<><", 1) == "4.0 and -1.3"
}

test "a number between -1 and 1 keeps its sign and its leading zeros" {
  plane = arrange([(4, 0, -1), (5, 0, -2), (0, 20, 1), (0, 10, 1)])
  expect "{plane.sample(cell_named(plane, "<>><"))}" == "(-1/3, 1/11)"
  expect decimals(plane, "<>><") == "-0.33 and 0.09"
  expect decimals(plane, "<>><", 5) == "-0.33333 and 0.09091"
}

test "a sample may be too large for an Int" {
  expect decimals(arrange([(1, 0, Int.max_value())]), ">") == "9223372036854775808.00 and 0.00"
}

test "the whole plane has a sample in decimals" {
  expect decimals(Arrangement(), "", 1) == "0.0 and 0.0"
}

test "asking for fewer than 0 places or more than 18 is refused" {
  places = each(-1, 19, Int.min_value(), Int.max_value())
  expect Arrangement().decimal_sample(CellId(each(0, 1)), places) fails PlacesOutOfRange { .. }
  expect PlacesOutOfRange { places: 19 }.text()
    == "the fewest decimal places must be from 0 to 18, not 19"
}

test "a sample gets more places if rounding would put it on a line" {
  // (4, 1) is on hours, and (0, 4) is on wood.
  expect decimals(workshop(), "<><", 0) == "4.0 and 1.3"
  expect decimals(workshop(), "<<>", 0) == "0.0 and 3.7"
}

test "a sample gets more places if rounding would put it in another cell" {
  // x is 1/3, and 0.33 is left of both lines.
  expect decimals(arrange([(1000, 0, 331), (1000, 0, 335)]), "><") == "0.333 and 0.000"
}

test "more places may leave a cell that fewer stayed in" {
  // x is 7/64, between 0.10909… and 0.111…, so 0.109 is outside.
  plane = arrange([(55, 0, 6), (9, 0, 1)])
  expect decimals(plane, "><", 2) == "0.11 and 0.00"
  expect decimals(plane, "><", 3) == "0.1094 and 0.0000"
}

test "a cell may need more than 18 places" {
  // x is 1/(2^63 - 1), which is 1.0842021724855044341e-19, and y is 0.
  most = Int.max_value()
  expect decimals(arrange([(1, 0, 0), (most - 1, 0, 1)]), "><", 18)
    == "0.0000000000000000001 and 0.0000000000000000000"
}

fn fits(plane: Arrangement, name: Str, places: Int = 2) -> Bool {
  plane.decimal_sample(cell_named(plane, name), places).fits_spreadsheet
}

test "a sample that a spreadsheet would move to another cell is said not to fit" {
  plane = arrange([
    (1_000_003, 1_000_003, -90_000_000),
    (999_997, 999_997, 10_000_000),
    (1_000_003, 999_998, -10_000_000),
  ])

  expect decimals(plane, "<<>") == "15999911.00000000 and -16000000.99973002"
  pasted = Point { x: Fraction(15_999_911), y: Fraction(-160_000_009_997_300, 10_000_000) }
  expect plane.locate(pasted) == :cell(cell_named(plane, "><>"))
  expect not fits(plane, "<<>")

  expect decimals(plane, ">><") == "-4000003.000000 and 4000013.000035"
  expect plane.cell_count() == 6
  expect fits(plane, each(">><", "<<<", "><<", "><>", ">>>"))
}

test "15 digits fit a spreadsheet, and 16 don't" {
  expect decimals(workshop(), "<<>", 14) == "0.00000000000000 and 3.66666666666667"
  expect fits(workshop(), "<<>", 14)
  expect decimals(workshop(), "<<>", 15) == "0.000000000000000 and 3.666666666666667"
  expect not fits(workshop(), "<<>", 15)
}

test "zeros at the end don't count, on either side of the point" {
  expect fits(workshop(), "<<<", 18) and fits(workshop(), "<><", 18)

  plane = arrange([(1, 0, 999_999_999_999_999)])
  expect decimals(plane, ">") == "1000000000000000.00 and 0.00" and fits(plane, ">")
}

test "zeros between other digits count" {
  plane = arrange([(1, 0, 1_000_000_000_000_000)])
  expect decimals(plane, ">") == "1000000000000001.00 and 0.00" and not fits(plane, ">")
}

test "zeros and a minus sign in front don't count" {
  plane = arrange([(3001, 0, 1), (2999, 0, 1)])
  expect decimals(plane, "><", 18) == "0.000333333333333333 and 0.000000000000000000"
  expect fits(plane, "><", 18)
  expect fits(arrange([(-3001, 0, 1), (-2999, 0, 1)]), "><", 18)
}

// Rounds as on paper: by long division, and then by the next digit.
fn by_long_division(value: Fraction, places: Size) -> Text {
  var step = value.numerator.abs().div_rem_floor(value.denominator) else panic("it's positive")
  var digits = concat(["0", "{step.quotient}"])
  for _ in 0..=places {
    step = step.remainder.mul_int(10).div_rem_floor(value.denominator) else panic("it's positive")
    digits.extend("{step.quotient}")
  }

  if digits.pop() is some(next) and next >= '5' {
    last = digits.find_last_where(digit => digit != '9') else panic("the first digit is 0")
    digits[last] += 1
    for edit digit in digits[last + 1..] { digit = '0' }
  }

  while digits[0] == '0' and digits.size > places + 1 { _ = digits.remove(0) }
  if value.numerator.sign() < 0 and digits.any(digit => digit != '0') { digits.insert(0, '-') }
  if places > 0 { digits.insert(digits.size - places, '.') }
  digits.utf8_lossy()
}

// Reads the text back, as a spreadsheet with no limit on its digits would, and tries each row.
fn has_sides(written: (Text, Text), rows: [Row], sides: [Side]) -> Bool {
  places = written.0.cut('.').1?.size else 0
  (x, y) = (units_in(written.0), units_in(written.1))
  one = Integer.from_int(10).pow(places)
  signs = rows.map(((a, b, c)) => x.mul_int(a).add(y.mul_int(b)).compare(one.mul_int(c)))
  signs == sides.map(side => if side == :less { -1 } else { 1 })
}

fn units_in(text: Str) -> Integer {
  Integer.parse_decimal(text.replace(".", "")) else panic("{text} is a number")
}

fn first_with_sides(cell: Cell, rows: [Row], fewest: Size) -> (Text, Text)? {
  for places in fewest..200 {
    (x, y) = (by_long_division(cell.sample.x, places), by_long_division(cell.sample.y, places))
    if has_sides((x, y), rows, cell.sides) { return (x, y) }
  }

  none
}

type Fewest = Int where 0 <= it <= 18

test "decimals are the first rounding that has the cell's sides" (figure: Figure, fewest: Fewest) {
  set_time_limit(120s)
  rows = figure.at_each_scale()
  plane = arrange(rows)
  for cell in plane.cells() {
    written = plane.decimal_sample(cell.id, fewest)
    expect first_with_sides(cell, rows, fewest) == (written.x, written.y)
  }
}

// Returns the number that a spreadsheet holds, in units of the text's last place.
fn pasted_units(text: Str) -> Integer {
  units = units_in(text)
  lost = Integer.from_int(10).pow(max("{units.abs()}".size - 15, 0))
  (units.div_rounded(lost, :half_up) else panic("a power isn't 0")).mul(lost)
}

test "a sample fits just when a spreadsheet holds the same point" (figure: Figure, fewest: Fewest) {
  set_time_limit(120s)
  plane = arrange(figure.at_each_scale())
  for cell in plane.cells() {
    written = plane.decimal_sample(cell.id, fewest)
    texts = [written.x, written.y]
    expect written.fits_spreadsheet == texts.all(text => pasted_units(text) == units_in(text))
  }
}
