fn written(top: Int, bottom: Int, places: Size) -> Text {
  Rounded(Fraction(top, bottom), places).text()
}

test "a number is rounded to the nearest, and keeps the zeros at its end" {
  expect written(11, 3, 2) == "3.67" and written(-10, 3, 2) == "-3.33"
  expect written(9, 2, 3) == "4.500" and written(1, 200, 4) == "0.0050"
  expect written(9999, 1000, 2) == "10.00" and written(-9999, 1000, 2) == "-10.00"
}

test "a half goes away from zero" {
  expect written(5, 4, 1) == "1.3" and written(-5, 4, 1) == "-1.3"
  expect written(5, 2, 0) == "3" and written(-1, 2, 0) == "-1"
}

test "a number that's written as zero has no minus sign" {
  expect written(-1, 201, 2) == "0.00" and written(-1, 3, 0) == "0"
  expect written(-1, 200, 2) == "-0.01"
}

test "neither the whole part nor the places have to fit in an Int" {
  expect written(Int.min_value(), -1, 2) == "9223372036854775808.00"
  expect written(-2, 3, 40) == "-0.{"6".repeat(39)}7"
}
