test "a point is on the side that its coordinates give" {
  budget = Equation { a: 2, b: 3, c: 12 }
  expect budget.side_of(Point { x: Fraction(1), y: Fraction(3) }) == :less
  expect budget.side_of(Point { x: Fraction(3, 2), y: Fraction(3) }) is none
  expect budget.side_of(Point { x: Fraction(2), y: Fraction(3) }) == :greater
}

test "a point beyond any Int is still exact" {
  huge = Integer.from_int(10).pow(50)
  diagonal = Equation { a: 1, b: -1, c: 0 }
  x = Fraction.of_big(huge, huge.add_int(1))
  y = Fraction.of_big(huge.add_int(1), huge.add_int(2))
  expect diagonal.side_of(Point { x, y }) == :less
  expect diagonal.side_of(Point { x: y, y: x }) == :greater
  expect diagonal.side_of(Point { x, y: x }) is none
}

test "two lines cross at a fraction" {
  crossing = Equation { a: 2, b: 3, c: 12 }.crossing(Equation { a: 1, b: -1, c: 0 })
  expect "{crossing}" == "(12/5, 12/5)"
}

test "the most extreme coefficients don't overflow" {
  (least, most) = (Int.min_value(), Int.max_value())
  first = Equation { a: each(least, most), b: each(least, most), c: each(least, most) }
  second = Equation { a: each(least, most), b: each(least, most), c: each(least, most) }
  if first.is_parallel_to(second) { return }

  line = Equation { a: most, b: least, c: each(least, most) }
  expect first.side_of_crossing(first, second) is none
  expect line.side_of_crossing(first, second) == line.side_of(first.crossing(second))
}
