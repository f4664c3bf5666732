type Factor = Int where -6 <= it <= 6 and it != 0
type Small = Int where -12 <= it <= 12

// The a, c and strictness of each limit.
type Rows = List<(Factor, Small, Bool)> where it.size <= 4

fn interval_of(rows: Rows) -> Interval {
  var interval = Interval()
  for (a, c, is_strict) in rows {
    interval.keep(Limit { a: Integer.from_int(a), c: Integer.from_int(c), is_strict })
  }

  interval
}

test "an end that's included can be the simplest, or the only number" {
  expect interval_of([(-2, -1, false), (1, 1, true)]).simplest() == Fraction(1, 2)
  expect interval_of([(-2, -1, true), (1, 1, true)]).simplest() == Fraction(2, 3)
  expect interval_of([(-2, -1, true), (1, 1, false)]).simplest() == Fraction(1)
  expect interval_of([(-3, -2, false), (6, 4, false)]).simplest() == Fraction(2, 3)
  expect interval_of([(-3, -2, false), (6, 4, false), (3, 2, true)]).simplest() is none
}

// Tries each fraction in order of simplicity.
fn first_to_meet(rows: Rows, greatest_denominator: Int) -> Fraction? {
  for bottom in 1..=greatest_denominator {
    for size in 0..=13 * bottom {
      for top in [size, -size] {
        meets_all = rows.all(((a, c, is_strict)) => {
          if is_strict { a * top < c * bottom } else { a * top <= c * bottom }
        })

        if meets_all { return Fraction(top, bottom) }
      }
    }
  }

  none
}

test "a search finds the same simplest number, or none" (rows: Rows) {
  expect interval_of(rows).simplest() == first_to_meet(rows, 12)
}

test "a search finds the same whole number, or none" (rows: Rows) {
  expect interval_of(rows).nearest_whole().map(number => Fraction.whole(number))
    == first_to_meet(rows, 1)
}
