type Small = Int where -12 <= it <= 12
type Positive = Int where 1 <= it <= 12

test "a fraction is kept in lowest terms, with its sign on top" {
  expect Fraction(6, -4) == Fraction(-3, 2) and "{Fraction(6, -4)}" == "-3/2"
  expect Fraction(0, -7) == Fraction(0) and "{Fraction(8, 4)}" == "2"
  expect "{Fraction(Int.min_value(), -1)}" == "9223372036854775808"
  expect Fraction(-3, 4).to_float() == -0.75
}

test "a missing bound leaves the whole number nearest to 0" {
  expect simplest_between(none, none) == Fraction(0)
  expect simplest_between(Fraction(-1, 9), none) == Fraction(0)
  expect simplest_between(Fraction(0), none) == Fraction(1)
  expect simplest_between(Fraction(7, 2), none) == Fraction(4)
  expect simplest_between(none, Fraction(0)) == Fraction(-1)
  expect simplest_between(none, Fraction(-7, 2)) == Fraction(-4)
}

test "there's a fraction between two that no float tells apart" {
  most = Int.max_value()
  middle = simplest_between(Fraction(1, most), Fraction(1, most - 1))
  expect "{middle}" == "2/18446744073709551613"
}

// Tries each fraction in order of simplicity.
fn first_between(low: Fraction, high: Fraction) -> Fraction? {
  for denominator in 1..=24 {
    for size in 0..=12 * denominator {
      for guess in [Fraction(size, denominator), Fraction(-size, denominator)] {
        if low.is_less_than(guess) and guess.is_less_than(high) { return guess }
      }
    }
  }

  none
}

test "a search finds nothing simpler" (p: Small, q: Positive, r: Small, s: Positive) {
  if p * s == r * q { return }
  (low, high) = if p * s < r * q {
    (Fraction(p, q), Fraction(r, s))
  } else {
    (Fraction(r, s), Fraction(p, q))
  }

  expect first_between(low, high) == simplest_between(low, high)
}
