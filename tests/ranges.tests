import arrangement { BackwardLimits, Fraction, Range }

test "a lowest may equal its highest, but not be above it" {
  (one, two) = (Fraction(1), Fraction(2))
  expect Range(two, two, one, one) succeeds
  expect Range(lowest_x: two, highest_y: one) succeeds
  expect Range(two, one) fails BackwardLimits { axis: :x, .. }
  expect Range(lowest_y: two, highest_y: one) fails BackwardLimits { axis: :y, .. }
}

test "a range that's backward both ways is refused for x" {
  expect Range(Fraction(2), Fraction(1), Fraction(4), Fraction(3)) fails BackwardLimits {
    axis: :x,
    ..,
  }
}

test "a refusal names the limits" {
  refusal = BackwardLimits { axis: :x, lowest: Fraction(2), highest: Fraction(1, 2) }
  expect refusal.text() == "the lowest x, 2, is above the highest, 1/2"
}
