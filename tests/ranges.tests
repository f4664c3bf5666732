import arrangement { Arrangement, BackwardLimits, Fraction, Range }

// A limit is drawn as a small fraction, or as a coordinate of a vertex, so that limits are often
// equal or through a vertex, at any scale.
pub type Choice = no_limit | fraction(Top, Bottom) | vertex(u8)
pub type Top = Int where -8 <= it <= 8
pub type Bottom = Int where 1 <= it <= 3

// What a test draws, to make a range from.
pub data Frame { x: (Choice, Choice), y: (Choice, Choice) }

pub fn Frame.range(self, plane: Arrangement, is_whole: Bool = false) -> Range {
  corners = plane.vertices().map(vertex => vertex.point)
  (lowest_x, highest_x) = limits(@x, corners.map(point => point.x))
  (lowest_y, highest_y) = limits(@y, corners.map(point => point.y))
  Range(lowest_x, highest_x, lowest_y, highest_y, is_whole) catch e { panic("{e}") }
}

fn limits(choices: (Choice, Choice), corners: [Fraction]) -> (Fraction?, Fraction?) {
  (one, other) = (limit(choices.0, corners), limit(choices.1, corners))
  is_backward = one is some(low) and other is some(high) and high.is_less_than(low)
  if is_backward { (other, one) } else { (one, other) }
}

fn limit(choice: Choice, corners: [Fraction]) -> Fraction? {
  match choice {
    :no_limit => none
    :fraction(top, bottom) => Fraction(top, bottom)
    :vertex(pick) => if corners.is_empty() {
      Fraction(0)
    } else {
      corners[Int(pick) % corners.size]
    }
  }
}

test "a lowest may equal its highest, but not be above it" {
  (one, two) = (Fraction(1), Fraction(2))
  expect Range(two, two, one, one) succeeds
  expect Range(lowest_x: two, highest_y: one) succeeds
  expect Range(two, one) fails BackwardLimits { axis: :x, .. }
  expect Range(lowest_y: two, highest_y: one) fails BackwardLimits { axis: :y, .. }
}

test "a range that's backward both ways is refused for x" {
  expect Range(Fraction(2), Fraction(1), Fraction(4), Fraction(3)) fails BackwardLimits {
    axis: :x,
    ..,
  }
}

test "a refusal names the limits" {
  refusal = BackwardLimits { axis: :x, lowest: Fraction(2), highest: Fraction(1, 2) }
  expect refusal.text() == "the lowest x, 2, is above the highest, 1/2"
}
