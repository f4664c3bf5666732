// Lines as equations, and exact tests of where a point is.

import big { Integer }
import ./fraction { Fraction, precedes }

pub data Point { x: Fraction, y: Fraction }

pub Point is Shown {
  fn text(self) -> Text { "({@x}, {@y})" }
}

// The line a·x + b·y = c.
pub data Equation { a: Int, b: Int, c: Int } where a != 0 or b != 0

// Whether a·x + b·y is less or greater than c.
pub type Side = less | greater

// Returns the side that the point is on, or none if it's on the line.
pub fn Equation.side_of(self, point: Point) -> Side? {
  claim result == side_by_sign(@excess(point))

  (x, y) = (point.x, point.y)
  if x.numerator.to_int() is some(x_top)
      and x.denominator.to_int() is some(x_bottom)
      and y.numerator.to_int() is some(y_top)
      and y.denominator.to_int() is some(y_bottom) {
    return @side_of_scaled(
      i128(x_top) * y_bottom,
      i128(y_top) * x_bottom,
      i128(x_bottom) * y_bottom,
    )
  }

  left = point.x.numerator.mul(point.y.denominator)
    .mul_int(@a)
    .add(point.y.numerator.mul(point.x.denominator).mul_int(@b))
  order = left.compare(point.x.denominator.mul(point.y.denominator).mul_int(@c))
  if order == 0 { none } else if order < 0 { :less } else { :greater }
}

// Returns the point where two lines cross.
pub fn Equation.crossing(self, other: Equation) -> Point {
  require not @is_parallel_to(other)
  claim @excess(result) == 0 and other.excess(result) == 0

  (x, y, scale) = @scaled_crossing(other)
  denominator = Integer.from_i128(scale)
  Point {
    x: Fraction.of_big(Integer.from_i128(x), denominator),
    y: Fraction.of_big(Integer.from_i128(y), denominator),
  }
}

// Returns the side of the point where two other lines cross, without working out that point.
internal fn Equation.side_of_crossing(self, first: Equation, second: Equation) -> Side? {
  require not first.is_parallel_to(second)
  claim result == side_by_sign(@excess_at_crossing(first, second))

  (x, y, scale) = first.scaled_crossing(second)
  @side_of_scaled(x, y, scale)
}

pub fn Equation.is_parallel_to(self, other: Equation) -> Bool {
  claim result == (@a * other.b == @b * other.a)

  determinant(@a, @b, other.a, other.b) == 0
}

pub fn Equation.is_vertical(self) -> Bool { @b == 0 }

// Returns the line's y at this x, or none if it's vertical.
pub fn Equation.height_at(self, x: Fraction) -> Fraction? {
  claim (result is none) == (@b == 0)
  claim if result is some(y) { @excess(Point { x, y }) == 0 }

  if @is_vertical() { return none }
  rest = x.denominator.mul_int(@c).sub(x.numerator.mul_int(@a))
  Fraction.of_big(rest, x.denominator.mul_int(@b))
}

// Where something is in relation to a line, whichever way its equation is written. Every line runs
// from left to right, and a vertical one runs upward, so what's on its left counts as above it.
internal type Position = below | on | above

internal fn Equation.position(self, side: Side?) -> Position {
  known = side else return :on
  if (known == :greater) == @is_greater_above() { :above } else { :below }
}

internal fn Equation.sides_below_and_above(self) -> (Side, Side) {
  if @is_greater_above() { (:less, :greater) } else { (:greater, :less) }
}

fn Equation.is_greater_above(self) -> Bool {
  if @b != 0 { @b > 0 } else { @a < 0 }
}

// Returns where the other line is, to the left of any crossing.
internal fn Equation.position_far_left(self, other: Equation) -> Position {
  // Two lines are only taken for one if their equations are multiples of each other.
  claim (result == :on) == is_same_line(self, other)
  claim (result == :below) == starts_below(other, self)
  claim (result == :above) == starts_below(self, other)

  if @is_parallel_to(other) { return @position_of_parallel(other) }
  if other.is_steeper_than(self) { :below } else { :above }
}

internal fn Equation.position_far_right(self, other: Equation) -> Position {
  if @is_parallel_to(other) { return @position_of_parallel(other) }
  if other.is_steeper_than(self) { :above } else { :below }
}

// Tests the point where the other line crosses an axis.
fn Equation.position_of_parallel(self, other: Equation) -> Position {
  (mine, theirs) = if other.b != 0 { (@b, other.b) } else { (@a, other.a) }
  excess = determinant(mine, @c, theirs, other.c)
  if excess == 0 { return :on }
  @position(if (excess > 0) == (theirs > 0) { :greater } else { :less })
}

// Whether this line has the greater slope. A vertical line has the greatest.
internal fn Equation.is_steeper_than(self, other: Equation) -> Bool {
  turn = determinant(other.a, other.b, @a, @b)
  if @is_greater_above() == other.is_greater_above() { turn > 0 } else { turn < 0 }
}

// By Cramer's rule, the lines cross at (x / scale, y / scale). The scale is positive.
fn Equation.scaled_crossing(self, other: Equation) -> (i128, i128, i128) {
  x = determinant(@c, @b, other.c, other.b)
  y = determinant(@a, @c, other.a, other.c)
  scale = determinant(@a, @b, other.a, other.b)
  if scale < 0 { (-x, -y, -scale) } else { (x, y, scale) }
}

// This only just fits for the most extreme Ints.
fn determinant(a: Int, b: Int, c: Int, d: Int) -> i128 {
  claim never panics

  i128(a) * d - i128(b) * c
}

// An i128 is three digits in this base, which is small enough that a digit times an Int leaves room
// for sums.
const base: i128 = 1 << 43

// Returns the side of (x / scale, y / scale), for a positive scale. The products take up to 191
// bits, so they're added a digit at a time, which is exact and allocates nothing.
fn Equation.side_of_scaled(self, x: i128, y: i128, scale: i128) -> Side? {
  claim result == side_by_sign(@a * x + @b * y - @c * scale)
  claim never panics

  (x_high, x_middle, x_low) = digits(x)
  (y_high, y_middle, y_low) = digits(y)
  (scale_high, scale_middle, scale_low) = digits(scale)
  low = i128(@a) * x_low + i128(@b) * y_low - i128(@c) * scale_low
  middle = i128(@a) * x_middle + i128(@b) * y_middle - i128(@c) * scale_middle + (low >> 43)
  high = i128(@a) * x_high + i128(@b) * y_high - i128(@c) * scale_high + (middle >> 43)
  if high < 0 { return :less }
  if high == 0 and last_digit(middle) == 0 and last_digit(low) == 0 { none } else { :greater }
}

// Only the first digit can be negative.
fn digits(number: i128) -> (Int, Int, Int) {
  claim number == (result.0 * base + result.1) * base + result.2

  upper = number >> 43
  (Int(upper >> 43), last_digit(upper), last_digit(number))
}

fn last_digit(number: i128) -> Int { Int(number & (base - 1)) }

// a·x + b·y - c at the point, times its denominators, which are positive.
pub spec fn Equation.excess(self, point: Point) -> Int {
  @a * point.x.top() * point.y.bottom()
    + @b * point.y.top() * point.x.bottom()
    - @c * point.x.bottom() * point.y.bottom()
}

// The same at the point where two lines cross, times another positive number.
pub spec fn Equation.excess_at_crossing(self, first: Equation, second: Equation) -> Int {
  scale = first.a * second.b - first.b * second.a
  scaled = @a * (first.c * second.b - first.b * second.c)
    + @b * (first.a * second.c - first.c * second.a)
    - @c * scale
  if scale < 0 { -scaled } else { scaled }
}

pub spec fn is_same_line(one: Equation, other: Equation) -> Bool {
  one.a * other.b == one.b * other.a
    and one.a * other.c == one.c * other.a
    and one.b * other.c == one.c * other.b
}

// Where the point is, in exact arithmetic. The excess grows with y if b is positive, and with x if
// a is.
internal spec fn Equation.position_of(self, point: Point) -> Position {
  rise = if @b > 0 or (@b == 0 and @a < 0) { @excess(point) } else { -@excess(point) }
  if rise > 0 { :above } else if rise < 0 { :below } else { :on }
}

// Whether one line is below another to the left of any crossing. That's the one with the greater
// slope, -a / b, or else the lower intercept, c / b. A vertical line is below all that's on its
// left.
pub spec fn starts_below(low: Equation, high: Equation) -> Bool {
  if low.b == 0 {
    return high.b != 0 or is_less_quotient(high.c, high.a, low.c, low.a)
  }

  if high.b == 0 { return false }
  if low.a * high.b == high.a * low.b { return is_less_quotient(low.c, low.b, high.c, high.b) }
  is_less_quotient(low.a, low.b, high.a, high.b)
}

// Whether p / q < r / s.
spec fn is_less_quotient(p: Int, q: Int, r: Int, s: Int) -> Bool {
  if (q > 0) == (s > 0) { p * s < r * q } else { p * s > r * q }
}

pub spec fn side_by_sign(excess: Int) -> Side? {
  if excess < 0 { :less } else if excess > 0 { :greater } else { none }
}

// The shortcut gives the true side of whatever point is on both lines.
pub proof fn crossing_has_its_side(
  line: Equation,
  first: Equation,
  second: Equation,
  point: Point,
) {
  require not first.is_parallel_to(second), first.excess(point) == 0, second.excess(point) == 0
  claim line.side_of_crossing(first, second) == side_by_sign(line.excess(point))

  spec x = first.c * second.b - first.b * second.c
  spec y = first.a * second.c - first.c * second.a
  spec scale = first.a * second.b - first.b * second.a
  spec bottoms = point.x.bottom() * point.y.bottom()
  prove line.excess(point) * scale == (line.a * x + line.b * y - line.c * scale) * bottoms
  same_sign(line.excess(point), scale, line.a * x + line.b * y - line.c * scale, bottoms)
}

proof fn same_sign(excess: Int, scale: Int, scaled: Int, bottoms: Int) {
  require excess * scale == scaled * bottoms, scale != 0, bottoms > 0
  claim side_by_sign(excess) == side_by_sign(if scale < 0 { -scaled } else { scaled })
}

pub proof fn starts_below_is_transitive(low: Equation, middle: Equation, high: Equation) {
  require starts_below(low, middle), starts_below(middle, high)
  claim starts_below(low, high)
}

pub proof fn same_line_is_transitive(one: Equation, middle: Equation, other: Equation) {
  require is_same_line(one, middle), is_same_line(middle, other)
  claim is_same_line(one, other)
}

// A point is above a line if it's higher than the line is at its x.
internal proof fn position_by_height(line: Equation, point: Point, height: Fraction) {
  require line.b != 0, line.excess(Point { x: point.x, y: height }) == 0
  claim (line.position_of(point) == :above) == precedes(height, point.y)
  claim (line.position_of(point) == :below) == precedes(point.y, height)

  spec gap = point.y.top() * height.bottom() - height.top() * point.y.bottom()
  same_sign(gap, line.b * point.x.bottom(), line.excess(point), height.bottom())
}

// A point is above a vertical line if it's to the left.
internal proof fn position_by_x(line: Equation, point: Point, x: Fraction) {
  require line.b == 0, x.top() * line.a == line.c * x.bottom()
  claim (line.position_of(point) == :above) == precedes(point.x, x)
  claim (line.position_of(point) == :below) == precedes(x, point.x)

  spec gap = point.x.top() * x.bottom() - x.top() * point.x.bottom()
  same_sign(gap, line.a * point.y.bottom(), line.excess(point), x.bottom())
}

// Two points on either side of a line have different sides of any equation for it.
pub proof fn line_separates(line: Equation, rule: Equation, above: Point, below: Point) {
  require is_same_line(line, rule),
    line.position_of(above) == :above,
    line.position_of(below) == :below
  claim side_by_sign(rule.excess(above)) != side_by_sign(rule.excess(below))

  same_position(line, rule, above)
  same_position(line, rule, below)
}

proof fn same_position(one: Equation, other: Equation, point: Point) {
  require is_same_line(one, other)
  claim one.position_of(point) == other.position_of(point)

  prove one.excess(point) * other.a == other.excess(point) * one.a
  prove one.excess(point) * other.b == other.excess(point) * one.b
}
