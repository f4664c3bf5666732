// The inputs that a question is about.

import ./equation { Point }
import ./fraction { Fraction, precedes }
import ./lattice { is_no_later, is_whole_point, simplest_whole_point }
import ./region { Region }

// Each limit is included, and one that's none is no limit.
pub type Range {
  pub readonly lowest_x: Fraction? = none,
  pub readonly highest_x: Fraction? = none,
  pub readonly lowest_y: Fraction? = none,
  pub readonly highest_y: Fraction? = none,

  // Whether only whole x and y are allowed.
  pub readonly is_whole: Bool = false,
}
  claim not is_backward(@lowest_x, @highest_x) and not is_backward(@lowest_y, @highest_y)

pub spec fn is_backward(low: Fraction?, high: Fraction?) -> Bool {
  low is some(lowest) and high is some(highest) and precedes(highest, lowest)
}

pub spec fn Range.has(self, point: Point) -> Bool { @is_around(point) and @allows_kind(point) }

// Whether a point is within the limits.
pub spec fn Range.is_around(self, point: Point) -> Bool {
  not is_backward(@lowest_x, point.x)
    and not is_backward(point.x, @highest_x)
    and not is_backward(@lowest_y, point.y)
    and not is_backward(point.y, @highest_y)
}

pub spec fn Range.allows_kind(self, point: Point) -> Bool { not @is_whole or is_whole_point(point) }

pub data BackwardLimits { axis: Axis, lowest: Fraction, highest: Fraction }
pub type Axis = x | y

pub BackwardLimits is Shown {
  fn text(self) -> Text {
    "the lowest {@axis.name}, {@lowest}, is above the highest, {@highest}"
  }
}

pub fn Range.new(
  lowest_x: Fraction? = none,
  highest_x: Fraction? = none,
  lowest_y: Fraction? = none,
  highest_y: Fraction? = none,
  is_whole: Bool = false,
) -> Range fails BackwardLimits {
  claim fails == (is_backward(lowest_x, highest_x) or is_backward(lowest_y, highest_y))
  claim if succeeds {
    (result.lowest_x, result.highest_x, result.lowest_y, result.highest_y, result.is_whole)
      == (lowest_x, highest_x, lowest_y, highest_y, is_whole)
  }

  check_order(:x, lowest_x, highest_x)
  check_order(:y, lowest_y, highest_y)
  Range { lowest_x, highest_x, lowest_y, highest_y, is_whole }
}

// Returns the range that has every point. Unlike `Range()`, this can't fail.
pub fn Range.unlimited() -> Range { Range {} }

fn check_order(axis: Axis, low: Fraction?, high: Fraction?) {
  if low is some(lowest) and high is some(highest) and highest.is_less_than(lowest) {
    fail BackwardLimits { axis, lowest, highest }
  }
}

internal fn Range.with_fractions(self) -> Range { Range { ..self, is_whole: false } }

// Returns the points that are within the limits, whole or not.
internal fn Range.region(self) -> Region {
  claim every point: Point { result.has(point) == @is_around(point) }

  var region = Region()
  if @lowest_x is some(x) { region.keep_x(:at_least, x) }
  if @highest_x is some(x) { region.keep_x(:at_most, x) }
  if @lowest_y is some(y) { region.keep_y(:at_least, y) }
  if @highest_y is some(y) { region.keep_y(:at_most, y) }
  region
}

// Returns a region's simplest point of the kind that this range allows.
internal fn Range.sample_of(self, region: Region) -> Point? {
  claim if result is some(point) { region.has(point) and @allows_kind(point) }
  claim every other: Point {
    if region.has(other) and @allows_kind(other) {
      result is some(point) and (not @is_whole or is_no_later(point, other))
    }
  }

  if @is_whole { simplest_whole_point(region) } else { region.simplest_point() }
}
