// The inputs that a question is about.

import ./equation { Point }
import ./fraction { Fraction }
import ./lattice { simplest_whole_point }
import ./region { Region }

// Each limit is included, and one that's none is no limit.
pub type Range {
  pub readonly lowest_x: Fraction? = none,
  pub readonly highest_x: Fraction? = none,
  pub readonly lowest_y: Fraction? = none,
  pub readonly highest_y: Fraction? = none,

  // Whether only whole x and y are allowed.
  pub readonly is_whole: Bool = false,
}

pub data BackwardLimits { axis: Axis, lowest: Fraction, highest: Fraction }
pub type Axis = x | y

pub BackwardLimits is Shown {
  fn text(self) -> Text {
    "the lowest {@axis.name}, {@lowest}, is above the highest, {@highest}"
  }
}

pub fn Range.new(
  lowest_x: Fraction? = none,
  highest_x: Fraction? = none,
  lowest_y: Fraction? = none,
  highest_y: Fraction? = none,
  is_whole: Bool = false,
) -> Range fails BackwardLimits {
  check_order(:x, lowest_x, highest_x)
  check_order(:y, lowest_y, highest_y)
  Range { lowest_x, highest_x, lowest_y, highest_y, is_whole }
}

// Returns the range that has every point. Unlike `Range()`, this can't fail.
pub fn Range.unlimited() -> Range { Range {} }

fn check_order(axis: Axis, low: Fraction?, high: Fraction?) {
  if low is some(lowest) and high is some(highest) and highest.is_less_than(lowest) {
    fail BackwardLimits { axis, lowest, highest }
  }
}

internal fn Range.with_fractions(self) -> Range { Range { ..self, is_whole: false } }

// Returns the points that are within the limits, whole or not.
internal fn Range.region(self) -> Region {
  var region = Region()
  if @lowest_x is some(x) { region.keep_x(:at_least, x) }
  if @highest_x is some(x) { region.keep_x(:at_most, x) }
  if @lowest_y is some(y) { region.keep_y(:at_least, y) }
  if @highest_y is some(y) { region.keep_y(:at_most, y) }
  region
}

// Returns a region's simplest point of the kind that this range allows.
internal fn Range.sample_of(self, region: Region) -> Point? {
  if @is_whole { simplest_whole_point(region) } else { region.simplest_point() }
}
