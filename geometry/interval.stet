// The values that are left for one unknown, where an end may be included.

import big { Integer }
import ./fraction { Fraction, simplest_between }

// Says of a number t that a·t ≤ c, or that a·t < c if it's strict. Most limits are soon replaced by
// tighter ones, so c / a isn't put in lowest terms until it's needed.
pub data Limit { a: Integer, c: Integer, is_strict: Bool } where not a.is_zero()

pub type Interval { low: Limit? = none, high: Limit? = none }

// Returns the interval that has every number.
pub fn Interval.new() -> Interval { Interval {} }

// Leaves just the numbers that meet the limit, and returns whether it's now one of the ends.
pub fn Interval.keep(edit self, take limit: Limit) -> ignorable Bool {
  edit end = if limit.a.negative { @low } else { @high }
  if end is some(known) and not limit.is_tighter_than(known) { return false }
  end = limit
  true
}

// Both are limits on the same side.
fn Limit.is_tighter_than(self, other: Limit) -> Bool {
  order = @compare(other)
  if order == 0 { @is_strict } else { (order > 0) == @a.negative }
}

// Returns -1, 0 or 1, as this limit is at a lesser, equal or greater number than the other.
fn Limit.compare(self, other: Limit) -> Int {
  order = @c.mul(other.a).compare(other.c.mul(@a))
  if @a.negative == other.a.negative { order } else { -order }
}

fn Limit.value(self) -> Fraction { Fraction.of_big(@c, @a) }

// Returns the number with the smallest denominator, and then the nearest to 0. It's none if the
// interval is empty.
pub fn Interval.simplest(self) -> Fraction? {
  if @low is some(low) and @high is some(high) {
    order = low.compare(high)
    if order > 0 or (order == 0 and (low.is_strict or high.is_strict)) { return none }
    if order == 0 { return low.value() }
  }

  (from, to) = (@low.map(end => end.value()), @high.map(end => end.value()))
  var best = simplest_between(from, to)
  if @low?.is_strict == false and from is some(end) and is_simpler(end, best) { best = end }
  if @high?.is_strict == false and to is some(end) and is_simpler(end, best) { best = end }
  best
}

fn is_simpler(one: Fraction, other: Fraction) -> Bool {
  order = one.denominator.compare(other.denominator)
  order < 0 or (order == 0 and one.numerator.magnitude.compare(other.numerator.magnitude) < 0)
}

// Returns the whole number that's nearest to 0, or none if there's no whole number.
pub fn Interval.nearest_whole(self) -> Integer? {
  nearest = if @low is some(low) and low.whole_c().negative {
    quotient_up(low.whole_c().neg(), low.a.neg())
  } else if @high is some(high) and high.whole_c().negative {
    quotient_down(high.whole_c(), high.a)
  } else {
    return Integer.from_int(0)
  }

  if @has_whole(nearest) { nearest } else { none }
}

pub fn Interval.has_whole(self, number: Integer) -> Bool {
  (@low is not some(low) or low.allows(number)) and (@high is not some(high) or high.allows(number))
}

fn Limit.allows(self, number: Integer) -> Bool { @a.mul(number).compare(@whole_c()) <= 0 }

// The most that a·t can be for a whole t.
fn Limit.whole_c(self) -> Integer {
  if @is_strict { @c.sub_int(1) } else { @c }
}

pub fn quotient_down(number: Integer, divisor: Integer) -> Integer {
  division = number.div_rem_floor(divisor) else panic("a divisor is positive")
  take division.quotient
}

pub fn quotient_up(number: Integer, divisor: Integer) -> Integer {
  quotient_down(number.neg(), divisor).neg()
}
