// The values that are left for one unknown, where an end may be included. An open cell uses the
// plainer Span, and sample.stet says why.

import big { Integer }
import ./fraction { Fraction, simplest_between }
import ./integers { quotient_down, quotient_up }

// Says of a number t that a·t ≤ c, or that a·t < c if it's strict. Most limits are soon replaced by
// tighter ones, so c / a isn't put in lowest terms until it's needed.
pub data Limit { a: Integer, c: Integer, is_strict: Bool } where not a.is_zero()

pub type Interval { low: Limit? = none, high: Limit? = none }
  claim @low is not some(low) or low.a.value() < 0
  claim @high is not some(high) or high.a.value() > 0

// Whether top / bottom meets the limit, for a positive bottom.
pub spec fn Limit.holds(self, top: Int, bottom: Int) -> Bool {
  if @is_strict {
    @a.value() * top < @c.value() * bottom
  } else {
    @a.value() * top <= @c.value() * bottom
  }
}

pub spec fn Interval.holds(self, top: Int, bottom: Int) -> Bool {
  (@low is not some(low) or low.holds(top, bottom))
    and (@high is not some(high) or high.holds(top, bottom))
}

pub spec fn Limit.has(self, value: Fraction) -> Bool { @holds(value.top(), value.bottom()) }
pub spec fn Interval.has(self, value: Fraction) -> Bool { @holds(value.top(), value.bottom()) }

// Returns the interval that has every number.
pub fn Interval.new() -> Interval {
  claim every value: Fraction { result.has(value) }

  Interval {}
}

// Leaves just the numbers that meet the limit, and returns whether it's now one of the ends.
pub fn Interval.keep(edit self, take limit: Limit) -> ignorable Bool {
  claim every value: Fraction { @has(value) == ((old self).has(value) and limit.has(value)) }

  edit end = if limit.a.negative { @low } else { @high }
  if end is some(known) and not limit.is_tighter_than(known) { return false }
  end = limit
  true
}

fn Limit.is_tighter_than(self, other: Limit) -> Bool {
  proved require @a.negative == other.a.negative
  claim every value: Fraction {
    if result { not @has(value) or other.has(value) } else { @has(value) or not other.has(value) }
  }

  order = @compare(other)
  if order == 0 { @is_strict } else { (order > 0) == @a.negative }
}

// Returns -1, 0 or 1, as this limit is at a lesser, equal or greater number than the other.
fn Limit.compare(self, other: Limit) -> Int {
  order = @c.mul(other.a).compare(other.c.mul(@a))
  if @a.negative == other.a.negative { order } else { -order }
}

fn Limit.value(self) -> Fraction { Fraction.of_big(@c, @a) }

// Returns the number with the smallest denominator, and then the nearest to 0. It's none if the
// interval is empty.
pub fn Interval.simplest(self) -> Fraction? {
  claim if result is some(value) {
    @has(value)
  } else {
    every value: Fraction { not @has(value) }
  }

  if @low is some(low) and @high is some(high) {
    order = low.compare(high)
    if order > 0 or (order == 0 and (low.is_strict or high.is_strict)) { return none }
    if order == 0 { return low.value() }
  }

  (from, to) = (@low.map(end => end.value()), @high.map(end => end.value()))
  var best = simplest_between(from, to)
  if @low?.is_strict == false and from is some(end) and is_simpler(end, best) { best = end }
  if @high?.is_strict == false and to is some(end) and is_simpler(end, best) { best = end }
  best
}

fn is_simpler(one: Fraction, other: Fraction) -> Bool {
  order = one.denominator.compare(other.denominator)
  order < 0 or (order == 0 and one.numerator.magnitude.compare(other.numerator.magnitude) < 0)
}

// Returns the whole number that's nearest to 0, or none if there's no whole number.
pub fn Interval.nearest_whole(self) -> Integer? {
  claim if result is some(number) { @holds(number.value(), 1) }
  claim every other: Fraction {
    if other.bottom() == 1 and @has(other) {
      result is some(number)
        and (number.value() == other.top() or number.value().abs() < other.top().abs())
    }
  }

  nearest = if @low is some(low) and low.whole_c().negative {
    quotient_up(low.whole_c().neg(), low.a.neg())
  } else if @high is some(high) and high.whole_c().negative {
    quotient_down(high.whole_c(), high.a)
  } else {
    return Integer.from_int(0)
  }

  if @has_whole(nearest) { nearest } else { none }
}

pub fn Interval.has_whole(self, number: Integer) -> Bool {
  claim result == @holds(number.value(), 1)

  (@low is not some(low) or low.allows(number)) and (@high is not some(high) or high.allows(number))
}

fn Limit.allows(self, number: Integer) -> Bool { @a.mul(number).compare(@whole_c()) <= 0 }

// The most that a·t can be for a whole t.
fn Limit.whole_c(self) -> Integer {
  if @is_strict { @c.sub_int(1) } else { @c }
}
