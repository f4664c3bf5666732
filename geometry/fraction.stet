// Exact fractions of any size, which are the coordinates of points.

import big { Integer }

// A fraction is in lowest terms, so `==` compares values.
pub type Fraction { pub readonly numerator: Integer, pub readonly denominator: Integer }
  claim @denominator.value() > 0

pub Fraction is Shown {
  fn text(self) -> Text {
    if @denominator.to_int() == 1 { "{@numerator}" } else { "{@numerator}/{@denominator}" }
  }
}

pub fn Fraction.new(numerator: Int, denominator: Int = 1) -> Fraction {
  require denominator != 0
  claim result.top() * denominator == numerator * result.bottom()

  Fraction.of_big(Integer.from_int(numerator), Integer.from_int(denominator))
}

pub fn Fraction.of_big(numerator: Integer, denominator: Integer) -> Fraction {
  require not denominator.is_zero()
  claim result.top() * denominator.value() == numerator.value() * result.bottom()

  // The divisor has the denominator's sign, so that the new denominator is positive.
  common = numerator.magnitude.gcd(denominator.magnitude)
  divisor = Integer.from_sign_and_magnitude(denominator.negative, common)
  Fraction {
    numerator: exact_quotient(numerator, divisor),
    denominator: exact_quotient(denominator, divisor),
  }
}

internal fn Fraction.whole(take number: Integer) -> Fraction {
  claim result.top() == number.value() and result.bottom() == 1

  Fraction { numerator: number, denominator: Integer.from_int(1) }
}

fn exact_quotient(number: Integer, divisor: Integer) -> Integer {
  claim result.value() * divisor.value() == number.value() and divisor.value() != 0

  division = number.div_rem_floor(divisor) else panic("a common divisor isn't 0")
  if not division.remainder.is_zero() { panic("a common divisor leaves no remainder") }
  take division.quotient
}

pub fn Fraction.is_less_than(self, other: Fraction) -> Bool {
  claim result == precedes(self, other)

  @numerator.mul(other.denominator).compare(other.numerator.mul(@denominator)) < 0
}

// Returns the nearest float, as for drawing, or none if that would be infinite.
pub fn Fraction.to_float(self) -> F64? { @numerator.divide_to_float(@denominator) }

// The numerator and the denominator as plain numbers, for use in claims.
pub spec fn Fraction.top(self) -> Int { @numerator.value() }
pub spec fn Fraction.bottom(self) -> Int { @denominator.value() }

pub spec fn precedes(low: Fraction, high: Fraction) -> Bool {
  low.top() * high.bottom() < high.top() * low.bottom()
}

// The fractions that are strictly between two bounds. A bound that's none is no bound.
//
// That's all that an open cell needs. An Interval can also include its ends, but what's proved of
// its simplest number is less, as sample.stet says.
pub data Span { low: Fraction? = none, high: Fraction? = none }

pub spec fn Span.has(self, value: Fraction) -> Bool {
  (@low is not some(low) or precedes(low, value))
    and (@high is not some(high) or precedes(value, high))
}

pub fn Span.keep_above(edit self, take bound: Fraction) {
  claim every value: Fraction {
    @has(value) == ((old self).has(value) and precedes(bound, value))
  }

  if @low is not some(low) or low.is_less_than(bound) { @low = bound }
}

pub fn Span.keep_below(edit self, take bound: Fraction) {
  claim every value: Fraction {
    @has(value) == ((old self).has(value) and precedes(value, bound))
  }

  if @high is not some(high) or bound.is_less_than(high) { @high = bound }
}

// Any fraction at all, for claims about every one. It needn't be in lowest terms.
pub spec data Ratio { top: Int, bottom: Int }

pub spec fn Ratio.is_between(self, low: Fraction?, high: Fraction?) -> Bool {
  @bottom > 0
    and (low is not some(from) or from.top() * @bottom < @top * from.bottom())
    and (high is not some(to) or @top * to.bottom() < to.top() * @bottom)
}

internal spec fn Fraction.ratio(self) -> Ratio { Ratio { top: @top(), bottom: @bottom() } }

// Whether the other has neither a smaller denominator nor a numerator that's nearer to 0.
internal spec fn Fraction.is_as_simple_as(self, other: Ratio) -> Bool {
  @bottom() <= other.bottom and @top().abs() <= other.top.abs()
}

// Returns the fraction with the smallest denominator that's strictly between the bounds, or the
// whole number nearest to 0 if there are several. A bound that's none is no bound.
pub fn simplest_between(low: Fraction?, high: Fraction?) -> Fraction {
  require if low is some(from) and high is some(to) { from.is_less_than(to) }
  claim if low is some(bound) { precedes(bound, result) }
  claim if high is some(bound) { precedes(result, bound) }
  claim every other: Ratio {
    if other.is_between(low, high) { result.is_as_simple_as(other) }
  }

  zero = Fraction { numerator: Integer.from_int(0), denominator: Integer.from_int(1) }
  if low is some(bound) and not bound.is_less_than(zero) { return simplest_above(bound, high) }
  if high is some(bound) and not zero.is_less_than(bound) {
    (mirrored_low, mirrored_high) = (bound.negated(), low.map(other => other.negated()))
    mirrored = simplest_above(mirrored_low, mirrored_high)
    prove every other: Ratio {
      if other.is_between(low, high) {
        mirrored.bottom() <= other.bottom and mirrored.top() <= -other.top
      }
    } by {
      prove Ratio { top: -other.top, bottom: other.bottom }.is_between(mirrored_low, mirrored_high)
    }

    return mirrored.negated()
  }

  zero
}

// Follows the continued fractions of the bounds to the first term where they differ, and then works
// back. Each step of that keeps a fraction in lowest terms.
fn simplest_above(low: Fraction, high: Fraction?) -> Fraction {
  proved require low.top() >= 0 and if high is some(bound) { precedes(low, bound) }
  claim precedes(low, result) and result.top() > 0
  claim if high is some(bound) { precedes(result, bound) }
  claim every other: Ratio {
    if other.is_between(low, high) { result.is_as_simple_as(other) }
  }

  claim terminates

  var (terms, simplest) = shared_terms(low, high)
  for at, term in reverse terms {
    invariant simplest.top() > 0
      and simplest.ratio().after_terms(terms[..at]).is_simplest(low, high)

    numerator = term.mul(simplest.numerator).add(simplest.denominator)
    simplest = Fraction { numerator, denominator: take simplest.numerator }
  }

  simplest
}

// Returns the terms that the bounds' continued fractions share, and the least whole number that can
// end them. Each step maps x to 1 / (x - whole), which swaps the bounds. It's a loop because a
// range's limits can share more terms than the stack has room for.
fn shared_terms(low: Fraction, high: Fraction?) -> (List<Integer>, Fraction) {
  proved require low.top() >= 0 and if high is some(bound) { precedes(low, bound) }
  claim result.1.top() > 0 and every term in result.0 { term.value() >= 0 }
  claim result.1.ratio().after_terms(result.0).is_simplest(low, high)
  claim terminates

  var terms = List<Integer>(), from = copy low, to = copy high
  loop {
    invariant from.top() >= 0 and if to is some(bound) { precedes(from, bound) }
    invariant every inner: Ratio {
      if inner.is_simplest(from, to) { inner.after_terms(terms).is_simplest(low, high) }
    }

    decreases from.bottom() + if to is some(bound) { bound.bottom() } else { 0 }

    division = from.numerator.div_rem_floor(from.denominator) else panic("a denominator isn't 0")
    whole = take division.quotient
    prove every other: Ratio {
      if other.is_between(from, to) { other.top > whole.value() }
    }

    // The next whole number is between the bounds if the upper one is more than 1 past this one.
    bound = to else return (terms, Fraction.whole(whole.add_int(1)))
    inner_low = bound.inverse_past(whole) else panic("the upper bound is above the lower one")
    if inner_low.numerator.compare(inner_low.denominator) < 0 {
      return (terms, Fraction.whole(whole.add_int(1)))
    }

    inner_high = from.inverse_past(whole)
    prove every inner: Ratio {
      if inner.is_simplest(inner_low, inner_high) {
        inner.after_terms(terms + [whole]).is_simplest(low, high)
      }
    } by {
      a_step_keeps_the_simplest(from, bound, whole, inner_low, inner_high, inner)
      prove inner.after_terms(terms + [whole]) == inner.after_term(whole).after_terms(terms)
    }

    terms.push(whole)
    from = inner_low
    to = inner_high
  }
}

// Whether this is positive, and the simplest fraction between the bounds.
spec fn Ratio.is_simplest(self, low: Fraction, high: Fraction?) -> Bool {
  @top > 0 and @is_between(low, high) and every other: Ratio {
    if other.is_between(low, high) { @bottom <= other.bottom and @top <= other.top }
  }
}

// term + 1 / self.
spec fn Ratio.after_term(self, term: Integer) -> Ratio {
  Ratio { top: term.value() * @top + @bottom, bottom: @top }
}

// The continued fraction that has these terms, and then this number.
spec fn Ratio.after_terms(self, terms: [Integer]) -> Ratio {
  last = terms.last() else return self
  @after_term(last).after_terms(terms[..terms.size - 1])
}

proof fn a_step_keeps_the_simplest(
  low: Fraction,
  high: Fraction,
  whole: Integer,
  inner_low: Fraction,
  inner_high: Fraction?,
  inner: Ratio,
) {
  require 0 <= whole.value(), whole.value() * low.bottom() <= low.top()
  require high.has_inverse_past(whole, inner_low), low.has_inverse_past(whole, inner_high)
  require inner.is_simplest(inner_low, inner_high)
  claim inner.after_term(whole).is_simplest(low, high)

  // `inner` is between the inverted bounds, which says just that `outer` is between the bounds.
  spec outer = inner.after_term(whole)
  spec excess = low.top() - whole.value() * low.bottom()
  prove inner.top * excess < low.bottom() * inner.bottom

  // So `outer` is a candidate, and what's left is to show that none is simpler.
  prove outer.top > 0 and outer.is_between(low, high)

  // The same step takes any other fraction between the bounds to one that's no simpler than
  // `inner`.
  prove every other: Ratio {
    if other.is_between(low, high) { outer.bottom <= other.bottom and outer.top <= other.top }
  } by {
    // The other is past `whole`, so the step can be undone.
    past_whole(low, whole.value(), other)
    spec inverted = Ratio { top: other.bottom, bottom: other.top - whole.value() * other.bottom }
    prove inverted.is_between(inner_low, inner_high)
  }
}

proof fn past_whole(low: Fraction, whole: Int, other: Ratio) {
  require 0 <= whole, whole * low.bottom() <= low.top(), other.is_between(low, none)
  claim other.top > whole * other.bottom >= whole

  prove whole * low.bottom() * other.bottom <= low.top() * other.bottom
}

// Returns 1 / (self - whole), or none unless self is the greater.
fn Fraction.inverse_past(self, whole: Integer) -> Fraction? {
  claim @has_inverse_past(whole, result)

  excess = @numerator.sub(whole.mul(@denominator))
  if excess.sign() > 0 { Fraction { numerator: @denominator, denominator: excess } } else { none }
}

spec fn Fraction.has_inverse_past(self, whole: Integer, inverse: Fraction?) -> Bool {
  past = @top() - whole.value() * @bottom()
  if inverse is some(known) {
    known.top() == @bottom() and known.bottom() == past
  } else {
    past <= 0
  }
}

fn Fraction.negated(self) -> Fraction {
  claim result.top() == -@top() and result.bottom() == @bottom()

  Fraction { numerator: @numerator.neg(), denominator: @denominator }
}
