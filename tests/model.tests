// A slow account of which points meet some conditions, where ties count. It eliminates y and then
// x, as Fourier and Motzkin did, and shares no geometry with the package.

import arrangement { Condition, Fraction, Point, Range, Relation, Side }
import big { Integer }
import ../geometry/fraction { simplest_between }
import ./helpers { Row }

// Says that the terms times (y, x, 1) add up to more than 0, or to at least 0 if it allows a tie.
// It loses a term with each unknown.
pub data Inequality { terms: List<Integer>, allows_tie: Bool }
pub type System = List<Inequality>

pub fn condition_system(row: Row, relation: Relation) -> System {
  (a, b, c) = row
  compared([Integer.from_int(b), Integer.from_int(a), Integer.from_int(c).neg()], relation)
}

// The points that have these sides of the first rows.
pub fn pattern_system(rows: [Row], sides: [Side]) -> System {
  var system = System()
  for at, side in sides {
    system.append(condition_system(rows[at], if side == :less { :less } else { :greater }))
  }

  system
}

// Each label is its row's number.
pub fn system_of(rows: [Row], range: Range, conditions: [Condition]) -> System {
  range_system(range) + conditions.flat_map(((label, relation)) => {
    condition_system(rows[label.to_int() else panic("a label is a number")], relation)
  })
}

fn range_system(range: Range) -> System {
  limit_system(1, range.lowest_x, :at_least)
    + limit_system(1, range.highest_x, :at_most)
    + limit_system(0, range.lowest_y, :at_least)
    + limit_system(0, range.highest_y, :at_most)
}

fn limit_system(unknown: Size, limit: Fraction?, relation: Relation) -> System {
  value = limit else return []
  var terms: List<Integer> = [Integer.from_int(0), Integer.from_int(0), value.numerator.neg()]
  terms[unknown] = value.denominator
  compared(terms, relation)
}

fn compared(terms: List<Integer>, relation: Relation) -> System {
  negated = terms.map(term => term.neg())
  match relation {
    :less => [Inequality { terms: negated, allows_tie: false }]
    :at_most => [Inequality { terms: negated, allows_tie: true }]
    :equal => compared(terms, :at_most) + compared(terms, :at_least)
    :at_least => [Inequality { terms, allows_tie: true }]
    :greater => [Inequality { terms, allows_tie: false }]
  }
}

pub fn has_points(system: System) -> Bool { eliminate(eliminate(system)).all(is_true) }

pub fn is_met_at(system: System, point: Point) -> Bool { allows(at_x(system, point.x), point.y) }

pub fn possible_patterns(rows: [Row]) -> Set<List<Side>> {
  var patterns: List<List<Side>> = [[]]
  for _ in rows {
    patterns = patterns
      .flat_map(sides => Side.all.map(side => sides + [side]))
      .filter(sides => has_points(pattern_system(rows, sides)))
  }

  Set.of(patterns)
}

// The model tries each whole x that's no further from 0 than this.
const reach = 6

// Expects the simplest point of the system, or none if it has no point. Of a whole point that's out
// of reach, it can only tell that it's in the system.
pub fn expect_sample(system: System, is_whole: Bool, sample: Point?) {
  expected = if is_whole { nearby_whole_point(system) } else { simplest_point(system) }
  if is_whole and expected is none and sample is some(far) {
    expect is_met_at(system, far) and is_integer(far.x)
    expect far.y == simplest_whole(at_x(system, far.x))
  } else {
    expect sample == expected
  }
}

fn simplest_point(system: System) -> Point? {
  x = try simplest(eliminate(system))
  Point { x, y: try simplest(at_x(system, x)) }
}

fn nearby_whole_point(system: System) -> Point? {
  for size in 0..=reach {
    for x in [Fraction(size), Fraction(-size)] {
      if simplest_whole(at_x(system, x)) is some(y) { return Point { x, y } }
    }
  }

  none
}

// If there's a whole number, the simplest fraction is the one that's nearest to 0.
fn simplest_whole(system: System) -> Fraction? {
  number = try simplest(system)
  if is_integer(number) { number } else { none }
}

fn is_integer(number: Fraction) -> Bool { number.denominator.to_int() == 1 }

// Each inequality has one unknown left.
fn simplest(system: System) -> Fraction? {
  (low, high) = (roots(system, 1).last(), roots(system, -1).first())
  var guesses = [low, high].filter_map(end => end)
  if low is not some(from) or high is not some(to) or from.is_less_than(to) {
    guesses.push(simplest_between(low, high))
  }

  guesses.sort_with((one, other) => one.numerator.abs().compare(other.numerator.abs()) < 0)
  guesses.sort_with((one, other) => one.denominator.compare(other.denominator) < 0)
  guesses.first_where(guess => allows(system, guess))
}

fn roots(system: System, sign: Int) -> List<Fraction> {
  var found = system
    .filter(each => each.terms[0].sign() == sign)
    .map(each => Fraction.of_big(each.terms[1].neg(), each.terms[0]))
  found.sort_with((one, other) => one.is_less_than(other))
  found
}

fn allows(system: System, value: Fraction) -> Bool {
  system.all(each => is_true(Inequality { ..each, terms: [scaled_sum(each.terms, value)] }))
}

fn at_x(system: System, x: Fraction) -> System {
  system.map(each => Inequality {
    ..each,
    terms: [each.terms[0].mul(x.denominator), scaled_sum(each.terms[1..], x)],
  })
}

// Returns two terms times (value, 1), times the value's denominator.
fn scaled_sum(terms: [Integer], value: Fraction) -> Integer {
  terms[0].mul(value.numerator).add(terms[1].mul(value.denominator))
}

fn is_true(constant: Inequality) -> Bool {
  constant.terms[0].sign() > 0 or (constant.allows_tie and constant.terms[0].is_zero())
}

fn eliminate(system: System) -> System {
  var rest = system
    .filter(each => each.terms[0].is_zero())
    .map(each => Inequality { ..each, terms: copy each.terms[1..] })
  uppers = system.filter(each => each.terms[0].sign() < 0)
  for lower in system.filter(each => each.terms[0].sign() > 0) {
    for upper in uppers {
      terms = List.filled_by(lower.terms.size - 1, at => {
        lower.terms[0].mul(upper.terms[at + 1]).sub(upper.terms[0].mul(lower.terms[at + 1]))
      })

      rest.push(Inequality { terms, allows_tie: lower.allows_tie and upper.allows_tie })
    }
  }

  rest
}
