// A slow account of which patterns can occur and where, which shares no geometry with the package.

import arrangement { Fraction, Side }
import big { Integer }
import ./helpers { Row }

// Says that the terms times (y, x, 1) add up to more than 0. It loses a term with each unknown.
type Inequality = List<Integer>

pub fn possible_patterns(rows: [Row]) -> Set<List<Side>> {
  var patterns: List<List<Side>> = [[]]
  for _ in rows {
    patterns = patterns
      .flat_map(sides => Side.all.map(side => sides + [side]))
      .filter(sides => can_occur(rows, sides))
  }

  Set.of(patterns)
}

// Eliminates y and then x, as Fourier and Motzkin did.
fn can_occur(rows: [Row], sides: [Side]) -> Bool {
  eliminate(eliminate(system_of(rows, sides))).all(terms => terms[0].sign() > 0)
}

// The numbers that are strictly between the bounds. A bound that's none is no bound.
pub data Span { low: Fraction?, high: Fraction? }

// Returns the x of every point that has these sides.
pub fn x_span(rows: [Row], sides: [Side]) -> Span { solve(eliminate(system_of(rows, sides))) }

// Returns the y of every point at this x that has these sides.
pub fn y_span(rows: [Row], sides: [Side], x: Fraction) -> Span {
  solve(system_of(rows, sides).map(terms => {
    [terms[0].mul(x.denominator), terms[1].mul(x.numerator).add(terms[2].mul(x.denominator))]
  }))
}

// Each inequality has one unknown left.
fn solve(system: [Inequality]) -> Span {
  Span { low: roots(system, 1).last(), high: roots(system, -1).first() }
}

fn roots(system: [Inequality], sign: Int) -> List<Fraction> {
  var found = system
    .filter(terms => terms[0].sign() == sign)
    .map(terms => Fraction.of_big(terms[1].neg(), terms[0]))
  found.sort_with((one, other) => one.is_less_than(other))
  found
}

fn system_of(rows: [Row], sides: [Side]) -> List<Inequality> {
  var system = List<Inequality>()
  for at, side in sides {
    (a, b, c) = rows[at]
    terms: Inequality = [Integer.from_int(b), Integer.from_int(a), Integer.from_int(c).neg()]
    system.push(if side == :greater { terms } else { terms.map(term => term.neg()) })
  }

  system
}

fn eliminate(system: [Inequality]) -> List<Inequality> {
  var rest = system.filter(terms => terms[0].is_zero()).map(terms => copy terms[1..])
  uppers = system.filter(terms => terms[0].sign() < 0)
  for lower in system.filter(terms => terms[0].sign() > 0) {
    for upper in uppers {
      rest.push(List.filled_by(lower.size - 1, at => {
        lower[0].mul(upper[at + 1]).sub(upper[0].mul(lower[at + 1]))
      }))
    }
  }

  rest
}
