// A slow account of which patterns can occur, which shares no code with the package.

import arrangement { Side }
import big { Integer }
import ./helpers { Row }

// Says that the terms times (y, x, 1) add up to more than 0.
type Inequality = List<Integer>

pub fn possible_patterns(rows: [Row]) -> Set<List<Side>> {
  var patterns: List<List<Side>> = [[]]
  for _ in rows {
    patterns = patterns
      .flat_map(sides => Side.all.map(side => sides + [side]))
      .filter(sides => can_occur(rows, sides))
  }

  Set.of(patterns)
}

// Eliminates y and then x, as Fourier and Motzkin did.
fn can_occur(rows: [Row], sides: [Side]) -> Bool {
  var system = List<Inequality>()
  for at, side in sides {
    (a, b, c) = rows[at]
    terms: Inequality = [Integer.from_int(b), Integer.from_int(a), Integer.from_int(c).neg()]
    system.push(if side == :greater { terms } else { terms.map(term => term.neg()) })
  }

  eliminate(eliminate(system)).all(terms => terms[0].sign() > 0)
}

fn eliminate(system: [Inequality]) -> List<Inequality> {
  var rest = system.filter(terms => terms[0].is_zero()).map(terms => copy terms[1..])
  uppers = system.filter(terms => terms[0].sign() < 0)
  for lower in system.filter(terms => terms[0].sign() > 0) {
    for upper in uppers {
      rest.push(List.filled_by(lower.size - 1, at => {
        lower[0].mul(upper[at + 1]).sub(upper[0].mul(lower[at + 1]))
      }))
    }
  }

  rest
}
