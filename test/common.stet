// What the scripts beside this share: drawn lines, checks, a timer and a plain search.

import arrangement { Arrangement, Condition, Fraction, Place, Point, Range }
import random

// The families of lines. Each script lists those that it uses.
pub type Kind =
  | scattered
  | far_flung
  | wide
  | forty_bit
  | crowded
  | walled
  | crowded_and_walled
  | tangents
  | tight_tangents
  | pencil
  | two_way_pencil
  | parallel
  | close_parallel

// Returns lines that are labeled from "0" up, and moved from around (0, 0) to (center, -center).
pub fn draw_lines(edit rng: random.Rng, kind: Kind, count: Int, center: Int = 0) -> Arrangement {
  var plane = Arrangement()
  for at in 0..count {
    // n counts from 1, and k from the middle line.
    (n, k) = (at + 1, at - count / 2)
    (a, b, c) = match kind {
      :scattered => (draw(edit rng, 1_000_000), 1 + rng.below(1_000_000), draw(edit rng, 1_000_000))
      :far_flung => (draw(edit rng, 1_000_000), 1 + rng.below(1_000_000), draw(edit rng, 9_000_000))
      :wide => (draw(edit rng, 1 << 61), 1 + rng.below(1 << 61), draw(edit rng, 1 << 61))
      :forty_bit => (draw(edit rng, 1 << 40), 1 + rng.below(1 << 40), draw(edit rng, 1 << 40))

      // These often coincide, and the walled ones may be vertical.
      :crowded => (draw(edit rng, 8), 1 + rng.below(8), draw(edit rng, 8))
      :walled => (1 + rng.below(8), draw(edit rng, 4), draw(edit rng, 8))
      :crowded_and_walled => (1 + rng.below(8), draw(edit rng, 8), draw(edit rng, 8))

      // These touch a parabola, so one cell has every line. The tight ones all cross each other
      // between -1 and 1, in both x and y.
      :tangents => (2 * n, -1, n * n)
      :tight_tangents => (count * k, -count * count / 4, k * k)

      :pencil => (n, 1, 0)
      :two_way_pencil => (k, 100, 0)
      :parallel => (1, 1, n)
      :close_parallel => (30, 70, k)
    }

    plane.add("{at}", a, b, c + (a - b) * center) catch e { panic("{e}") }
  }

  plane
}

pub fn draw(edit rng: random.Rng, limit: Int) -> Int { rng.below(2 * limit + 1) - limit }

pub fn check(holds: Bool, what: Str) {
  if holds { return }
  Console.print("expected that {what}")
  panic("a check failed")
}

// Returns the least time of some tries, since the machine may be busy during one.
pub fn time_of<E>(work: fn() fails E, tries: Size = 3) -> Duration fails E {
  var least = 24h
  for _ in 0..tries {
    start = Clock.monotonic()
    work()
    least = min(least, Clock.monotonic() - start)
    if least > 5s { break }
  }

  least
}

pub fn square(low: Fraction, high: Fraction, is_whole: Bool = false) -> Range {
  Range(low, high, low, high, is_whole) catch e { panic("{e}") }
}

// Returns the whole numbers that are at most `reach` from the center, with the simplest first.
pub fn around(center: Int, reach: Int) -> List<Int> {
  List.filled_by(2 * reach + 1, at => center - reach + at).sorted_by(n => (n.abs(), -n))
}

// Locates each point, and returns the first in each place that meets the conditions, which all have
// to say :at_most.
pub fn one_by_one(
  plane: Arrangement,
  xs: [Int],
  ys: [Int],
  conditions: [Condition] = [],
) -> Map<Place, Point> {
  equations = conditions.map(((label, _)) => plane.rules[label].equation)
  var firsts = Map<Place, Point>()
  for x in xs {
    for y in ys {
      point = Point { x: Fraction(x), y: Fraction(y) }
      place = plane.locate(point)
      if equations.all(line => line.side_of(point) != :greater) {
        _ = firsts.get_or_insert(place, point)
      }
    }
  }

  firsts
}
