import ./equation { Equation }
import ./region { Relation }

// With so few values, whole points are often on a line or at a vertex.
type Small = Int where -3 <= it <= 3
type Rules = List<(Small, Small, Small, Relation?)> where it.size <= 7

// Limits are drawn in thirds, so that a range may have no whole point.
type Thirds = Int where -9 <= it <= 9

fn thirds(one: Thirds, other: Thirds) -> (Fraction, Fraction) {
  (Fraction(min(one, other), 3), Fraction(max(one, other), 3))
}

test "a sweep finds the place of each whole point that meets the demands, at any pace" (
  rules: Rules,
  x: (Thirds, Thirds),
  y: (Thirds, Thirds),
  pace: u8,
) {
  var mesh = Mesh.new(), demands = List<Demand>()
  for (a, b, c, wanted) in rules {
    if a == 0 and b == 0 { continue }
    equation = Equation { a, b, c }
    line = mesh.add(equation)
    if wanted is some(relation) { demands.push(Demand { line, equation, relation }) }
  }

  var expected = Set<Place>()
  for across in -3..=3 {
    for up in -3..=3 {
      point = Point { x: Fraction(across), y: Fraction(up) }
      if min(x.0, x.1) <= 3 * across <= max(x.0, x.1)
          and min(y.0, y.1) <= 3 * up <= max(y.0, y.1)
          and demands.all(demand => demand.is_met_at(point)) {
        expected.add(locate(mesh, point))
      }
    }
  }

  ((left, right), (bottom, top)) = (thirds(x.0, x.1), thirds(y.0, y.1))
  var sweep = try Sweep.of(Range(left, right, bottom, top, is_whole: true))
  while not sweep.advance(mesh, demands, 1 + Int(pace)) {}
  expect sweep.places == expected
}

test "there's no sweep of fractions, of a range that's open, or of too many points to count" {
  (zero, far) = (Fraction(0), Fraction(each(1 << 30, 1 << 40, Int.max_value())))
  expect Sweep.of(Range(zero, zero, zero, zero)) is none
  expect Sweep.of(Range(zero, zero, zero, is_whole: true)) is none
  expect Sweep.of(Range(zero, far, zero, far, is_whole: true)) is none
}

test "a sweep may be beyond any Int" {
  var mesh = Mesh.new()
  _ = mesh.add(Equation { a: 1, b: -1, c: 0 })
  far = Integer.from_int(10).pow(30)
  (low, high) = (Fraction.whole(far), Fraction.whole(far.add_int(1)))
  var sweep = try Sweep.of(Range(low, high, low, high, is_whole: true))
  expect sweep.advance(mesh, [], 1000) and sweep.places.size == 3
}
