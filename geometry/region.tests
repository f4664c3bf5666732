pub type Row = (Int, Int, Int, Relation)

pub fn region_of(rows: [Row]) -> Region {
  var region = Region()
  for (a, b, c, relation) in rows {
    if a != 0 or b != 0 { region.keep(Equation { a, b, c }, relation) }
  }

  region
}

fn simplest(rows: [Row]) -> Text {
  if region_of(rows).simplest_point() is some(point) { "{point}" } else { "none" }
}

test "a region may be a line, a ray or a point" {
  expect simplest([]) == "(0, 0)"
  expect simplest([(1, 2, 1, :equal)]) == "(0, 1/2)"
  expect simplest([(1, 2, 1, :equal), (0, 1, 0, :less)]) == "(2, -1/2)"
  expect simplest([(1, 2, 1, :equal), (1, -1, 0, :equal)]) == "(1/3, 1/3)"
}

test "three halves that only touch share a point unless one is strict" {
  corner: List<Row> = [(2, 3, 12, :at_least), (1, 1, 5, :at_most)]
  expect simplest(corner + [(1, 2, 7, :at_most)]) == "(3, 2)"
  expect simplest(corner + [(1, 2, 7, :less)]) == "none"
}

test "parallel halves may leave no room" {
  expect simplest([(1, 1, 1, :at_most), (2, 2, 3, :at_least)]) == "none"
  expect simplest([(1, 1, 1, :at_most), (2, 2, 2, :greater)]) == "none"
}

test "a coordinate can be held to a fraction" {
  var region = Region()
  region.keep_x(:greater, Fraction(7, 2))
  region.keep_y(:equal, Fraction(-1, 3))
  expect region.simplest_point() == Point { x: Fraction(4), y: Fraction(-1, 3) }
}
