import ./region { Relation, Row, region_of }

fn simplest(rows: [Row]) -> Text {
  if simplest_whole_point(region_of(rows)) is some(point) { "{point}" } else { "none" }
}

test "the x nearest 0 wins, and the positive one on a tie" {
  expect simplest([]) == "(0, 0)"
  expect simplest([(1, 2, 1, :equal)]) == "(1, 0)"
  expect simplest([(1, 3, 2, :equal)]) == "(-1, 1)"
  expect simplest([(1, 3, 2, :equal), (1, 0, -1, :less)]) == "(-4, 2)"
}

test "an endless strip may have no whole point" {
  expect simplest([(2, 4, 1, :equal)]) == "none"
  expect simplest([(0, 1, 0, :greater), (0, 1, 1, :less)]) == "none"

  // These are Fibonacci numbers, on which Euclid's algorithm is slowest.
  (a, b) = (4_660_046_610_375_530_309, 7_540_113_804_746_346_429)
  expect simplest([(a, -b, 0, :greater), (a, -b, 1, :less)]) == "none"
  expect simplest([(a, -b, 1, :equal)]) == "(-2880067194370816120, -1779979416004714189)"
}

test "a sliver around a whole slope is crossed at once" {
  n = 1_000_000_000_000_000_000
  expect simplest([(2 - 2 * n, 2 * n, n, :greater), (-2 - 2 * n, 2 * n, n, :less)])
    == "(500000000000000001, 500000000000000001)"
}

fn meets(row: Row, x: Int, y: Int) -> Bool {
  (a, b, c, relation) = row
  if a == 0 and b == 0 { return true }
  match relation {
    :less => a * x + b * y < c
    :at_most => a * x + b * y <= c
    :equal => a * x + b * y == c
    :at_least => a * x + b * y >= c
    :greater => a * x + b * y > c
  }
}

const reach = 40

// Tries each whole point near the origin, in order of simplicity.
fn search(rows: [Row]) -> Text {
  order = List.filled_by(2 * reach + 1, at => if at % 2 == 1 { at / 2 + 1 } else { -at / 2 })
  for x in order {
    for y in order {
      if rows.all(row => meets(row, x, y)) { return "({x}, {y})" }
    }
  }

  "none"
}

fn expect_as_searched(rows: List<Row>) {
  boxed = rows
    + [(1, 0, -reach, :at_least), (1, 0, reach, :at_most)]
    + [(0, 1, -reach, :at_least), (0, 1, reach, :at_most)]
  expect simplest(boxed) == search(rows)
}

type Medium = Int where -40 <= it <= 40
type Nudge = Int where -2 <= it <= 2
type Rows = List<(Medium, Medium, Medium, Relation)> where it.size <= 4

test "a search finds the same whole point, or none" (rows: Rows) {
  expect_as_searched(rows.map(((a, b, c, relation)) => (Int(a), Int(b), Int(c), relation)))
}

test "and the same between two lines that are almost one" (
  line: (Medium, Medium, Medium),
  nudge: (Nudge, Nudge, Nudge),
) {
  (a, b, c) = line
  floor: Row = (a, b, c, each(:at_least, :greater))
  ceiling: Row = (3 * a + nudge.0, 3 * b + nudge.1, 3 * c + nudge.2, each(:at_most, :less))
  expect_as_searched([floor, ceiling])
}
