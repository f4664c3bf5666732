import arrangement { Arrangement, Side }
import random
import ./helpers { Row, SmallRows, arrange, lines_of }
import ./model { possible_patterns }

fn samples(rows: [Row]) -> List<Text> {
  arrange(rows).cells().map(cell => "{cell.sample}").sorted()
}

fn patterns(plane: Arrangement) -> Set<List<Side>> {
  found = Set.of(plane.cells().map(cell => cell.sides))
  expect found.size == plane.cell_count()
  found
}

test "cells with no vertex have samples too" {
  expect samples([]) == ["(0, 0)"]
  expect samples([(2, 0, 1)]) == ["(0, 0)", "(1, 0)"]
  expect samples([(1, 0, 0), (-1, 0, 1)]) == ["(-1/2, 0)", "(-2, 0)", "(1, 0)"]
  expect samples([(1, 1, 0), (1, 1, 1)]) == ["(0, -1)", "(0, 1/2)", "(0, 2)"]
}

test "a triangle is the one bounded cell of three lines" {
  bounded = arrange([(1, 0, 0), (0, 1, 0), (1, 1, 1)]).cells().filter(cell => cell.is_bounded)
  expect bounded.map(cell => "{cell.sample}") == ["(1/2, 1/3)"]
  expect bounded[0].sides == [:greater, :greater, :less] and bounded[0].edges.size == 3
  expect not arrange([]).cells()[0].is_bounded
}

test "a rule and its negation are on opposite sides" {
  opposite: List<List<Side>> = [[:less, :greater], [:greater, :less]]
  expect patterns(arrange([(1, 2, 3), (-1, -2, -3)])) == Set.of(opposite)
}

test "a triangle far too small for floats is still a cell" {
  most = Int.max_value()
  plane = arrange([(most, 0, most - 1), (0, most, 1), (most - 1, most - 2, most - 1)])
  expect plane.vertex_count() == 3 and patterns(plane).size == 7
}

test "each pattern that can occur has exactly one cell" (drawn: SmallRows) {
  set_time_limit(120s)
  rows = lines_of(drawn)
  expect patterns(arrange(rows)) == possible_patterns(rows)
}

type WideRows = List<Row> where it.size <= 5

test "so does each pattern of lines with any coefficients" (drawn: WideRows) {
  set_time_limit(120s)
  rows = drawn.filter(((a, b, _)) => a != 0 or b != 0)
  expect patterns(arrange(rows)) == possible_patterns(rows)
}

// Random wide lines are almost never parallel or through one point, but these are.
test "a huge change of coordinates keeps the patterns" (drawn: SmallRows) {
  set_time_limit(120s)
  rows = lines_of(drawn)
  huge = 1 << 59
  moved = rows.map(((a, b, c)) => {
    (a * huge + b * (huge + 1), a * (huge - 1) + b * huge, c + a * (huge + 7) - b * 12_345)
  })

  expect patterns(arrange(moved)) == patterns(arrange(rows))
}

// Describes the cells without ids, and with their sides by label.
fn describe(plane: Arrangement) -> Map<Text, (Map<Text, Side>, Bool, Int)> {
  labels = plane.rules.keys()
  Map.of(plane.cells(), cell => {
    sides = Map.of_pairs(List.filled_by(labels.size, at => (labels[at], cell.sides[at])))
    ("{cell.sample}", (sides, cell.is_bounded, cell.edges.size))
  })
}

test "the order of the lines changes no cell, and no sample" (drawn: SmallRows, seed: u64) {
  set_time_limit(120s)
  rows = lines_of(drawn)
  var order = List.filled_by(rows.size, at => at), rng = random.new(seed), shuffled = Arrangement()
  rng.shuffle(edit order)
  for at in order { shuffled.add("{at}", rows[at].0, rows[at].1, rows[at].2) }
  expect describe(shuffled) == describe(arrange(rows))
}
