import arrangement { Arrangement, Side }
import ./helpers { Figure, Row, arrange, arrange_shuffled }
import ./model { expect_sample, pattern_system, possible_patterns }

fn samples(rows: [Row]) -> List<Text> {
  arrange(rows).cells().map(cell => "{cell.sample}").sorted()
}

fn patterns(plane: Arrangement) -> Set<List<Side>> {
  found = Set.of(plane.cells().map(cell => cell.sides))
  expect found.size == plane.cell_count()
  found
}

test "cells with no vertex have samples too" {
  expect samples([]) == ["(0, 0)"]
  expect samples([(2, 0, 1)]) == ["(0, 0)", "(1, 0)"]
  expect samples([(1, 0, 0), (-1, 0, 1)]) == ["(-1/2, 0)", "(-2, 0)", "(1, 0)"]
  expect samples([(1, 1, 0), (1, 1, 1)]) == ["(0, -1)", "(0, 1/2)", "(0, 2)"]
}

test "a triangle is the one bounded cell of three lines" {
  bounded = arrange([(1, 0, 0), (0, 1, 0), (1, 1, 1)]).cells().filter(cell => cell.is_bounded)
  expect bounded.map(cell => "{cell.sample}") == ["(1/2, 1/3)"]
  expect bounded[0].sides == [:greater, :greater, :less] and bounded[0].edges.size == 3
  expect not arrange([]).cells()[0].is_bounded
}

test "a rule and its negation are on opposite sides" {
  opposite: List<List<Side>> = [[:less, :greater], [:greater, :less]]
  expect patterns(arrange([(1, 2, 3), (-1, -2, -3)])) == Set.of(opposite)
}

test "a triangle far too small for floats is still a cell" {
  most = Int.max_value()
  plane = arrange([(most, 0, most - 1), (0, most, 1), (most - 1, most - 2, most - 1)])
  expect plane.vertex_count() == 3 and patterns(plane).size == 7
}

test "each pattern that can occur has exactly one cell" (figure: Figure) {
  set_time_limit(120s)
  rows = figure.at_each_scale()
  expect patterns(arrange(rows)) == possible_patterns(rows)
}

test "a huge change of coordinates keeps the patterns" (figure: Figure) {
  set_time_limit(120s)
  moved = figure.at_scale(each(:skewed, :stretched))
  expect patterns(arrange(moved)) == patterns(arrange(figure.at_scale(:small)))
}

// The model calls `simplest_between` too. That's proved, so this is about the bounds it's given.
test "a sample has the simplest x in its cell, and then the simplest y" (figure: Figure) {
  set_time_limit(120s)
  rows = figure.at_each_scale()
  for cell in arrange(rows).cells() {
    expect_sample(pattern_system(rows, cell.sides), is_whole: false, sample: cell.sample)
  }
}

// Describes the cells without ids, and with their sides by label.
fn describe(plane: Arrangement) -> Map<Text, (Map<Text, Side>, Bool, Int)> {
  labels = plane.rules.keys()
  Map.of(plane.cells(), cell => {
    sides = Map.of_pairs(List.filled_by(labels.size, at => (labels[at], cell.sides[at])))
    ("{cell.sample}", (sides, cell.is_bounded, cell.edges.size))
  })
}

test "the order of the lines changes no cell, and no sample" (figure: Figure, seed: u64) {
  set_time_limit(120s)
  rows = figure.at_each_scale()
  expect describe(arrange_shuffled(rows, seed)) == describe(arrange(rows))
}
