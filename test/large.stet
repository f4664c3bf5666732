// Builds large arrangements of several kinds, checks them and says how long each part took.

import arrangement { Arrangement, CellId, Condition, EdgeId, Fraction, LineId, Point, Range }
import big { Integer }
import random
import ./common { Kind, around, check, draw_lines, one_by_one, square, time_of }

const line_count = 1000

// Reading every pattern takes time in the cube of the lines, so that's done with fewer.
const pattern_line_count = 150

const kinds: List<Kind> = [:scattered, :wide, :crowded, :walled, :tangents, :pencil, :parallel]

fn build(kind: Kind, count: Int) -> Arrangement {
  var rng = random.new(1)
  draw_lines(edit rng, kind, count)
}

// Each line adds a cell, and each vertex adds one for each of its lines but the first.
fn check_counts(plane: Arrangement) {
  vertices = plane.vertices()
  expected = 1 + plane.line_count() + vertices.sum(vertex => vertex.lines.size - 1)
  check(plane.cell_count() == expected, "the cells are as many as the vertices imply")
  check(Set.of(vertices.map(vertex => vertex.point)).size == vertices.size, "vertices are distinct")

  // Every two lines that cross are counted once from each side.
  equations = plane.lines().map(line => line.equation)
  crossing = equations.sum(one => equations.count(other => not one.is_parallel_to(other)))
  meeting = vertices.sum(vertex => vertex.lines.size * (vertex.lines.size - 1))
  check(meeting == crossing, "every two lines that cross have a vertex")
}

fn check_samples(plane: Arrangement) {
  for number in 0..plane.cell_count() by 200 {
    cell = plane.cell(CellId(number))
    check(plane.locate(cell.sample) == :cell(cell.id), "a sample is in its own cell")
  }
}

fn check_decimals(plane: Arrangement) {
  var most_places = 0
  for number in 0..plane.cell_count() by 200 {
    written = plane.decimal_sample(CellId(number))
    point = Point { x: read_decimal(written.x), y: read_decimal(written.y) }
    check(plane.locate(point) == :cell(CellId(number)), "a sample in decimals is in its own cell")
    most_places = max(most_places, places_in(written.x))
  }

  Console.print("  up to {most_places} decimal places")
}

fn read_decimal(text: Str) -> Fraction {
  units = Integer.parse_decimal(text.replace(".", "")) else panic("{text} is a number")
  Fraction.of_big(units, Integer.from_int(10).pow(places_in(text)))
}

fn places_in(text: Str) -> Size { text.cut('.').1?.size else 0 }

fn check_patterns(plane: Arrangement) {
  cells = plane.cells()
  check(Set.of(cells.map(cell => cell.sides)).size == cells.size, "patterns are distinct")

  rules = plane.rules.values()
  for cell in cells {
    for step in plane.neighbors(cell.id) {
      for at, rule in rules {
        has_changed = cells[Int(step.cell)].sides[at] != cell.sides[at]
        check(has_changed == (rule.line == step.line), "a step changes the sides of just its line")
      }
    }
  }
}

// Compares paths and searches with the patterns, from one cell in 200.
fn check_searches(plane: Arrangement) {
  (cells, labels) = (plane.cells(), plane.rules.keys())
  var rng = random.new(2)
  for number in 0..cells.size by 200 {
    (start, goal) = (cells[number], cells[rng.below(cells.size)])
    var between = Set<LineId>()
    for at, label in labels {
      if start.sides[at] != goal.sides[at] { between.add(plane.rules[label].line) }
    }

    crossed = plane.path(start.id, goal.id).map(step => step.line)
    check(crossed.sorted() == between.keys().sorted(), "a path crosses just the lines between")

    // The outcomes of two cells may or may not occur together.
    wanted = [start, start, start, goal, goal].map(cell => {
      at = rng.below(labels.size)
      (at, cell.sides[at])
    })

    matching = cells.filter(cell => wanted.all(((at, side)) => cell.sides[at] == side))
    found = plane.cells_where(wanted.map(((at, side)) => (labels[at][..], side))) catch e {
      panic("{e}")
    }

    check(found == matching.map(cell => cell.id), "a search finds the cells that match")
  }
}

// The cell above an edge of the kth level has k lines below it.
fn check_rank(plane: Arrangement, k: Int, edge: EdgeId) {
  point = plane.sample(plane.edge(edge).above)
  below = plane.lines()
    .count(line => line.equation.height_at(point.x) is some(y) and y.is_less_than(point.y))
  check(below == k, "a level has its rank")
}

fn check_levels(plane: Arrangement) {
  var edges = 0
  for k in 1..=plane.rank_count() {
    chain = (plane.level(k) else panic("a rank has a level")).flat_map(piece => piece.edges)
    edges += chain.size
    if k % 10 == 0 { check_rank(plane, k, chain[k % chain.size]) }
  }

  sloped = plane.edges().count(edge => not plane.line(edge.line).equation.is_vertical())
  check(edges == sloped, "the levels have as many edges as aren't vertical")
}

// The places that are listed for whole numbers are just those that the whole points are in.
fn check_whole_places(plane: Arrangement) {
  first_points = one_by_one(plane, around(5, 5), around(5, 5))
  timed("whole x and y from 0 to 10", () => {
    found = plane.occurrences(square(Fraction(0), Fraction(10), is_whole: true))
    check(
      Map.of(found, each => (each.place, each.sample)) == first_points,
      "whole points are listed",
    )
  })
}

// By Euler's formula, a square that has no vertex on its boundary holds one more cell or vertex
// than it does edges.
fn check_small_range(plane: Arrangement) {
  found = plane.occurrences(square(Fraction(1_000_003, 9_999_991), Fraction(1_500_007, 9_999_991)))
  edges = found.count(each => each.place is :edge(_))
  check(found.size - edges == edges + 1, "the places in a square fit together")
  Console.print("  {found.size} places")
}

fn check_every_place(plane: Arrangement) {
  found = plane.occurrences(Range.unlimited())
  check(
    found.size == plane.cell_count() + plane.edge_count() + plane.vertex_count(),
    "every place occurs",
  )

  for at in 0..found.size by 1000 {
    check(plane.locate(found[at].sample) == found[at].place, "a sample is in its own place")
  }
}

// Asks for all the sides of the cell with the most edges, and then for one that doesn't fit them.
fn check_verdicts(plane: Arrangement) {
  ids = List.filled_by(plane.cell_count(), number => CellId(number))
  cell = plane.cell(ids.max_by(id => plane.neighbors(id).size) else panic("there's a cell"))
  labels = plane.rules.keys()
  var conditions = List<Condition>()
  for at, side in cell.sides {
    conditions.push((labels[at], if side == :less { :less } else { :greater }))
  }

  timed("a sample that meets {conditions.size} conditions", () => {
    check(plane.verdict(Range.unlimited(), conditions) == :possible(cell.sample), "a cell occurs")
  })

  timed("the places that meet them", () => {
    found = plane.occurrences(Range.unlimited(), conditions)
    check(found.map(each => each.place) == [:cell(cell.id)], "a pattern is of one cell")
  })

  // The cell doesn't touch this line, unless it touches them all.
  touched = Set.of(plane.neighbors(cell.id).map(step => step.line))
  far = labels.last_where(label => not touched.has(plane.rules[label].line)) else labels[0]
  conditions.push((far, :equal))
  for is_whole in [false, true] {
    range = Range(is_whole: is_whole)
    timed(if is_whole { "a reason for whole numbers" } else { "a reason among them" }, () => {
      :impossible(reason) = plane.verdict(range, conditions) else panic("expected a reason")
      check(1 <= reason.size <= 4, "a reason is short")
      check(plane.verdict(range, reason) == :impossible(reason), "a reason is its own reason")
    })
  }
}

fn check_outcomes(plane: Arrangement) {
  for step in 0..1000 {
    edge = plane.edge(EdgeId(step * plane.edge_count() / 1000))
    ties = plane.outcomes(:edge(edge.id)).count(outcome => outcome == :equal)
    check(ties == plane.line(edge.line).labels.size, "an edge is equal for just its own labels")
  }
}

fn check_cut_median(plane: Arrangement) {
  (low, high) = (Fraction(-1, 3), Fraction(500))
  pieces = plane.median_in(square(low, high)) else panic("there's a median")
  check(
    pieces[0].start?.x == low and pieces.last()?.end?.x == high,
    "a median is cut at its limits",
  )
}

fn timed<E>(name: Str, work: fn() fails E) fails E {
  Console.print("  {name}: {time_of(work, tries: 1).ms()} ms")
}

fn main() {
  for kind in kinds {
    Console.print(kind.name)
    var plane = Arrangement()
    timed("adding {line_count} lines", () => { plane = build(kind, line_count) })
    Console.print("  {plane.cell_count()} cells")
    timed("every vertex", () => check_counts(plane))
    timed("one cell in 200, and locating it", () => check_samples(plane))
    timed("those in decimals, and locating them", () => check_decimals(plane))
    timed("every level", () => check_levels(plane))
    timed("a cut median", () => check_cut_median(plane))
    timed("the outcomes of 1,000 edges", () => check_outcomes(plane))
    check_verdicts(plane)
    timed("a small range", () => check_small_range(plane))
    check_whole_places(plane)
    if kind == :scattered { timed("every place", () => check_every_place(plane)) }

    smaller = build(kind, pattern_line_count)
    check_counts(smaller)
    check_every_place(smaller)
    timed("every pattern of {pattern_line_count} lines", () => check_patterns(smaller))
    timed("paths and searches among those", () => check_searches(smaller))
  }
}
