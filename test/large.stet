// Builds large arrangements of several kinds, checks them and says how long each part took.

import arrangement { Arrangement, CellId, EdgeId, LineId }
import random

const line_count = 1000

// Reading every pattern takes time in the cube of the lines, so that's done with fewer.
const pattern_line_count = 150

type Kind = scattered | wide | crowded | walled | tangents | pencil | parallel

fn build(kind: Kind, count: Int) -> Arrangement {
  var plane = Arrangement(), rng = random.new(1)
  for n in 1..=count {
    (a, b, c) = match kind {
      :scattered => (draw(edit rng, 1_000_000), 1 + rng.below(1_000_000), draw(edit rng, 1_000_000))
      :wide => (draw(edit rng, 1 << 61), 1 + rng.below(1 << 61), draw(edit rng, 1 << 61))
      :crowded => (draw(edit rng, 8), 1 + rng.below(8), draw(edit rng, 8))
      :walled => (1 + rng.below(8), draw(edit rng, 4), draw(edit rng, 8))  // Some are vertical.
      :tangents => (2 * n, -1, n * n)  // These touch a parabola, so one cell has every line.
      :pencil => (n, 1, 0)
      :parallel => (1, 1, n)
    }

    plane.add("{n}", a, b, c) catch e { panic("{e}") }
  }

  plane
}

fn draw(edit rng: random.Rng, limit: Int) -> Int { rng.below(2 * limit + 1) - limit }

fn check(holds: Bool, what: Str) {
  if not holds { panic("expected that {what}") }
}

// Each line adds a cell, and each vertex adds one for each of its lines but the first.
fn check_counts(plane: Arrangement) {
  vertices = plane.vertices()
  expected = 1 + plane.line_count() + vertices.sum(vertex => vertex.lines.size - 1)
  check(plane.cell_count() == expected, "the cells are as many as the vertices imply")
  check(Set.of(vertices.map(vertex => vertex.point)).size == vertices.size, "vertices are distinct")

  // Every two lines that cross are counted once from each side.
  equations = plane.lines().map(line => line.equation)
  crossing = equations.sum(one => equations.count(other => not one.is_parallel_to(other)))
  meeting = vertices.sum(vertex => vertex.lines.size * (vertex.lines.size - 1))
  check(meeting == crossing, "every two lines that cross have a vertex")
}

fn check_samples(plane: Arrangement) {
  for number in 0..plane.cell_count() by 200 {
    cell = plane.cell(CellId(number))
    check(plane.locate(cell.sample) == :cell(cell.id), "a sample is in its own cell")
  }
}

fn check_patterns(plane: Arrangement) {
  cells = plane.cells()
  check(Set.of(cells.map(cell => cell.sides)).size == cells.size, "patterns are distinct")

  rules = plane.rules.values()
  for cell in cells {
    for step in plane.neighbors(cell.id) {
      for at, rule in rules {
        has_changed = cells[Int(step.cell)].sides[at] != cell.sides[at]
        check(has_changed == (rule.line == step.line), "a step changes the sides of just its line")
      }
    }
  }
}

// Compares paths and searches with the patterns, from one cell in 200.
fn check_searches(plane: Arrangement) {
  (cells, labels) = (plane.cells(), plane.rules.keys())
  var rng = random.new(2)
  for number in 0..cells.size by 200 {
    (start, goal) = (cells[number], cells[rng.below(cells.size)])
    var between = Set<LineId>()
    for at, label in labels {
      if start.sides[at] != goal.sides[at] { between.add(plane.rules[label].line) }
    }

    crossed = plane.path(start.id, goal.id).map(step => step.line)
    check(crossed.sorted() == between.keys().sorted(), "a path crosses just the lines between")

    // The outcomes of two cells may or may not occur together.
    wanted = [start, start, start, goal, goal].map(cell => {
      at = rng.below(labels.size)
      (at, cell.sides[at])
    })

    matching = cells.filter(cell => wanted.all(((at, side)) => cell.sides[at] == side))
    found = plane.cells_where(wanted.map(((at, side)) => (labels[at][..], side))) catch e {
      panic("{e}")
    }

    check(found == matching.map(cell => cell.id), "a search finds the cells that match")
  }
}

// The cell above an edge of the kth level has k lines below it.
fn check_rank(plane: Arrangement, k: Int, edge: EdgeId) {
  point = plane.sample(plane.edge(edge).above)
  below = plane.lines()
    .count(line => line.equation.height_at(point.x) is some(y) and y.is_less_than(point.y))
  check(below == k, "a level has its rank")
}

fn check_levels(plane: Arrangement) {
  var edges = 0
  for k in 1..=plane.rank_count() {
    chain = (plane.level(k) else panic("a rank has a level")).flat_map(piece => piece.edges)
    edges += chain.size
    if k % 10 == 0 { check_rank(plane, k, chain[k % chain.size]) }
  }

  sloped = plane.edges().count(edge => not plane.line(edge.line).equation.is_vertical())
  check(edges == sloped, "the levels have as many edges as aren't vertical")
}

fn timed(name: Str, work: fn()) {
  start = Clock.monotonic()
  work()
  Console.print("  {name}: {(Clock.monotonic() - start).ms()} ms")
}

fn main() {
  for kind in Kind.all {
    Console.print(kind.name)
    var plane = Arrangement()
    timed("adding {line_count} lines", () => { plane = build(kind, line_count) })
    Console.print("  {plane.cell_count()} cells")
    timed("every vertex", () => check_counts(plane))
    timed("one cell in 200, and locating it", () => check_samples(plane))
    timed("every level", () => check_levels(plane))

    smaller = build(kind, pattern_line_count)
    check_counts(smaller)
    timed("every pattern of {pattern_line_count} lines", () => check_patterns(smaller))
    timed("paths and searches among those", () => check_searches(smaller))
  }
}
