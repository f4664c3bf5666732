// Builds large arrangements of several kinds, checks them and says how long each part took.

import arrangement { Arrangement, CellId }
import random

const line_count = 1000

type Kind = scattered | wide | crowded | tangents | pencil | parallel

fn build(kind: Kind) -> Arrangement {
  var plane = Arrangement(), rng = random.new(1)
  for n in 1..=line_count {
    (a, b, c) = match kind {
      :scattered => (draw(edit rng, 1_000_000), 1 + rng.below(1_000_000), draw(edit rng, 1_000_000))
      :wide => (draw(edit rng, 1 << 61), 1 + rng.below(1 << 61), draw(edit rng, 1 << 61))
      :crowded => (draw(edit rng, 8), 1 + rng.below(8), draw(edit rng, 8))
      :tangents => (2 * n, -1, n * n)  // These touch a parabola, so one cell has every line.
      :pencil => (n, 1, 0)
      :parallel => (1, 1, n)
    }

    plane.add("{n}", a, b, c) catch e { panic("{e}") }
  }

  plane
}

fn draw(edit rng: random.Rng, limit: Int) -> Int { rng.below(2 * limit + 1) - limit }

fn check(holds: Bool, what: Str) {
  if not holds { panic("expected that {what}") }
}

// Each line adds a cell, and each vertex adds one for each of its lines but the first.
fn check_counts(plane: Arrangement) {
  vertices = plane.vertices()
  expected = 1 + plane.line_count() + vertices.sum(vertex => vertex.lines.size - 1)
  check(plane.cell_count() == expected, "the cells are as many as the vertices imply")
  check(Set.of(vertices.map(vertex => vertex.point)).size == vertices.size, "vertices are distinct")
}

fn check_samples(plane: Arrangement) {
  for number in 0..plane.cell_count() by 200 {
    cell = plane.cell(CellId(number))
    check(plane.locate(cell.sample) == :cell(cell.id), "a sample is in its own cell")
  }
}

fn check_levels(plane: Arrangement) {
  var edges = 0
  for k in 1..=plane.rank_count() {
    edges += (plane.level(k) else panic("a rank has a level")).sum(piece => piece.edges.size)
  }

  check(edges == plane.edge_count(), "the levels have as many edges as the arrangement")
}

fn timed(name: Str, work: fn()) {
  start = Clock.monotonic()
  work()
  Console.print("  {name}: {(Clock.monotonic() - start).ms()} ms")
}

fn main() {
  for kind in Kind.all {
    Console.print(kind.name)
    var plane = Arrangement()
    timed("adding {line_count} lines", () => { plane = build(kind) })
    Console.print("  {plane.cell_count()} cells")
    timed("every vertex", () => check_counts(plane))
    timed("one cell in 200, and locating it", () => check_samples(plane))
    timed("every level", () => check_levels(plane))
  }
}
