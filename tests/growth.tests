// What stays the same when a line is added to an arrangement that has already been read.

import arrangement { Arrangement, Fraction, Point }
import ./helpers { Figure, Row, arrange, point_inside }

// Calls `check` with the arrangement before and after each line is added, and that line's label.
fn for_each_add(rows: [Row], check: fn(Arrangement, Arrangement, Str)) {
  var plane = Arrangement()
  for number, (a, b, c) in rows {
    before = copy plane
    plane.add("{number}", a, b, c) catch e { panic("{e}") }
    check(before, plane, "{number}")
  }
}

test "a cut cell's id names one of its two parts" {
  var plane = arrange([(0, 1, 0)])
  :cell(upper) = plane.locate(Point { x: Fraction(0), y: Fraction(1) }) else panic("not a cell")
  plane.add("roof", 0, 1, 1)
  expect plane.cell(upper).sides == [:greater, :less]
}

test "a line keeps its id, its equation and its labels" (figure: Figure) {
  for_each_add(figure.at_each_scale(), (before, after, label) => {
    added = after.rules[label].line
    for line in before.lines() {
      expect after.line(line.id).equation == line.equation
      expect after.line(line.id).labels == line.labels + if line.id == added { [label] } else { [] }
    }
  })
}

test "a vertex keeps its id and its point, and only gains the new line" (figure: Figure) {
  for_each_add(figure.at_each_scale(), (before, after, label) => {
    added = after.rules[label]
    for vertex in before.vertices() {
      var lines = Set.of(vertex.lines)
      if added.equation.side_of(vertex.point) is none { lines.add(added.line) }
      expect after.vertex(vertex.id).point == vertex.point
      expect Set.of(after.vertex(vertex.id).lines) == lines
    }
  })
}

test "an edge's id names a part of that edge" (figure: Figure) {
  for_each_add(figure.at_each_scale(), (before, after, _) => {
    for edge in before.edges() {
      expect before.locate(point_inside(after, after.edge(edge.id))) == :edge(edge.id)
    }
  })
}

test "a cell's id names a part of that cell" (figure: Figure) {
  for_each_add(figure.at_each_scale(), (before, after, _) => {
    for cell in before.cells() {
      expect after.cell(cell.id).sides[..cell.sides.size] == cell.sides
    }
  })
}

test "a line that's already there changes no vertex, edge or sample" (figure: Figure, pick: u8) {
  rows = figure.at_each_scale()
  if rows.is_empty() { return }

  (before, after) = (arrange(rows), arrange(rows + [rows[Int(pick) % rows.size]]))
  expect after.vertices() == before.vertices() and after.edges() == before.edges()
  expect after.cells().map(cell => cell.sample) == before.cells().map(cell => cell.sample)
}
