import arrangement { Arrangement, CellId, Fraction, LineId, Point }
import ./helpers { Figure, Small, arrange, beside, cell_named, name_of, point_inside, workshop }

// Returns the lines that two cells are on different sides of.
fn lines_between(plane: Arrangement, one: CellId, other: CellId) -> Set<LineId> {
  (sides, other_sides) = (plane.cell(one).sides, plane.cell(other).sides)
  var lines = Set<LineId>()
  for at, rule in plane.rules.values() {
    if sides[at] != other_sides[at] { lines.add(rule.line) }
  }

  lines
}

test "cells that only share a vertex aren't neighbors" {
  plane = arrange([(1, 0, 0), (0, 1, 0)])
  :cell(start) = plane.locate(Point { x: Fraction(5), y: Fraction(5) }) else panic("not a cell")
  reached = plane.neighbors(start).map(step => "{plane.sample(step.cell)}")
  expect reached == ["(-1, 1)", "(1, -1)"]
}

test "a path across the workshop crosses hours, wood and space" {
  plane = workshop()
  steps = plane.path(cell_named(plane, "<<<"), cell_named(plane, ">>>"))
  expect steps.flat_map(step => plane.line(step.line).labels) == ["hours", "wood", "space"]
  expect steps.map(step => name_of(plane, :cell(step.cell))) == ["<><", ">><", ">>>"]
  expect plane.path(cell_named(plane, "<><"), cell_named(plane, "<><")).is_empty()
}

test "a point on an edge has outcomes, but no sides" {
  (plane, point) = (workshop(), Point { x: Fraction(6), y: Fraction(0) })
  :edge(id) = plane.locate(point) else panic("not an edge")
  edge = plane.edge(id)
  expect plane.line(edge.line).labels == ["wood"]
  expect "{plane.vertex(try edge.start).point}" == "(3, 2)" and edge.end is none
  expect plane.sides_at(point) is none and name_of(plane, :edge(id)) == "=><"
}

test "a cell's neighbors are the cells that are one line away" (figure: Figure, pick: u16) {
  plane = arrange(figure.at_each_scale())
  cell = plane.cell(CellId(Int(pick) % plane.cell_count()))
  steps = plane.neighbors(cell.id)
  expect steps.map(step => step.edge) == cell.edges
  for step in steps {
    expect lines_between(plane, cell.id, step.cell) == Set.of([step.line])
  }

  near = plane.cells().filter(other => lines_between(plane, cell.id, other.id).size == 1)
  expect steps.map(step => step.cell).sorted() == near.map(other => other.id)
}

test "a path crosses just the lines between its ends" (figure: Figure, one: u16, other: u16) {
  plane = arrange(figure.at_each_scale())
  (start, goal) = (CellId(Int(one) % plane.cell_count()), CellId(Int(other) % plane.cell_count()))
  steps = plane.path(start, goal)
  expect steps.map(step => step.line).sorted() == lines_between(plane, start, goal).keys().sorted()

  var cell = start
  for step in steps {
    expect plane.neighbors(cell).has(step)
    cell = step.cell
  }

  expect cell == goal
}

test "each sample, edge and vertex is found where it is" (figure: Figure) {
  plane = arrange(figure.at_each_scale())
  for cell in plane.cells() { expect plane.locate(cell.sample) == :cell(cell.id) }
  for edge in plane.edges() {
    expect plane.locate(point_inside(plane, edge)) == :edge(edge.id)
  }

  for vertex in plane.vertices() { expect plane.locate(vertex.point) == :vertex(vertex.id) }
}

fn expect_found(plane: Arrangement, point: Point) {
  match plane.locate(point) {
    :cell(id) => expect plane.sides_at(point) == plane.cell(id).sides
    :vertex(id) => expect plane.vertex(id).point == point
    :edge(id) => {
      edge = plane.edge(id)
      for line in plane.lines() {
        side = line.equation.side_of(plane.sample(edge.above))
        expect line.equation.side_of(point) == if line.id == edge.line { none } else { side }
      }
    }
  }
}

test "any point is found in a place that has its sides" (figure: Figure, x: Small, y: Small) {
  expect_found(arrange(figure.at_each_scale()), Point { x: Fraction(x, 2), y: Fraction(y, 2) })
}

test "so is a point that only just misses a vertex" (figure: Figure, right: Small, up: Small) {
  plane = arrange(figure.at_each_scale())
  for vertex in plane.vertices() { expect_found(plane, beside(vertex.point, right, up)) }
}
