import arrangement { Arrangement, CellId, Edge, Equation, Fraction, Point, VertexId }
import ./helpers { Figure, arrange }

test "lines through one point make one vertex" {
  plane = arrange([(3, 0, 1), (1, 1, 1), (0, 3, 2), (2, -1, 0), (4, -2, 0)])
  [vertex] = plane.vertices() else panic("there should be one vertex")
  expect "{vertex.point}" == "(1/3, 2/3)" and vertex.edges.size == 8
  expect vertex.lines.map(id => plane.line(id).labels.join("=")) == ["1", "2", "3=4", "0"]
}

test "vertices are numbered as they're made" {
  plane = arrange([(1, 0, 0), (0, 1, 0), (1, 1, 0), (1, -1, 0), (1, 1, 2), (-2, 1, 0)])
  expect plane.edge_count() == 19 and plane.cell_count() == 15
  expect plane.vertices().map(vertex => "{vertex.point}")
    == ["(0, 0)", "(0, 2)", "(1, 1)", "(2, 0)", "(2/3, 4/3)"]
  expect plane.vertex(VertexId(0)).lines.size == 5
}

test "a vertical edge has its left cell above it" {
  plane = arrange([(each(1, -1), 0, 0)])
  [edge] = plane.edges() else panic("there should be one edge")
  expect edge.start is none and edge.end is none
  expect "{plane.sample(edge.above)} {plane.sample(edge.below)}" == "(-1, 0) (1, 0)"
}

test "each crossing is one vertex, which has all the lines through it" (figure: Figure) {
  plane = arrange(figure.at_each_scale())
  (lines, vertices) = (plane.lines(), plane.vertices())
  var crossings = Set<Point>()
  for one in lines {
    for other in lines {
      if one.equation.is_parallel_to(other.equation) { continue }
      crossings.add(one.equation.crossing(other.equation))
    }
  }

  expect vertices.size == crossings.size and Set.of(vertices.map(each => each.point)) == crossings
  for vertex in vertices {
    through = lines.filter(line => line.equation.side_of(vertex.point) is none)
    expect vertex.lines.sorted() == through.map(line => line.id)

    touching = plane.edges().filter(edge => edge.start == vertex.id or edge.end == vertex.id)
    expect vertex.edges.sorted() == touching.map(edge => edge.id)
  }
}

// `==` on points relies on this.
test "each vertex and each sample is in lowest terms" (figure: Figure) {
  plane = arrange(figure.at_each_scale())
  points = plane.vertices().map(vertex => vertex.point) + plane.cells().map(cell => cell.sample)
  for point in points {
    for value in [point.x, point.y] {
      expect value.numerator.magnitude.gcd(value.denominator.magnitude).to_u64() == 1
    }
  }
}

// The slope is -a / b, and a vertical line has the greatest.
fn has_less_slope(one: Equation, other: Equation) -> Bool {
  if one.b == 0 or other.b == 0 { return one.b != 0 }
  Fraction(other.a, other.b).is_less_than(Fraction(one.a, one.b))
}

test "a vertex's lines are in order of slope, and its edges run counterclockwise" (figure: Figure) {
  plane = arrange(figure.at_each_scale())
  for vertex in plane.vertices() {
    equations = vertex.lines.map(id => plane.line(id).equation)
    for at in 1..equations.size { expect has_less_slope(equations[at - 1], equations[at]) }

    // Turning from straight down, a ray meets the lines by slope on the right, and again on the
    // left.
    edges = vertex.edges.map(id => plane.edge(id))
    var turn = vertex.lines.flat_map(
      line => edges.filter(edge => edge.line == line and edge.start == vertex.id)
    )
      + vertex.lines.flat_map(
        line => edges.filter(edge => edge.line == line and edge.end == vertex.id)
      )
    turn.rotate_left(try turn.find(edges[0]))
    expect edges == turn
  }
}

fn comes_before(one: Point, other: Point) -> Bool {
  if one.x == other.x { one.y.is_less_than(other.y) } else { one.x.is_less_than(other.x) }
}

test "a line's edges run from left to right through its vertices" (figure: Figure) {
  plane = arrange(figure.at_each_scale())
  for line in plane.lines() {
    var stops = plane.vertices().filter(vertex => vertex.lines.has(line.id))
    stops.sort_with((one, other) => comes_before(one.point, other.point))
    edges = plane.edges().filter(edge => edge.line == line.id)
    expect edges.size == stops.size + 1
    for at in 0..=stops.size {
      expect edges.any(
        edge => edge.start == stops.get(at - 1)?.id and edge.end == stops.get(at)?.id
      )
    }
  }
}

test "an edge has the cells that have it, above and below its line" (figure: Figure) {
  plane = arrange(figure.at_each_scale())
  all_cells = plane.cells()
  for edge in plane.edges() {
    owners = all_cells.filter(cell => cell.edges.has(edge.id)).map(cell => cell.id)
    expect owners == [edge.above, edge.below].sorted()

    (above, below) = (plane.sample(edge.above), plane.sample(edge.below))
    equation = plane.line(edge.line).equation
    if equation.is_vertical() {
      expect above.x.is_less_than(below.x)
    } else {
      expect (try equation.height_at(above.x)).is_less_than(above.y)
      expect below.y.is_less_than(try equation.height_at(below.x))
    }
  }
}

test "an unbounded cell's edges begin and end at infinity" (figure: Figure) {
  plane = arrange(figure.at_each_scale())
  for cell in plane.cells() {
    edges = cell.edges.map(id => plane.edge(id))
    if cell.is_bounded {
      expect edges.size >= 3 and not edges.any(is_unbounded)
    } else {
      expect edges.first_items(1).all(is_unbounded) and edges.last_items(1).all(is_unbounded)
    }
  }
}

fn is_unbounded(edge: Edge) -> Bool { edge.start is none or edge.end is none }

// Returns where an edge begins and ends, for someone who keeps the cell on their left.
fn ends_around(edge: Edge, cell: CellId) -> (VertexId?, VertexId?) {
  if edge.above == cell { (edge.start, edge.end) } else { (edge.end, edge.start) }
}

test "a cell's edges run counterclockwise" (figure: Figure) {
  plane = arrange(figure.at_each_scale())
  for cell in plane.cells() {
    ends = cell.edges.map(id => ends_around(plane.edge(id), cell.id))
    for at, (_, head) in ends { expect head == ends[(at + 1) % ends.size].0 }
    if ends.first() is some((tail, _)) { expect cell.is_bounded == (tail is not none) }
  }
}
