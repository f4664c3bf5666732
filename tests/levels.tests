import arrangement { Arrangement, Counting, Equation, Piece }
import ./helpers { Figure, arrange, point_inside }

fn route(plane: Arrangement, chain: List<Piece>?) -> Text {
  pieces = chain else return "none"
  pieces
    .map(piece => {
      corner = if piece.end is some(point) { " {point} " } else { "" }
      plane.line(piece.line).labels.join("=") + corner
    })
    .join("")
}

test "each level of a triangle turns at its corners" {
  plane = arrange([(-1, 1, 0), (1, 1, 2), (0, 1, 0)])
  expect route(plane, plane.level(1)) == "0 (0, 0) 2 (2, 0) 1"
  expect route(plane, plane.median()) == "2 (0, 0) 0 (1, 1) 1 (2, 0) 2"
  expect route(plane, plane.level(3)) == "1 (1, 1) 0"
  expect plane.level(each(Int.min_value(), 0, 4, Int.max_value())) is none
}

test "the middle line goes straight through a shared point, and across a vertical line" {
  plane = arrange([(-1, 1, 0), (1, 1, 0), (0, 1, 0), (1, 0, 0), (1, 0, 5)])
  expect route(plane, plane.median()) == "2"
  expect (try plane.median())[0].edges.size == 3
}

test "there's no median without a line that has a height" {
  expect arrange([]).median() is none and arrange([(1, 0, 0)]).median() is none
}

test "labels on one line can count once or each" {
  plane = arrange([(0, 1, 0), (0, 1, 1), (0, 1, 2), (0, 2, 4), (0, -1, -2)])
  expect route(plane, plane.median()) == "1"
  expect route(plane, plane.median(counting: :labels)) == "2=3=4"
}

test "the median of an even number is the lower one" {
  plane = arrange([(0, 1, 1), (0, 1, 0)])
  expect route(plane, plane.median()) == "1"
}

// No line crosses the inside of an edge, so one x on each edge checks the chain everywhere.
test "a level is as high as the kth of the sorted heights" (figure: Figure, counting: Counting) {
  plane = arrange(figure.at_each_scale())
  equations: List<Equation> = match counting {
    :lines => plane.lines().map(line => line.equation)
    :labels => plane.rules.values().map(rule => rule.equation)
  }

  expect plane.rank_count(counting) == equations.count(equation => equation.b != 0)
  for k in 1..=plane.rank_count(counting) {
    pieces = try plane.level(k, counting)
    for id in pieces.flat_map(piece => piece.edges) {
      edge = plane.edge(id)
      x = point_inside(plane, edge).x
      var heights = equations.filter_map(equation => equation.height_at(x))
      heights.sort_with((one, other) => one.is_less_than(other))
      expect plane.line(edge.line).equation.height_at(x) == heights[k - 1]
    }
  }
}

test "a level is unbroken, and its pieces end where it turns" (figure: Figure, counting: Counting) {
  plane = arrange(figure.at_each_scale())
  for k in 1..=plane.rank_count(counting) {
    pieces = try plane.level(k, counting)
    edges = pieces.flat_map(piece => piece.edges).map(id => plane.edge(id))
    expect edges[0].start is none and edges[edges.size - 1].end is none
    for at in 1..edges.size {
      expect edges[at].start is some(id) and edges[at - 1].end == id
    }

    for at, piece in pieces {
      expect piece.line != pieces.get(at + 1)?.line
      expect piece.edges.all(id => plane.edge(id).line == piece.line)
      (first, last) = (plane.edge(try piece.edges.first()), plane.edge(try piece.edges.last()))
      expect piece.start == first.start.map(id => plane.vertex(id).point)
      expect piece.end == last.end.map(id => plane.vertex(id).point)
    }
  }
}

test "each rank has a level, and the median is the lower middle one" (
  figure: Figure,
  counting: Counting,
) {
  plane = arrange(figure.at_each_scale())
  count = plane.rank_count(counting)
  for k in -1..=count + 2 {
    expect (plane.level(k, counting) is not none) == (1 <= k <= count)
  }

  expect plane.median(counting) == plane.level(count - count / 2, counting)
}
