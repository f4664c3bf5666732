// Chooses a point inside a cell.
//
// With no limits, `sample_in` in places.stet gives the same point, and a test holds the two to
// that. This one earns its place in two ways. It reads the cell's reach from its corners, where
// `sample_in` has to search, which took 1.3 to 1.6 times as long with coefficients up to a million.
// And its y is proved to be the simplest, which that of `sample_in` isn't.

import ./equation { Point, position_by_height, position_by_x }
import ./fraction { Fraction, Span, precedes, simplest_between }
import ./mesh { CellId, Half, Mesh }

// Returns the simplest x that the cell reaches, and the simplest y in the cell at that x. That
// depends on the cell's shape alone, and not on how it was built.
pub fn sample_point(mesh: Mesh, cell: CellId) -> Point {
  claim mesh.is_inside(cell, result)
  claim every y: Fraction {
    if mesh.is_inside(cell, Point { x: result.x, y }) { result.y.is_as_simple_as(y.ratio()) }
  }

  boundary = mesh.cells[cell].boundary
  across = x_span(mesh, boundary)
  x = simplest_between(across.low, across.high)
  upward = y_span(mesh, boundary, x)
  Point { x, y: simplest_between(upward.low, upward.high) }
}

// Returns how far a cell reaches to each side. It ends at a vertical edge, or at a vertex where its
// boundary turns back.
fn x_span(mesh: Mesh, boundary: [Half]) -> Span {
  claim every point: Point {
    if result.has(point.x) { is_within_walls(mesh, boundary, point) }
  }

  var span = Span {}
  for at, half in boundary {
    line = mesh.equation_of(half.edge)
    next = boundary[(at + 1) % boundary.size]
    x = if line.is_vertical() {
      Fraction(line.c, line.a)
    } else if next.is_forward != half.is_forward and mesh.head(half) is some(vertex) {
      mesh.point(vertex).x
    } else {
      continue
    }

    prove every point: Point {
      if line.b == 0 {
        mesh.is_left_of(half, point)
          == if half.is_forward { precedes(point.x, x) } else { precedes(x, point.x) }
      }
    } by {
      position_by_x(line, point, x)
    }

    if half.is_forward { span.keep_below(x) } else { span.keep_above(x) }
  }

  span
}

// Returns how far a cell reaches up and down at an x. It's above its forward halves, and below the
// others.
fn y_span(mesh: Mesh, boundary: [Half], x: Fraction) -> Span {
  claim every y: Fraction {
    result.has(y) == is_within_slopes(mesh, boundary, Point { x, y })
  }

  var span = Span {}
  for at, half in boundary {
    invariant every y: Fraction {
      span.has(y) == is_within_slopes(mesh, boundary[..at], Point { x, y })
    }

    line = mesh.equation_of(half.edge)
    height = line.height_at(x) else continue
    prove every y: Fraction {
      mesh.is_left_of(half, Point { x, y })
        == if half.is_forward { precedes(height, y) } else { precedes(y, height) }
    } by {
      position_by_height(line, Point { x, y }, height)
    }

    if half.is_forward { span.keep_above(height) } else { span.keep_below(height) }
  }

  span
}

// Whether a point is on the inner side of each of these halves that's vertical.
spec fn is_within_walls(mesh: Mesh, halves: [Half], point: Point) -> Bool {
  every half in halves { not is_wall(mesh, half) or mesh.is_left_of(half, point) }
}

// The same for those that aren't vertical.
spec fn is_within_slopes(mesh: Mesh, halves: [Half], point: Point) -> Bool {
  every half in halves { is_wall(mesh, half) or mesh.is_left_of(half, point) }
}

spec fn is_wall(mesh: Mesh, half: Half) -> Bool {
  mesh.edges.get(Int(half.edge)) is some(edge)
    and mesh.lines.get(Int(edge.line)) is some(line)
    and line.equation.b == 0
}
