// Chooses a point inside a cell.

import ./equation { Point }
import ./fraction { Fraction, simplest_between }
import ./mesh { CellId, Half, Mesh }

// Returns the simplest x that the cell reaches, and the simplest y in the cell at that x. That
// depends on the cell's shape alone, and not on how it was built.
pub fn sample_point(mesh: Mesh, cell: CellId) -> Point {
  boundary = mesh.cells[cell].boundary
  x = simplest_between(x_limit(mesh, boundary, :left), x_limit(mesh, boundary, :right))

  // A cell is above its forward halves, and below the others.
  var floor: Fraction? = none, ceiling: Fraction? = none
  for half in boundary {
    y = mesh.equation_of(half.edge).height_at(x) else continue
    if half.is_forward {
      if floor is not some(highest) or highest.is_less_than(y) { floor = y }
    } else {
      if ceiling is not some(lowest) or y.is_less_than(lowest) { ceiling = y }
    }
  }

  Point { x, y: simplest_between(floor, ceiling) }
}

type End = left | right

// Returns how far a cell reaches to one side, or none if it goes on forever. It ends at a vertical
// edge, or at the vertex where its boundary turns back.
fn x_limit(mesh: Mesh, boundary: [Half], end: End) -> Fraction? {
  for at, half in boundary {
    if half.is_forward != (end == :right) { continue }
    line = mesh.equation_of(half.edge)
    if line.is_vertical() { return Fraction(line.c, line.a) }

    next = boundary[(at + 1) % boundary.size]
    if next.is_forward != half.is_forward and mesh.head(half) is some(vertex) {
      return mesh.point(vertex).x
    }
  }

  none
}
