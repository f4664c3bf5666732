// Walks from cell to cell.

import ./equation { Point, Position }
import ./mesh { CellId, EdgeId, Half, Mesh, VertexId }

// Each point of the plane is in exactly one of these.
pub type Place = cell(CellId) | edge(EdgeId) | vertex(VertexId)

// Returns the halves to cross, in order, to reach a cell that has the point inside it or on its
// boundary.
pub fn walk_toward(mesh: Mesh, start: CellId, target: Point) -> List<Half> {
  var crossed = List<Half>(), cell = start

  // allow(may-not-terminate): each step leaves one line fewer between the cell and the target.
  loop {
    half = mesh.cells[cell].boundary.first_where(each => is_beyond(mesh, each, target)) else break
    crossed.push(half)
    cell = mesh.cell_of(half.twin())
  }

  crossed
}

pub fn locate(mesh: Mesh, point: Point) -> Place {
  start = CellId(0)
  cell = walk_toward(mesh, start, point).last().map(half => mesh.cell_of(half.twin())) else start
  match mesh.cells[cell].boundary.filter(half => position(mesh, half, point) == :on) {
    [] => :cell(cell)
    [half] => :edge(half.edge)
    [one, other] => {
      // They meet at the head of whichever comes first around the cell.
      if mesh.head(one) is some(vertex) and mesh.tail(other) == vertex { return :vertex(vertex) }
      :vertex(mesh.tail(one) else panic("two edges of a cell that share a point share a vertex"))
    }
    else => panic("a cell is convex, so at most two of its edges meet at a point")
  }
}

// Whether a half's line is strictly between its cell and the point.
fn is_beyond(mesh: Mesh, half: Half, point: Point) -> Bool {
  position(mesh, half, point) == if half.is_forward { :below } else { :above }
}

fn position(mesh: Mesh, half: Half, point: Point) -> Position {
  equation = mesh.equation_of(half.edge)
  equation.position(equation.side_of(point))
}
