// Finds the points that a cell, an edge or a vertex has in a range.

import ./equation { Point }
import ./mesh { CellId, EdgeId, Mesh }
import ./range { Range }
import ./region { Region }
import ./walk { Place }

// Returns the simplest point that a place has in the range, or none if it has none there.
pub fn sample_in(mesh: Mesh, range: Range, place: Place) -> Point? {
  var region = range.region()
  match place {
    :cell(id) => keep_cell(mesh, edit region, id)
    :edge(id) => keep_edge(mesh, edit region, id)
    :vertex(id) => {
      point = mesh.point(id)
      region.keep_x(:equal, point.x)
      region.keep_y(:equal, point.y)
    }
  }

  range.sample_of(region)
}

fn keep_cell(mesh: Mesh, edit region: Region, cell: CellId) {
  for half in mesh.cells[cell].boundary {
    line = mesh.equation_of(half.edge)
    is_greater = (line.position(:greater) == :above) == half.is_forward
    region.keep(line, if is_greater { :greater } else { :less })
  }
}

// An edge runs to the right, or else upward, and doesn't include its ends.
fn keep_edge(mesh: Mesh, edit region: Region, id: EdgeId) {
  (edge, line) = (mesh.edges[id], mesh.equation_of(id))
  region.keep(line, :equal)
  if line.is_vertical() {
    if edge.start is some(start) { region.keep_y(:greater, mesh.point(start).y) }
    if edge.end is some(end) { region.keep_y(:less, mesh.point(end).y) }
  } else {
    if edge.start is some(start) { region.keep_x(:greater, mesh.point(start).x) }
    if edge.end is some(end) { region.keep_x(:less, mesh.point(end).x) }
  }
}
