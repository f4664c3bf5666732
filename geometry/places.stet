// The simplest point that a cell, an edge or a vertex has in a range.

import ./demand { Demand, meets_all }
import ./equation { Equation, Point }
import ./fraction { precedes }
import ./mesh { CellId, EdgeId, Mesh }
import ./range { Range }
import ./region { Region, difference }
import ./walk { Place }

// Whether a point is strictly within a cell's edges, on an edge's line and strictly between its
// ends, or at a vertex.
pub spec fn is_in_place(mesh: Mesh, place: Place, point: Point) -> Bool {
  match place {
    :cell(id) => mesh.is_inside(id, point)
    :edge(id) => is_along_edge(mesh, id, point)
    :vertex(id) =>
      difference(point.x, mesh.point(id).x) == 0 and difference(point.y, mesh.point(id).y) == 0
  }
}

spec fn is_along_edge(mesh: Mesh, id: EdgeId, point: Point) -> Bool {
  mesh.edges.get(Int(id)) is some(edge)
    and mesh.lines.get(Int(edge.line)) is some(line)
    and line.equation.excess(point) == 0
    and (edge.start is not some(start) or comes_before(line.equation, mesh.point(start), point))
    and (edge.end is not some(end) or comes_before(line.equation, point, mesh.point(end)))
}

spec fn comes_before(line: Equation, one: Point, other: Point) -> Bool {
  if line.b == 0 { precedes(one.y, other.y) } else { precedes(one.x, other.x) }
}

// Whether the sample is in the range and in its place, and meets every demand.
pub spec fn occurs_at(
  mesh: Mesh,
  range: Range,
  demands: [Demand],
  place: Place,
  sample: Point,
) -> Bool {
  range.has(sample) and is_in_place(mesh, place, sample) and meets_all(demands, sample)
}

// No line crosses a place, so its points all meet a demand if one of them does.
pub fn sample_meeting_in(mesh: Mesh, range: Range, demands: [Demand], place: Place) -> Point? {
  claim if result is some(sample) { occurs_at(mesh, range, demands, place, sample) }

  sample = try sample_in(mesh, range, place)
  if demands.all(demand => demand.is_met_at(sample)) { sample } else { none }
}

// Returns the simplest point that a place has in the range, or none if it has none there. For a
// cell with no limits there's also `sample_point`, and sample.stet says why.
pub fn sample_in(mesh: Mesh, range: Range, place: Place) -> Point? {
  claim if result is some(sample) { range.has(sample) and is_in_place(mesh, place, sample) }
  claim every point: Point {
    if range.has(point) and is_in_place(mesh, place, point) { result is not none }
  }

  var region = range.region()
  match place {
    :cell(id) => keep_cell(mesh, edit region, id)
    :edge(id) => keep_edge(mesh, edit region, id)
    :vertex(id) => {
      point = mesh.point(id)
      region.keep_x(:equal, point.x)
      region.keep_y(:equal, point.y)
    }
  }

  range.sample_of(region)
}

fn keep_cell(mesh: Mesh, edit region: Region, cell: CellId) {
  claim every point: Point {
    region.has(point) == ((old region).has(point) and mesh.is_inside(cell, point))
  }

  boundary = mesh.cells[cell].boundary
  for at, half in boundary {
    invariant every point: Point {
      region.has(point)
        == ((old region).has(point)
          and every each in boundary[..at] { mesh.is_left_of(each, point) })
    }

    line = mesh.equation_of(half.edge)
    is_greater = (line.position(:greater) == :above) == half.is_forward
    region.keep(line, if is_greater { :greater } else { :less })
  }
}

// An edge runs to the right, or else upward, and doesn't include its ends.
fn keep_edge(mesh: Mesh, edit region: Region, id: EdgeId) {
  claim every point: Point {
    region.has(point) == ((old region).has(point) and is_along_edge(mesh, id, point))
  }

  (edge, line) = (mesh.edges[id], mesh.equation_of(id))
  region.keep(line, :equal)
  if line.is_vertical() {
    if edge.start is some(start) { region.keep_y(:greater, mesh.point(start).y) }
    if edge.end is some(end) { region.keep_y(:less, mesh.point(end).y) }
  } else {
    if edge.start is some(start) { region.keep_x(:greater, mesh.point(start).x) }
    if edge.end is some(end) { region.keep_x(:less, mesh.point(end).x) }
  }
}
