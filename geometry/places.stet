// Finds the cells, edges and vertices that have points in a range, and the simplest of those.

import ./equation { Point }
import ./mesh { CellId, EdgeId, Half, Mesh }
import ./range { Range }
import ./region { Region }
import ./verdict { Demand, sample_meeting }
import ./walk { Place, locate }

// A place, with the simplest of its points that a question allows.
pub data Occurrence { place: Place, sample: Point }

// Returns each place that has points in the range that meet every demand: the cells, the edges and
// then the vertices, each in order of id.
//
// If fractions count, those points make a convex region. So the places that hold them touch each
// other, and it's enough to spread out from one of them.
pub fn find_occurrences(mesh: Mesh, range: Range, demands: [Demand]) -> List<Occurrence> {
  proved require mesh.is_linked(mesh.lines.size)

  first = locate(mesh, sample_meeting(range, demands) else return [])
  limits = range.with_fractions()
  var found = List<Occurrence>(), pending: List<Place> = [first], seen = Set.of([first])

  // allow(may-not-terminate): a place is only pushed the first time that it's seen.
  while pending.pop() is some(place) {
    point = sample_meeting_in(mesh, limits, demands, place) else continue
    for next in touching(mesh, place) {
      if seen.add(next) { pending.push(next) }
    }

    allowed = if range.is_whole { sample_meeting_in(mesh, range, demands, place) } else { point }
    if allowed is some(sample) { found.push(Occurrence { place, sample }) }
  }

  found.sort_by(each => order_of(each.place))
  found
}

fn order_of(place: Place) -> (Int, Int) {
  match place {
    :cell(id) => (0, Int(id))
    :edge(id) => (1, Int(id))
    :vertex(id) => (2, Int(id))
  }
}

// Returns the places that are on this one's boundary, or that have it on theirs.
fn touching(mesh: Mesh, place: Place) -> List<Place> {
  var places = List<Place>()
  match place {
    :cell(id) => for half in mesh.cells[id].boundary {
      places.push(:edge(half.edge))
      if mesh.head(half) is some(vertex) { places.push(:vertex(vertex)) }
    }
    :edge(id) => for is_forward in [true, false] {
      half = Half { edge: id, is_forward }
      places.push(:cell(mesh.cell_of(half)))
      if mesh.head(half) is some(vertex) { places.push(:vertex(vertex)) }
    }
    :vertex(id) => for half in mesh.fan(id) {
      places.push(:edge(half.edge))
      places.push(:cell(mesh.cell_of(half)))
    }
  }

  places
}

// No line crosses a place, so its points all meet a demand if one of them does.
fn sample_meeting_in(mesh: Mesh, range: Range, demands: [Demand], place: Place) -> Point? {
  sample = try sample_in(mesh, range, place)
  if demands.all(demand => demand.is_met_at(sample)) { sample } else { none }
}

// Returns the simplest point that a place has in the range, or none if it has none there.
pub fn sample_in(mesh: Mesh, range: Range, place: Place) -> Point? {
  var region = range.region()
  match place {
    :cell(id) => keep_cell(mesh, edit region, id)
    :edge(id) => keep_edge(mesh, edit region, id)
    :vertex(id) => {
      point = mesh.point(id)
      region.keep_x(:equal, point.x)
      region.keep_y(:equal, point.y)
    }
  }

  range.sample_of(region)
}

fn keep_cell(mesh: Mesh, edit region: Region, cell: CellId) {
  for half in mesh.cells[cell].boundary {
    line = mesh.equation_of(half.edge)
    is_greater = (line.position(:greater) == :above) == half.is_forward
    region.keep(line, if is_greater { :greater } else { :less })
  }
}

// An edge runs to the right, or else upward, and doesn't include its ends.
fn keep_edge(mesh: Mesh, edit region: Region, id: EdgeId) {
  (edge, line) = (mesh.edges[id], mesh.equation_of(id))
  region.keep(line, :equal)
  if line.is_vertical() {
    if edge.start is some(start) { region.keep_y(:greater, mesh.point(start).y) }
    if edge.end is some(end) { region.keep_y(:less, mesh.point(end).y) }
  } else {
    if edge.start is some(start) { region.keep_x(:greater, mesh.point(start).x) }
    if edge.end is some(end) { region.keep_x(:less, mesh.point(end).x) }
  }
}
