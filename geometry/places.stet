// Finds the cells, edges and vertices that have points in a range, and the simplest of those.

import ./equation { Equation, Point }
import ./fraction { precedes }
import ./mesh { CellId, EdgeId, Half, Mesh }
import ./range { Range }
import ./region { Region, difference }
import ./sweep { Sweep }
import ./verdict { Demand, meets_all, sample_meeting }
import ./walk { Place, locate }

// A place, with the simplest of its points that a question allows.
pub data Occurrence { place: Place, sample: Point }

// Whether a point is strictly within a cell's edges, on an edge's line and strictly between its
// ends, or at a vertex.
pub spec fn is_in_place(mesh: Mesh, place: Place, point: Point) -> Bool {
  match place {
    :cell(id) => mesh.is_inside(id, point)
    :edge(id) => is_along_edge(mesh, id, point)
    :vertex(id) =>
      difference(point.x, mesh.point(id).x) == 0 and difference(point.y, mesh.point(id).y) == 0
  }
}

spec fn is_along_edge(mesh: Mesh, id: EdgeId, point: Point) -> Bool {
  mesh.edges.get(Int(id)) is some(edge)
    and mesh.lines.get(Int(edge.line)) is some(line)
    and line.equation.excess(point) == 0
    and (edge.start is not some(start) or comes_before(line.equation, mesh.point(start), point))
    and (edge.end is not some(end) or comes_before(line.equation, point, mesh.point(end)))
}

spec fn comes_before(line: Equation, one: Point, other: Point) -> Bool {
  if line.b == 0 { precedes(one.y, other.y) } else { precedes(one.x, other.x) }
}

// Whether the sample is in the range and in its place, and meets every demand.
pub spec fn occurs_at(
  mesh: Mesh,
  range: Range,
  demands: [Demand],
  place: Place,
  sample: Point,
) -> Bool {
  range.has(sample) and is_in_place(mesh, place, sample) and meets_all(demands, sample)
}

// Cells come first, then edges and then vertices, each by id.
pub spec fn is_in_order(first: Place, second: Place) -> Bool {
  match first {
    :cell(id) => second is not :cell(other) or id <= other
    :edge(id) => second is :vertex(_) or (second is :edge(other) and id <= other)
    :vertex(id) => second is :vertex(other) and id <= other
  }
}

// Sampling a place takes at least as long as this many tests of a point's side of a line.
const place_work = 50

// Returns each place that has points in the range that meet every demand: the cells, the edges and
// then the vertices, each in order of id.
//
// If fractions count, those points make a convex region. So the places that hold them touch each
// other, and it's enough to spread out from one of them.
//
// A few whole points may have millions of places between them, and a few places may hold millions
// of whole points. There's no telling which beforehand, so a sweep of the points keeps pace with
// the spread, and the first to finish says which places to sample.
pub fn find_occurrences(mesh: Mesh, range: Range, demands: [Demand]) -> List<Occurrence> {
  proved require mesh.is_linked(mesh.lines.size)
  claim every each in result { occurs_at(mesh, range, demands, each.place, each.sample) }
  claim every at in 1..result.size { is_in_order(result[at - 1].place, result[at].place) }

  first = locate(mesh, sample_meeting(range, demands) else return [])
  limits = range.with_fractions()
  var found = List<Occurrence>(), pending: List<Place> = [first], seen = Set.of([first])
  var whole_candidates = List<Place>(), sweep = Sweep.of(range)

  // allow(may-not-terminate): a place is only pushed the first time that it's seen.
  while pending.pop() is some(place) {
    invariant every each in found { occurs_at(mesh, range, demands, each.place, each.sample) }

    point = sample_meeting_in(mesh, limits, demands, place)
    work = if point is none { place_work } else { place_work + demands.size }
    if edit sweep is some(rival) and rival.advance(mesh, demands, work) {
      whole_candidates = rival.places.keys()
      break
    }

    sample = point else continue
    for next in touching(mesh, place) {
      if seen.add(next) { pending.push(next) }
    }

    if range.is_whole {
      whole_candidates.push(place)
    } else {
      found.push(Occurrence { place, sample })
    }
  }

  for place in whole_candidates {
    invariant every each in found { occurs_at(mesh, range, demands, each.place, each.sample) }

    sample = sample_meeting_in(mesh, range, demands, place) else continue
    found.push(Occurrence { place, sample })
  }

  found.sort_by(each => order_of(each.place))
  found
}

fn order_of(place: Place) -> (Int, Int) {
  match place {
    :cell(id) => (0, Int(id))
    :edge(id) => (1, Int(id))
    :vertex(id) => (2, Int(id))
  }
}

// Returns the places that are on this one's boundary, or that have it on theirs.
fn touching(mesh: Mesh, place: Place) -> List<Place> {
  var places = List<Place>()
  match place {
    :cell(id) => for half in mesh.cells[id].boundary {
      places.push(:edge(half.edge))
      if mesh.head(half) is some(vertex) { places.push(:vertex(vertex)) }
    }
    :edge(id) => for is_forward in [true, false] {
      half = Half { edge: id, is_forward }
      places.push(:cell(mesh.cell_of(half)))
      if mesh.head(half) is some(vertex) { places.push(:vertex(vertex)) }
    }
    :vertex(id) => for half in mesh.fan(id) {
      places.push(:edge(half.edge))
      places.push(:cell(mesh.cell_of(half)))
    }
  }

  places
}

// No line crosses a place, so its points all meet a demand if one of them does.
fn sample_meeting_in(mesh: Mesh, range: Range, demands: [Demand], place: Place) -> Point? {
  claim if result is some(sample) { occurs_at(mesh, range, demands, place, sample) }

  sample = try sample_in(mesh, range, place)
  if demands.all(demand => demand.is_met_at(sample)) { sample } else { none }
}

// Returns the simplest point that a place has in the range, or none if it has none there.
pub fn sample_in(mesh: Mesh, range: Range, place: Place) -> Point? {
  claim if result is some(sample) { range.has(sample) and is_in_place(mesh, place, sample) }
  claim every point: Point {
    if range.has(point) and is_in_place(mesh, place, point) { result is not none }
  }

  var region = range.region()
  match place {
    :cell(id) => keep_cell(mesh, edit region, id)
    :edge(id) => keep_edge(mesh, edit region, id)
    :vertex(id) => {
      point = mesh.point(id)
      region.keep_x(:equal, point.x)
      region.keep_y(:equal, point.y)
    }
  }

  range.sample_of(region)
}

fn keep_cell(mesh: Mesh, edit region: Region, cell: CellId) {
  claim every point: Point {
    region.has(point) == ((old region).has(point) and mesh.is_inside(cell, point))
  }

  boundary = mesh.cells[cell].boundary
  for at, half in boundary {
    invariant every point: Point {
      region.has(point)
        == ((old region).has(point)
          and every each in boundary[..at] { mesh.is_left_of(each, point) })
    }

    line = mesh.equation_of(half.edge)
    is_greater = (line.position(:greater) == :above) == half.is_forward
    region.keep(line, if is_greater { :greater } else { :less })
  }
}

// An edge runs to the right, or else upward, and doesn't include its ends.
fn keep_edge(mesh: Mesh, edit region: Region, id: EdgeId) {
  claim every point: Point {
    region.has(point) == ((old region).has(point) and is_along_edge(mesh, id, point))
  }

  (edge, line) = (mesh.edges[id], mesh.equation_of(id))
  region.keep(line, :equal)
  if line.is_vertical() {
    if edge.start is some(start) { region.keep_y(:greater, mesh.point(start).y) }
    if edge.end is some(end) { region.keep_y(:less, mesh.point(end).y) }
  } else {
    if edge.start is some(start) { region.keep_x(:greater, mesh.point(start).x) }
    if edge.end is some(end) { region.keep_x(:less, mesh.point(end).x) }
  }
}
