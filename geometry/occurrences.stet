// Lists the places that have points in a range, by a spread over places or a sweep over points.

import ./demand { Demand }
import ./equation { Point }
import ./mesh { Mesh }
import ./places { occurs_at, sample_meeting_in }
import ./range { Range }
import ./spread { Spread }
import ./sweep { Sweep }
import ./verdict { sample_meeting }
import ./walk { Place, locate }

// A place, with the simplest of its points that a question allows.
pub data Occurrence { place: Place, sample: Point }

// Cells come first, then edges and then vertices, each by id.
pub spec fn is_in_order(first: Place, second: Place) -> Bool {
  match first {
    :cell(id) => second is not :cell(other) or id <= other
    :edge(id) => second is :vertex(_) or (second is :edge(other) and id <= other)
    :vertex(id) => second is :vertex(other) and id <= other
  }
}

// Returns each place that has points in the range that meet every demand: the cells, the edges and
// then the vertices, each in order of id.
pub fn find_occurrences(mesh: Mesh, range: Range, demands: [Demand]) -> List<Occurrence> {
  proved require mesh.is_linked(mesh.lines.size)
  claim every each in result { occurs_at(mesh, range, demands, each.place, each.sample) }
  claim every at in 1..result.size { is_in_order(result[at - 1].place, result[at].place) }

  first = locate(mesh, sample_meeting(range, demands) else return [])
  if not range.is_whole { return in_order(spread_alone(mesh, range, demands, first)) }

  in_order(sample_each(mesh, range, demands, race(mesh, range, demands, first)))
}

// If fractions count, the samples that a spread finds are the answer.
fn spread_alone(mesh: Mesh, range: Range, demands: [Demand], first: Place) -> List<Occurrence> {
  proved require not range.is_whole
  claim every each in result { occurs_at(mesh, range, demands, each.place, each.sample) }

  var spread = Spread(first), found = List<Occurrence>()

  // allow(may-not-terminate): a spread tries each place at most once.
  while spread.step(mesh, range, demands) is some(visit) {
    invariant every each in found { occurs_at(mesh, range, demands, each.place, each.sample) }

    if visit.sample is some(sample) { found.push(Occurrence { place: visit.place, sample }) }
  }

  found
}

// Returns the places of the whole points that meet every demand, and perhaps some that have none.
//
// A few whole points may have millions of places between them, and a few places may hold millions
// of whole points. There's no telling which beforehand, so a sweep is allowed as much work as the
// spread has done, and the first to finish gives the answer.
fn race(mesh: Mesh, range: Range, demands: [Demand], first: Place) -> List<Place> {
  proved require mesh.is_linked(mesh.lines.size)

  limits = range.with_fractions()
  var spread = Spread(first), sweep = Sweep.of(range), reached = List<Place>()

  // allow(may-not-terminate): a spread tries each place at most once.
  while spread.step(mesh, limits, demands) is some(visit) {
    if visit.sample is not none { reached.push(visit.place) }
    if edit sweep is some(rival) and rival.advance(mesh, demands, visit.work) {
      return rival.places.keys()
    }
  }

  reached
}

// Returns those of the places that have a sample, so it doesn't matter which search found them.
fn sample_each(mesh: Mesh, range: Range, demands: [Demand], places: [Place]) -> List<Occurrence> {
  claim every each in result { occurs_at(mesh, range, demands, each.place, each.sample) }

  places.filter_map(place => {
    Occurrence { place, sample: try sample_meeting_in(mesh, range, demands, place) }
  })
}

fn in_order(take found: List<Occurrence>) -> List<Occurrence> {
  claim every each in result { (old found).has(each) }
  claim every at in 1..result.size { is_in_order(result[at - 1].place, result[at].place) }

  found.sort_by(each => order_of(each.place))
  found
}

fn order_of(place: Place) -> (Int, Int) {
  match place {
    :cell(id) => (0, Int(id))
    :edge(id) => (1, Int(id))
    :vertex(id) => (2, Int(id))
  }
}
