// Finds the places that have points in a range, by spreading out from one of them.
//
// If fractions count, the points that meet some demands make a convex region. So the places that
// hold them touch each other, and a spread only has to try those and the places beside them.

import ./demand { Demand }
import ./equation { Point }
import ./mesh { Half, Mesh }
import ./places { occurs_at, sample_meeting_in }
import ./range { Range }
import ./walk { Place }
import ./work

pub type Spread {
  pending: List<Place>,
  seen: Set<Place>,

  // The place that was just found. Those that it touches aren't looked up until the next step,
  // since there may be very many, and the caller may stop here.
  newest: Place? = none,
}

// A place that was tried, its sample if it has one, and the work that took.
pub data Visit { place: Place, sample: Point?, work: Size }

// Starts from a place that's known to have a point.
pub fn Spread.new(first: Place) -> Spread { Spread { pending: [first], seen: Set.of([first]) } }

// Tries one more place, or returns none if none is left. The range has to allow fractions, or the
// places with no whole point would cut the others off from each other.
pub fn Spread.step(edit self, mesh: Mesh, range: Range, demands: [Demand]) -> Visit? {
  proved require not range.is_whole
  claim if result is some(visit) and visit.sample is some(sample) {
    occurs_at(mesh, range, demands, visit.place, sample)
  }

  if @newest.take() is some(found) {
    for next in touching(mesh, found) {
      if @seen.add(next) { @pending.push(next) }
    }
  }

  place = try @pending.pop()
  sample = sample_meeting_in(mesh, range, demands, place)
  if sample is not none { @newest = place }

  demands_met = if sample is none { 0 } else { demands.size }
  Visit { place, sample, work: work.to_try_place(demands_met) }
}

// Returns the places that are on this one's boundary, or that have it on theirs.
fn touching(mesh: Mesh, place: Place) -> List<Place> {
  var places = List<Place>()
  match place {
    :cell(id) => for half in mesh.cells[id].boundary {
      places.push(:edge(half.edge))
      if mesh.head(half) is some(vertex) { places.push(:vertex(vertex)) }
    }
    :edge(id) => for is_forward in [true, false] {
      half = Half { edge: id, is_forward }
      places.push(:cell(mesh.cell_of(half)))
      if mesh.head(half) is some(vertex) { places.push(:vertex(vertex)) }
    }
    :vertex(id) => for half in mesh.fan(id) {
      places.push(:edge(half.edge))
      places.push(:cell(mesh.cell_of(half)))
    }
  }

  places
}
