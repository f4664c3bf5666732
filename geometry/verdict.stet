// Whether conditions can occur together in a range, and if not, which of them are to blame.

import ./demand { Demand, meets_all }
import ./equation { Point }
import ./lattice { is_no_later }
import ./range { Range }

// Returns the simplest point of the range that meets every demand, or none if there's no such
// point.
pub fn sample_meeting(range: Range, demands: [Demand]) -> Point? {
  claim if result is some(point) { range.has(point) and meets_all(demands, point) }
  claim every other: Point {
    if range.has(other) and meets_all(demands, other) {
      result is some(point) and (not range.is_whole or is_no_later(point, other))
    }
  }

  var region = range.region()
  for at, demand in demands {
    invariant every point: Point {
      region.has(point) == (range.is_around(point) and meets_all(demands[..at], point))
    }

    region.keep(demand.equation, demand.relation)
  }

  range.sample_of(region)
}

// Given demands that can't be met together, returns the positions of some that still can't, but
// could without any one of them.
//
// The demand that first makes a list impossible is needed, and those after it aren't. That's found
// by bisection, and then the same is asked of those before it. In the plane, no more than three are
// ever needed, or four for whole points.
pub fn find_reason(range: Range, demands: [Demand]) -> List<Size> {
  proved require every point: Point { not (range.has(point) and meets_all(demands, point)) }
  claim is_rising(result, 0, demands.size)
  claim every point: Point {
    not (range.has(point) and meets_chosen(demands, 0, result, point))
  }

  claim every spared in result {
    any point: Point {
      range.has(point) and meets_others(demands, 0, result, spared, point)
    }
  }

  // The first `enough` demands and those that are `needed` can't be met together.
  var needed = List<Size>(), enough = demands.size

  // For each of those, this has a point that meets the rest, and every demand before it.
  spec var witnesses: [Point] = []
  while sample_of_chosen(range, demands, 0, needed) is some(found) {
    invariant every point: Point {
      not (range.has(point) and meets_chosen(demands, enough, needed, point))
    }

    invariant witnesses.size == needed.size and every at, witness in witnesses {
      range.has(witness) and meets_others(demands, needed[at], needed, needed[at], witness)
    }

    decreases enough

    var too_few = 0
    spec var witness = found
    while enough - too_few > 1 {
      invariant 0 <= too_few < enough <= demands.size and is_rising(needed, enough, demands.size)
      invariant range.has(witness) and meets_chosen(demands, too_few, needed, witness)
      invariant every point: Point {
        not (range.has(point) and meets_chosen(demands, enough, needed, point))
      }

      decreases enough - too_few

      middle = (too_few + enough) / 2
      if sample_of_chosen(range, demands, middle, needed) is some(point) {
        too_few = middle
        spec witness = point
      } else {
        enough = middle
      }
    }

    needed.insert(0, too_few)
    spec witnesses = [witness] + witnesses
    enough = too_few
  }

  needed
}

// Returns a point that meets the first `count` demands, and those at the other positions.
fn sample_of_chosen(range: Range, demands: [Demand], count: Size, others: [Size]) -> Point? {
  claim if result is some(point) {
    range.has(point) and meets_chosen(demands, count, others, point)
  } else {
    every point: Point {
      not (range.has(point) and meets_chosen(demands, count, others, point))
    }
  }

  sample_meeting(range, demands[..count] + others.map(at => demands[at]))
}

pub spec fn is_rising(positions: [Size], from: Int, end: Int) -> Bool {
  every at, position in positions {
    from <= position < end and every before in 0..at { positions[before] < position }
  }
}

pub spec fn meets_chosen(demands: [Demand], count: Int, others: [Size], point: Point) -> Bool {
  meets_others(demands, count, others, -1, point)
}

// The same, apart from the demand at one position.
pub spec fn meets_others(
  demands: [Demand],
  count: Int,
  others: [Size],
  spared: Int,
  point: Point,
) -> Bool {
  every at, demand in demands {
    if at != spared and (at < count or others.has(at)) { demand.holds_at(point) }
  }
}
