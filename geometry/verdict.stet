// Whether conditions can occur together in a range, and if not, which of them are to blame.

import ./equation { Equation, Point }
import ./range { Range }
import ./region { Relation }

// What a condition asks of a point, once its label has been looked up.
pub data Demand { equation: Equation, relation: Relation }

pub fn Demand.is_met_at(self, point: Point) -> Bool {
  match @equation.side_of(point) {
    some(:less) => @relation is :less | :at_most
    none => @relation is :at_most | :equal | :at_least
    some(:greater) => @relation is :at_least | :greater
  }
}

// Returns the simplest point of the range that meets every demand, or none if there's no such
// point.
pub fn sample_meeting(range: Range, demands: [Demand]) -> Point? {
  var region = range.region()
  for demand in demands { region.keep(demand.equation, demand.relation) }
  range.sample_of(region)
}

// Given demands that can't be met together, returns the positions of some that still can't, but
// could without any one of them.
//
// The demand that first makes a list impossible is needed, and those after it aren't. That's found
// by bisection, and then the same is asked of those before it. In the plane, no more than three are
// ever needed, or four for whole points.
pub fn find_reason(range: Range, demands: [Demand]) -> List<Size> {
  // The first `enough` demands and those that are `needed` can't be met together.
  var needed = List<Size>(), enough = demands.size
  while can_meet(range, demands, 0, needed) {
    decreases enough

    var too_few = 0
    while enough - too_few > 1 {
      decreases enough - too_few

      middle = (too_few + enough) / 2
      if can_meet(range, demands, middle, needed) { too_few = middle } else { enough = middle }
    }

    needed.insert(0, too_few)
    enough = too_few
  }

  needed
}

// Whether the first `count` demands can be met along with those at the other positions.
fn can_meet(range: Range, demands: [Demand], count: Size, others: [Size]) -> Bool {
  sample_meeting(range, demands[..count] + others.map(at => demands[at])) is not none
}
