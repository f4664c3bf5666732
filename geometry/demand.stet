// What a condition asks of a point, once its label has been looked up.

import ./equation { Equation, Point, Side }
import ./mesh { LineId }
import ./region { Relation }

// The equation is the label's own, which may be any multiple of its line's.
pub data Demand { line: LineId, equation: Equation, relation: Relation }

pub spec fn Demand.holds_at(self, point: Point) -> Bool { @relation.fits(@equation.excess(point)) }

pub spec fn meets_all(demands: [Demand], point: Point) -> Bool {
  every demand in demands { demand.holds_at(point) }
}

pub fn Demand.is_met_at(self, point: Point) -> Bool {
  claim result == @holds_at(point)

  @is_met_on(@equation.side_of(point))
}

// Whether it's met on this side of its equation, where none is the line itself.
pub fn Demand.is_met_on(self, side: Side?) -> Bool {
  match side {
    some(:less) => @relation is :less | :at_most
    none => @relation is :at_most | :equal | :at_least
    some(:greater) => @relation is :at_least | :greater
  }
}
