// Which outcomes can occur together, anywhere or in a range, and if they can't, why not.

part of arrangement

// How a·x + b·y compares with c, all over a cell, an edge or a vertex.
pub type Outcome = less | equal | greater

// A label, and how the left side of that label's own equation has to compare with the right.
pub type Condition = (Text, Relation)

// Either the sample of the points that meet some conditions, or the reason why there are none.
pub type Verdict = possible(Point) | impossible(List<Condition>)

// Returns the cells that are on all these sides, in order of id. If there are none, these outcomes
// can't occur together.
pub fn Arrangement.cells_where(self, outcomes: [(Str, Side)]) -> List<CellId> fails UnknownLabel {
  claim fails == outcomes.any(((label, _)) => not @rules.has(label))

  demands = outcomes.map(((label, side)) => {
    @demand(label, if side == :less { :less } else { :greater })
  })

  walk.cells_meeting(@mesh, demands)
}

// Returns each place that has points in the range that meet every condition, with the simplest of
// those points. The cells come first, then the edges and then the vertices, each in order of id.
pub fn Arrangement.occurrences(self, range: Range, conditions: [Condition] = []) -> List<Occurrence>
    fails UnknownLabel {
  claim fails == conditions.any(((label, _)) => not @rules.has(label))
  claim if succeeds {
    every each in result {
      range.has(each.sample)
        and is_in_place(@mesh, each.place, each.sample)
        and @meets(conditions, each.sample)
    }
  }

  claim if succeeds {
    every at in 1..result.size { is_in_order(result[at - 1].place, result[at].place) }
  }

  find_occurrences(@mesh, range, @demands(conditions))
}

// Returns a place's outcome for each rule, in the order in which they were added.
pub fn Arrangement.outcomes(self, place: Place) -> List<Outcome> {
  claim any point: Point {
    is_in_place(@mesh, place, point) and @are_outcomes_at(result, point)
  }

  point = sample_in(@mesh, ranges.Range.unlimited(), place) else panic("a place has a point")
  outcomes = @rules.map((_, rule) => outcome_at(rule.equation, point))
  prove @are_outcomes_at(outcomes, point)
  outcomes
}

// Returns the simplest point of the range that meets every condition. If there's none, the reason
// is some of the conditions, in the order given, that can't occur together in the range, but could
// without any one of them. It's empty if the range itself has no point.
pub fn Arrangement.verdict(self, range: Range, conditions: [Condition]) -> Verdict
    fails UnknownLabel {
  claim fails == conditions.any(((label, _)) => not @rules.has(label))
  claim if succeeds and result is :possible(sample) {
    range.has(sample) and @meets(conditions, sample)
  }

  // No point is missed, and no whole point is simpler than the sample.
  claim every point: Point {
    if succeeds and range.has(point) and @meets(conditions, point) {
      result is :possible(sample) and (not range.is_whole or is_no_later(sample, point))
    }
  }

  claim if succeeds and result is :impossible(reason) {
    is_drawn_from(conditions, reason)
      and every point: Point { not (range.has(point) and @meets(reason, point)) }
      and every spared in 0..reason.size {
        any point: Point { range.has(point) and @meets_all_but(reason, spared, point) }
      }
  }

  demands = @demands(conditions)
  if sample_meeting(range, demands) is some(sample) { return :possible(sample) }

  positions = find_reason(range, demands)
  reason = positions.map(at => conditions[at])
  proof a_reason_is_its_positions(self, conditions, demands, positions, reason)
  :impossible(reason)
}

// ---- The terms that the claims use ----

// Whether the point has the given outcome for each rule, in exact arithmetic.
pub spec fn Arrangement.are_outcomes_at(self, outcomes: [Outcome], point: Point) -> Bool {
  outcomes.size == @rules.size and every at, rule in @rules.values() {
    match outcomes[at] {
      :less => rule.equation.excess(point) < 0
      :equal => rule.equation.excess(point) == 0
      :greater => rule.equation.excess(point) > 0
    }
  }
}

// Whether the point meets each condition, by its label's own equation, in exact arithmetic.
pub spec fn Arrangement.meets(self, conditions: [Condition], point: Point) -> Bool {
  @meets_all_but(conditions, -1, point)
}

// The same, apart from the condition at one position.
pub spec fn Arrangement.meets_all_but(
  self,
  conditions: [Condition],
  spared: Int,
  point: Point,
) -> Bool {
  every at, (label, relation) in conditions {
    at == spared or (@rules.get(label) is some(rule) and relation.fits(rule.equation.excess(point)))
  }
}

// Whether the reason is some of the conditions, in their order.
pub spec fn is_drawn_from(conditions: [Condition], reason: [Condition]) -> Bool {
  any positions: List<Size> { is_drawn_at(conditions, reason, positions) }
}

pub spec fn is_drawn_at(conditions: [Condition], reason: [Condition], positions: [Size]) -> Bool {
  positions.size == reason.size
    and is_rising(positions, 0, conditions.size)
    and every at, position in positions { reason[at] == conditions[position] }
}

// ---- Private helpers ----

fn Arrangement.demands(self, conditions: [Condition]) -> List<Demand> {
  claim fails == conditions.any(((label, _)) => not @rules.has(label))
  claim if succeeds { @are_demands_of(conditions, result) }
  claim every point: Point {
    if succeeds { meets_all(result, point) == @meets(conditions, point) }
  }

  conditions.map(((label, relation)) => @demand(label, relation))
}

// Whether each demand is the condition at its position, with the label looked up.
spec fn Arrangement.are_demands_of(self, conditions: [Condition], demands: [Demand]) -> Bool {
  demands.size == conditions.size and every at, (label, relation) in conditions {
    @rules.get(label) is some(rule)
      and demands[at] == Demand { line: rule.line, equation: rule.equation, relation }
  }
}

fn Arrangement.demand(self, label: Str, relation: Relation) -> Demand {
  Rule { line, equation } = @rule(label)
  Demand { line, equation, relation }
}

fn outcome_at(line: Equation, point: Point) -> Outcome {
  match line.side_of(point) {
    some(:less) => :less
    none => :equal
    some(:greater) => :greater
  }
}
