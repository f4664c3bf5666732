// Why what's proved of a reason's positions holds of the conditions that a caller is given.

part of arrangement

proof fn a_reason_is_its_positions(
  plane: Arrangement,
  conditions: [Condition],
  demands: [Demand],
  positions: List<Size>,
  reason: [Condition],
) {
  require plane.are_demands_of(conditions, demands), is_drawn_at(conditions, reason, positions)
  claim is_drawn_from(conditions, reason)
  claim every point: Point {
    if plane.meets(reason, point) { meets_chosen(demands, 0, positions, point) }
  }

  claim every spared in 0..reason.size {
    every point: Point {
      if meets_others(demands, 0, positions, positions[spared], point) {
        plane.meets_all_but(reason, spared, point)
      }
    }
  }
}
