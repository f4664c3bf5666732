// Why a step to a neighbor changes the sides that it should.

part of arrangement

// Points within neighboring cells, such as their samples, are on different sides of each rule on
// the line between them.
pub proof fn a_step_changes_sides(
  plane: Arrangement,
  cell: CellId,
  step: Step,
  rule: Rule,
  here: Point,
  there: Point,
) {
  require plane.is_step_from(cell, step), plane.rules.values().has(rule), rule.line == step.line
  require plane.is_within(cell, here), plane.is_within(step.cell, there)
  claim side_by_sign(rule.equation.excess(here)) != side_by_sign(rule.equation.excess(there))

  spec is_going_down = plane.mesh.edges[step.edge].above == cell
  spec above = if is_going_down { here } else { there }
  spec below = if is_going_down { there } else { here }
  prove plane.mesh.is_left_of(Half { edge: step.edge, is_forward: true }, above)
  prove plane.mesh.is_left_of(Half { edge: step.edge, is_forward: false }, below)
  equation.line_separates(plane.mesh.lines[step.line].equation, rule.equation, above, below)
}
