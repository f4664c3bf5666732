// Where a point is, and the ways from one cell to another.

part of arrangement

// A move across one edge, into `cell`.
pub data Step { edge: EdgeId, line: LineId, cell: CellId }

// Returns the cell, edge or vertex that a point is in.
pub fn Arrangement.locate(self, point: Point) -> Place {
  claim if result is :cell(id) { @is_within(id, point) }
  claim if result is :edge(id) { @mesh.is_on_edge(id, point) }
  claim if result is :vertex(id) { @mesh.point(id) == point }

  walk.locate(@mesh, point)
}

// Returns a step across each of a cell's edges, in the order of its `edges`.
pub fn Arrangement.neighbors(self, id: CellId) -> List<Step> {
  claim every step in result { @is_step_from(id, step) }
  claim every edge: EdgeId {
    if @touches(id, edge) {
      any step in result { step.edge == edge }
    }
  }

  @mesh.boundary(id).map(half => @step_across(half))
}

// Returns a shortest way from one cell to another. It crosses each line between them once, and no
// other.
pub fn Arrangement.path(self, start: CellId, goal: CellId) -> List<Step> {
  claim every at, step in result {
    @is_step_from(if at == 0 { start } else { result[at - 1].cell }, step)
  }

  claim (result.last()?.cell else start) == goal

  // Each step is to the goal's side of its line, and no such step is left at the end.
  claim every step in result { @leads_toward(step, @sample(goal)) }
  claim every step: Step {
    if @is_step_from(result.last()?.cell else start, step) {
      not @leads_toward(step, @sample(goal))
    }
  }

  steps = walk.walk_toward(@mesh, start, @sample(goal)).map(half => @step_across(half))
  if (steps.last()?.cell else start) != goal { panic("a sample is in no cell but its own") }
  steps
}

// ---- The terms that the claims use ----

// Whether a step goes across one of this cell's edges, into the cell on its other side.
pub spec fn Arrangement.is_step_from(self, cell: CellId, step: Step) -> Bool {
  @mesh.edges.get(Int(step.edge)) is some(edge)
    and edge.line == step.line
    and ((edge.above == cell and edge.below == step.cell)
      or (edge.below == cell and edge.above == step.cell))
}

// Whether a step arrives on the side of its edge that the point is on.
pub spec fn Arrangement.leads_toward(self, step: Step, point: Point) -> Bool {
  any half in [
    Half { edge: step.edge, is_forward: true },
    Half { edge: step.edge, is_forward: false },
  ] {
    @mesh.has_on_left(half, Int(step.cell)) and @mesh.is_left_of(half, point)
  }
}

// ---- Private helpers ----

fn Arrangement.step_across(self, half: Half) -> Step {
  Step { edge: half.edge, line: @mesh.line_of(half.edge), cell: @mesh.cell_of(half.twin()) }
}
