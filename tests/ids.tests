import arrangement { Arrangement, CellId, EdgeId, LineId, VertexId }
import sim
import tasks
import ./helpers { arrange }

type Lookup =
  | line
  | vertex
  | edge
  | cell
  | sample
  | decimal_sample
  | side
  | neighbors
  | path_from
  | path_to
  | cell_outcomes
  | edge_outcomes
  | vertex_outcomes

// Passes the last id of its kind, or one that's `beyond` it.
fn look_up(plane: Arrangement, lookup: Lookup, beyond: Int) {
  cell = CellId(plane.cell_count() - 1 + beyond)
  match lookup {
    :line => _ = plane.line(LineId(plane.line_count() - 1 + beyond))
    :vertex => _ = plane.vertex(VertexId(plane.vertex_count() - 1 + beyond))
    :edge => _ = plane.edge(EdgeId(plane.edge_count() - 1 + beyond))
    :cell => _ = plane.cell(cell)
    :sample => _ = plane.sample(cell)
    :decimal_sample => _ = plane.decimal_sample(cell)
    :side => _ = plane.side(cell, "0")
    :neighbors => _ = plane.neighbors(cell)
    :path_from => _ = plane.path(cell, CellId(0))
    :path_to => _ = plane.path(CellId(0), cell)
    :cell_outcomes => _ = plane.outcomes(:cell(cell))
    :edge_outcomes => _ = plane.outcomes(:edge(EdgeId(plane.edge_count() - 1 + beyond)))
    :vertex_outcomes => _ = plane.outcomes(:vertex(VertexId(plane.vertex_count() - 1 + beyond)))
  }
}

test "an id that's out of range panics, and isn't taken for another" {
  (plane, lookup) = (arrange([(1, 0, 0), (0, 1, 0), (1, 1, 1)]), each(Lookup.all))
  expect look_up(plane, lookup, 0) succeeds

  sim.allow_panics(1)
  expect tasks.isolated(() => look_up(plane, lookup, 1)) fails tasks.StopReport { .. }
}
