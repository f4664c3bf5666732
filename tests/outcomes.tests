import arrangement { CellId, EdgeId, Outcome, Point, VertexId }
import ./helpers { Figure, Row, arrange, labeled, point_inside, workshop }
import ./model { condition_system, is_met_at }

test "an edge or a vertex is equal for each label on its lines" {
  expect workshop().outcomes(:vertex(VertexId(0))) == [:equal, :equal, :equal]
  expect arrange([]).outcomes(:cell(CellId(0))).is_empty()

  plane = labeled([("cap", 1, 0, 3), ("far", 1, 0, 9), ("floor", -2, 0, -6)])
  expect plane.outcomes(:edge(EdgeId(0))) == [:equal, :less, :equal]
  expect plane.outcomes(:edge(EdgeId(1))) == [:greater, :equal, :less]
}

fn outcomes_at(rows: [Row], point: Point) -> List<Outcome> {
  rows.map(row => {
    if is_met_at(condition_system(row, :less), point) { return Outcome.less }
    if is_met_at(condition_system(row, :equal), point) { :equal } else { :greater }
  })
}

test "a place has the outcomes of a point in it" (figure: Figure) {
  set_time_limit(120s)
  rows = figure.at_each_scale()
  plane = arrange(rows)
  for cell in plane.cells() {
    expect plane.outcomes(:cell(cell.id)) == outcomes_at(rows, cell.sample)
  }

  for edge in plane.edges() {
    expect plane.outcomes(:edge(edge.id)) == outcomes_at(rows, point_inside(plane, edge))
  }

  for vertex in plane.vertices() {
    expect plane.outcomes(:vertex(vertex.id)) == outcomes_at(rows, vertex.point)
  }
}
