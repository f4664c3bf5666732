import arrangement { CellId, EdgeId, Outcome, Point, Side, UnknownLabel, VertexId }
import ./helpers { Figure, Row, arrange, labeled, point_inside, workshop }
import ./model { condition_system, is_met_at }

test "outcomes that contradict each other have no cell" {
  plane = arrange([(1, 0, 0), (0, 1, 0), (1, 1, 0), (-1, 0, 0)])
  expect plane.cells_where([("0", :less), ("1", :less), ("2", :greater)]).is_empty()
  expect plane.cells_where([("0", :less), ("3", :less)]).is_empty()
  expect plane.cells_where([("0", :less), ("0", :greater)]).is_empty()
  expect plane.cells_where([("0", :less), ("3", :greater)]).size == 3
  expect plane.cells_where([]).size == 6
}

test "a misspelled label is refused, and not taken to be impossible" {
  plane = arrange([(1, 0, 0)])
  expect plane.cells_where([("zero", :less)]) fails UnknownLabel { label: "zero" }
  expect plane.side(CellId(0), "zero") fails UnknownLabel { label: "zero" }
}

test "of two unknown labels, a search names the first" {
  unknown: List<(Str, Side)> = [("paint", :less), ("glue", :less)]
  expect workshop().cells_where(unknown) fails UnknownLabel { label: "paint" }
}

type Picks = List<(u8, Side)> where it.size <= 4

test "a search finds the cells whose patterns match" (figure: Figure, picks: Picks) {
  rows = figure.at_each_scale()
  if rows.is_empty() { return }

  plane = arrange(rows)
  labels = plane.rules.keys()
  wanted = picks.map(((pick, side)) => (Int(pick) % rows.size, side))
  matching = plane.cells().filter(cell => wanted.all(((at, side)) => cell.sides[at] == side))
  outcomes = wanted.map(((at, side)) => (labels[at][..], side))
  expect plane.cells_where(outcomes) == matching.map(cell => cell.id)
  for cell in matching {
    for (label, side) in outcomes { expect plane.side(cell.id, label) == side }
  }
}

test "an edge or a vertex is equal for each label on its lines" {
  expect workshop().outcomes(:vertex(VertexId(0))) == [:equal, :equal, :equal]
  expect arrange([]).outcomes(:cell(CellId(0))).is_empty()

  plane = labeled([("cap", 1, 0, 3), ("far", 1, 0, 9), ("floor", -2, 0, -6)])
  expect plane.outcomes(:edge(EdgeId(0))) == [:equal, :less, :equal]
  expect plane.outcomes(:edge(EdgeId(1))) == [:greater, :equal, :less]
}

fn outcomes_at(rows: [Row], point: Point) -> List<Outcome> {
  rows.map(row => {
    if is_met_at(condition_system(row, :less), point) { return Outcome.less }
    if is_met_at(condition_system(row, :equal), point) { :equal } else { :greater }
  })
}

test "a place has the outcomes of a point in it" (figure: Figure) {
  set_time_limit(120s)
  rows = figure.at_each_scale()
  plane = arrange(rows)
  for cell in plane.cells() {
    expect plane.outcomes(:cell(cell.id)) == outcomes_at(rows, cell.sample)
  }

  for edge in plane.edges() {
    expect plane.outcomes(:edge(edge.id)) == outcomes_at(rows, point_inside(plane, edge))
  }

  for vertex in plane.vertices() {
    expect plane.outcomes(:vertex(vertex.id)) == outcomes_at(rows, vertex.point)
  }
}
