import arrangement { CellId, Side, UnknownLabel }
import ./helpers { Figure, arrange, workshop }

test "outcomes that contradict each other have no cell" {
  plane = arrange([(1, 0, 0), (0, 1, 0), (1, 1, 0), (-1, 0, 0)])
  expect plane.cells_where([("0", :less), ("1", :less), ("2", :greater)]).is_empty()
  expect plane.cells_where([("0", :less), ("3", :less)]).is_empty()
  expect plane.cells_where([("0", :less), ("0", :greater)]).is_empty()
  expect plane.cells_where([("0", :less), ("3", :greater)]).size == 3
  expect plane.cells_where([]).size == 6
}

test "a misspelled label is refused, and not taken to be impossible" {
  plane = arrange([(1, 0, 0)])
  expect plane.cells_where([("zero", :less)]) fails UnknownLabel { label: "zero" }
  expect plane.side(CellId(0), "zero") fails UnknownLabel { label: "zero" }
}

test "of two unknown labels, a search names the first" {
  unknown: List<(Str, Side)> = [("paint", :less), ("glue", :less)]
  expect workshop().cells_where(unknown) fails UnknownLabel { label: "paint" }
}

type Picks = List<(u8, Side)> where it.size <= 4

test "a search finds the cells whose patterns match" (figure: Figure, picks: Picks) {
  rows = figure.at_each_scale()
  if rows.is_empty() { return }

  plane = arrange(rows)
  labels = plane.rules.keys()
  wanted = picks.map(((pick, side)) => (Int(pick) % rows.size, side))
  matching = plane.cells().filter(cell => wanted.all(((at, side)) => cell.sides[at] == side))
  outcomes = wanted.map(((at, side)) => (labels[at][..], side))
  expect plane.cells_where(outcomes) == matching.map(cell => cell.id)
  for cell in matching {
    for (label, side) in outcomes { expect plane.side(cell.id, label) == side }
  }
}
