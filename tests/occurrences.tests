import arrangement {
  Arrangement, Condition, Fraction, Occurrence, Outcome, Place, Range, Relation, UnknownLabel,
}
import ./helpers {
  Figure, Frame, Row, arrange, arrange_shuffled, conditions_on, labeled, name_of, workshop,
}
import ./model { System, condition_system, expect_sample, has_points, system_of }

fn kind_and_id(place: Place) -> (Str, Int) {
  match place {
    :cell(id) => ("cell", Int(id))
    :edge(id) => ("edge", Int(id))
    :vertex(id) => ("vertex", Int(id))
  }
}

fn listed(plane: Arrangement, range: Range, conditions: [Condition] = []) -> List<Text> {
  found = plane.occurrences(range, conditions).map(each => {
    "{kind_and_id(each.place).0} {name_of(plane, each.place)} {each.sample}"
  })

  found.sorted()
}

test "six places of the workshop have whole points in a small range" {
  plane = workshop()
  (zero, three, four) = (Fraction(0), Fraction(3), Fraction(4))
  expect listed(plane, Range(zero, four, zero, three, is_whole: true)) == [
    "cell <<< (0, 0)",
    "cell >>> (3, 3)",
    "edge <<= (1, 3)",
    "edge <=< (4, 1)",
    "edge >=> (2, 3)",
    "vertex === (3, 2)",
  ]

  with_fractions = listed(plane, Range(zero, four, zero, three))
  expect with_fractions.size == 13 and with_fractions.has("cell <<> (2, 13/5)")
  expect plane.line_count() == 3 and plane.cell_count() == 6
}

test "four places of the workshop are within every limit" {
  (zero, is_whole) = (Fraction(0), each(false, true))
  within: List<Condition> = [("wood", :at_most), ("hours", :at_most), ("space", :at_most)]
  expect listed(workshop(), Range(lowest_x: zero, lowest_y: zero, is_whole: is_whole), within) == [
    "cell <<< (0, 0)",
    if is_whole { "edge <<= (1, 3)" } else { "edge <<= (0, 7/2)" },
    "edge <=< (4, 1)",
    "vertex === (3, 2)",
  ]
}

test "whole points between limits that aren't whole are listed by cell, edge and vertex" {
  plane = workshop()
  range = Range(Fraction(5, 2), Fraction(9, 2), Fraction(1, 2), Fraction(5, 2), is_whole: true)
  found = plane.occurrences(range)
  expect found.map(each => "{name_of(plane, each.place)} {each.sample}")
    == ["<<< (3, 1)", ">>> (4, 2)", "<=< (4, 1)", "=== (3, 2)"]
  expect plane.occurrences(range, [("hours", :equal)]) == found[2..]
}

test "with no lines, the one cell has the whole point that's nearest to 0" {
  plane = Arrangement()
  range = Range(Fraction(-7, 2), Fraction(-3, 2), Fraction(5, 2), Fraction(9), is_whole: true)
  expect listed(plane, range) == ["cell  (-2, 3)"]
  expect plane.outcomes(plane.occurrences(range)[0].place).is_empty()
}

test "a range may be a line, a point or nothing" {
  (one, two, three) = (Fraction(1), Fraction(2), Fraction(3))
  expect listed(workshop(), Range(lowest_y: one, highest_y: one)) == [
    "cell <<< (0, 1)",
    "cell <>< (13/3, 1)",
    "cell >>< (14/3, 1)",
    "cell >>> (6, 1)",
    "edge <=< (4, 1)",
    "edge =>< (9/2, 1)",
    "edge >>= (5, 1)",
  ]

  expect listed(workshop(), Range(lowest_y: two, highest_y: two))
    == ["cell <<< (0, 2)", "cell >>> (4, 2)", "vertex === (3, 2)"]
  expect listed(workshop(), Range(three, three, two, two)) == ["vertex === (3, 2)"]
  expect listed(workshop(), Range(Fraction(1, 3), Fraction(2, 3), is_whole: true)).is_empty()
}

test "a condition on an unknown label is refused, even in a range with no point" {
  range = Range(Fraction(1, 3), Fraction(2, 3), is_whole: each(false, true))
  expect workshop().occurrences(range, [("paint", :less)]) fails UnknownLabel { label: "paint" }
}

test "of two unknown labels, the first is named" {
  unknown: List<Condition> = [("paint", :less), ("glue", :less)]
  expect workshop().occurrences(Range(), unknown) fails UnknownLabel { label: "paint" }
}

test "rules that only a tie can meet occur on an edge" {
  plane = labeled([("cap", 1, 0, 3), ("floor", -2, 0, -6)])
  expect listed(plane, Range(), [("cap", :at_most), ("floor", :at_most)]) == ["edge == (3, 0)"]
}

test "a sliver is listed with its first whole point, however far out" {
  n = 1_000_000_000_000_000_000
  plane = labeled([("low", -1, 1, 0), ("high", -(n + 1), n, 0)])
  expect listed(plane, Range(is_whole: true), [("low", :greater), ("high", :at_most)])
    == ["cell >< ({n + 1}, {n + 2})", "edge >= ({n}, {n + 1})"]
}

// Splits a system by its outcome for each row in turn, and keeps the parts that have points.
fn split(system: System, rows: [Row]) -> Map<List<Outcome>, System> {
  var parts = Map<List<Outcome>, System>()
  if has_points(system) { parts[[]] = system }
  for row in rows {
    for outcomes, part in replace(edit parts, Map()) {
      for (outcome, relation) in [
        (Outcome.less, Relation.less),
        (:equal, :equal),
        (:greater, :greater),
      ] {
        smaller = part + condition_system(row, relation)
        if has_points(smaller) { parts[outcomes + [outcome]] = smaller }
      }
    }
  }

  parts
}

// With more conditions, there's seldom anything to list.
type FewWishes = List<(u8, Relation)> where it.size <= 3

test "each combination of outcomes that can occur is listed once, with its sample" (
  figure: Figure,
  frame: Frame,
  wishes: FewWishes,
) {
  set_time_limit(120s)
  rows = figure.at_each_scale()
  (plane, conditions) = (arrange(rows), conditions_on(rows, wishes))
  parts = split(system_of(rows, frame.range(plane), conditions), rows)
  for is_whole in [false, true] {
    found = plane.occurrences(frame.range(plane, is_whole), conditions)
    expect found.map(each => kind_and_id(each.place)).is_sorted()
    expect found.all(each => plane.locate(each.sample) == each.place)

    samples = Map.of(found, each => (plane.outcomes(each.place), each.sample))
    expect samples.size == found.size and samples.all((outcomes, _) => parts.has(outcomes))
    for outcomes, part in parts { expect_sample(part, is_whole, samples.get(outcomes)) }
  }
}

test "with no limits, every place occurs, and a cell has its usual sample" (figure: Figure) {
  set_time_limit(120s)
  plane = arrange(figure.at_each_scale())
  found = plane.occurrences(Range.unlimited())
  expect found.size == plane.cell_count() + plane.edge_count() + plane.vertex_count()
  expect found[..plane.cell_count()]
    == plane.cells().map(cell => Occurrence { place: :cell(cell.id), sample: cell.sample })
}

test "the order of the lines changes no sample in a range" (
  figure: Figure,
  frame: Frame,
  wishes: FewWishes,
  seed: u64,
) {
  set_time_limit(120s)
  rows = figure.at_each_scale()
  (plane, conditions) = (arrange(rows), conditions_on(rows, wishes))
  range = frame.range(plane, each(false, true))
  expect Set.of(
    arrange_shuffled(rows, seed).occurrences(range, conditions).map(each => each.sample)
  ) == Set.of(plane.occurrences(range, conditions).map(each => each.sample))
}
