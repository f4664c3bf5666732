// Checks that calls take no longer than they should, at sizes where a slow way would show.

import arrangement { Arrangement, Condition, Fraction, Occurrence, Range }

// Returns the least time of a few tries, since the machine may be busy during one.
fn time_of<E>(work: fn() fails E) -> Duration fails E {
  var least = 24h
  for _ in 0..3 {
    start = Clock.monotonic()
    work()
    least = min(least, Clock.monotonic() - start)
    if least > 5s { break }
  }

  least
}

fn check(holds: Bool, what: Str) {
  if not holds { panic("expected that {what}") }
}

fn check_time(what: Str, time: Duration, limit: Duration) {
  Console.print("{what}: {time}")
  check(time < limit, "{what} would take under {limit}, and not {time}")
}

// These all cross each other between x = -1 and x = 1, and y = -1 and y = 1.
fn tangents(half: Int) -> Arrangement {
  var plane = Arrangement()
  for k in -half..half { plane.add("{k}", 2 * half * k, -half * half, k * k) }
  plane
}

// Returns what occurs for whole x and y that are no further from 0 than `reach`.
fn ask(
  plane: Arrangement,
  reach: Int,
  conditions: [Condition],
  limit: Duration,
) -> List<Occurrence> {
  (low, high) = (Fraction(-reach), Fraction(reach))
  range = Range(low, high, low, high, is_whole: true)
  var found = List<Occurrence>()
  time = time_of(() => { found = plane.occurrences(range, conditions) })
  check_time("whole x and y from {low} to {high} among {plane.line_count()} lines", time, limit)
  found
}

// Returns the samples of the cells, and then those of the edges.
fn samples(found: [Occurrence]) -> (List<Text>, List<Text>) {
  check(not found.any(each => each.place is :vertex(_)), "no vertex occurs")
  (
    found.filter(each => each.place is :cell(_)).map(each => "{each.sample}"),
    found.filter(each => each.place is :edge(_)).map(each => "{each.sample}"),
  )
}

fn check_whole_points_among_tangents(half: Int, cell_count: Int) {
  plane = tangents(half)
  (cells, edges) = samples(ask(plane, 1, [], 500ms))
  check(cells == ["(1, -1)", "(-1, -1)", "(0, 1)"], "three cells occur")
  check(edges == ["(-1, 1)", "(-1, 0)", "(0, 0)", "(0, -1)", "(1, 0)"], "five edges occur")

  (low_cells, low_edges) = samples(ask(plane, 1, [("0", :greater)], 500ms))
  check(low_cells == ["(1, -1)", "(-1, -1)"] and low_edges == ["(0, -1)"], "three are below y = 0")

  (more_cells, more_edges) = samples(ask(plane, 10, [], 1s))
  check(more_cells.size == cell_count and more_edges.size == 5, "more occur from -10 to 10")
}

fn main() {
  check_whole_points_among_tangents(500, 290)
  check_whole_points_among_tangents(1500, 302)
}
