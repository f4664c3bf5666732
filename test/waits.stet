// Checks that calls take no longer than they should, at sizes where a slow way would show.

import arrangement { Arrangement, Condition, Fraction, Occurrence, Place, Point, Range }
import random
import ./common { Kind, around, check, draw, draw_lines, one_by_one, square, time_of }

const kinds: List<Kind> = [
  :far_flung,
  :forty_bit,
  :crowded_and_walled,
  :tight_tangents,
  :two_way_pencil,
  :close_parallel,
]

fn check_time(what: Str, time: Duration, limit: Duration) {
  Console.print("{what}: {time}")
  check(time < limit, "{what} would take under {limit}, and not {time}")
}

// Returns what occurs for whole x and y that are no further from 0 than `reach`.
fn ask(
  plane: Arrangement,
  reach: Int,
  conditions: [Condition],
  limit: Duration,
) -> List<Occurrence> {
  (low, high) = (Fraction(-reach), Fraction(reach))
  range = square(low, high, is_whole: true)
  var found = List<Occurrence>()
  time = time_of(() => { found = plane.occurrences(range, conditions) })
  check_time("whole x and y from {low} to {high} among {plane.line_count()} lines", time, limit)
  found
}

// Returns the samples of the cells, and then those of the edges.
fn samples(found: [Occurrence]) -> (List<Text>, List<Text>) {
  check(not found.any(each => each.place is :vertex(_)), "no vertex occurs")
  (
    found.filter(each => each.place is :cell(_)).map(each => "{each.sample}"),
    found.filter(each => each.place is :edge(_)).map(each => "{each.sample}"),
  )
}

fn check_whole_points_among_tangents(edit rng: random.Rng, count: Int, cell_count: Int) {
  plane = draw_lines(edit rng, :tight_tangents, count)
  (cells, edges) = samples(ask(plane, 1, [], 500ms))
  check(cells == ["(1, -1)", "(-1, -1)", "(0, 1)"], "three cells occur")
  check(edges == ["(-1, 1)", "(-1, 0)", "(0, 0)", "(0, -1)", "(1, 0)"], "five edges occur")

  // The middle line is y = 0, and is greater below.
  (low_cells, low_edges) = samples(ask(plane, 1, [("{count / 2}", :greater)], 500ms))
  check(low_cells == ["(1, -1)", "(-1, -1)"] and low_edges == ["(0, -1)"], "three are below y = 0")

  (more_cells, more_edges) = samples(ask(plane, 10, [], 1s))
  check(more_cells.size == cell_count and more_edges.size == 5, "more occur from -10 to 10")
}

// Whatever the lines, the range's shape and the conditions, few points take about as long as
// finding each of them.
fn check_few_points(edit rng: random.Rng, kind: Kind) {
  center = if rng.below(2) == 0 { 0 } else { draw(edit rng, 1_000_000) }
  plane = draw_lines(edit rng, kind, 600, center)

  // Conditions are drawn from those that the middle point meets, so that something occurs.
  middle = Point { x: Fraction(center), y: Fraction(-center) }
  allowing =
    plane.rules.keys().filter(label => plane.rules[label].equation.side_of(middle) != :greater)
  for (across, up) in [(0, 0), (1, 1), (0, 50), (50, 1), (2 + rng.below(20), 2 + rng.below(20))] {
    // The limits are a third past the outermost points.
    range = Range(
      Fraction(3 * (center - across) - 1, 3),
      Fraction(3 * (center + across) + 1, 3),
      Fraction(3 * (-center - up) - 1, 3),
      Fraction(3 * (-center + up) + 1, 3),
      is_whole: true,
    )

    (xs, ys) = (around(center, across), around(-center, up))
    for count in [0, 2, 1000] {
      labels = [allowing[rng.below(allowing.size)], allowing[rng.below(allowing.size)]]
      conditions = List<Condition>.filled_by(count, at => (labels[at % 2], :at_most))
      var expected = Map<Place, Point>(), found = List<Occurrence>()
      plain = time_of(() => { expected = one_by_one(plane, xs, ys, conditions) })
      time = time_of(() => { found = plane.occurrences(range, conditions) })

      what = "{kind.name}, {xs.size} by {ys.size} points, {count} conditions"
      check(found.size == expected.size, "each place is listed once: {what}")
      check(found.all(each => expected.get(each.place) == each.sample), "samples are right: {what}")
      check_time(what, time, plain * 10 + 50ms)
    }
  }
}

// However many points a range has, few places take about as long as they do with fractions.
fn check_few_places(edit rng: random.Rng, kind: Kind) {
  plane = draw_lines(edit rng, kind, 20)
  for reach in [10, 100, 1000, 1_000_000, Int.max_value()] {
    (low, high) = (Fraction(-reach), Fraction(reach))
    plain = time_of(() => { _ = plane.occurrences(square(low, high)) })
    time = time_of(() => { _ = plane.occurrences(square(low, high, is_whole: true)) })
    check_time("{kind.name}, 20 lines, whole x and y up to {reach}", time, plain * 10 + 50ms)
  }
}

fn check_ratios() {
  var plane = Arrangement()
  time = time_of(() => {
    plane = Arrangement()
    for i in 1..=50_020 { plane.add("{i}", 7919 * i % 50_021, -1000, 0) }
  })

  counts = (plane.vertex_count(), plane.edge_count(), plane.cell_count())
  check(counts == (1, 100_040, 100_040), "lines through one point make one vertex")
  check_time("adding 50,020 lines through (0, 0)", time, 2s)
}

type Order = rising | falling | outward | inward | shuffled

// Returns the numbers from -half to half.
fn in_order(edit rng: random.Rng, order: Order, half: Int) -> List<Int> {
  var numbers = List.filled_by(2 * half + 1, at => at - half)
  match order {
    :rising => {}
    :falling => numbers.reverse()
    :outward => numbers.sort_by(n => n.abs())
    :inward => numbers.sort_by(n => -n.abs())
    :shuffled => rng.shuffle(edit numbers)
  }

  numbers
}

// Wherever the point is, and whatever the order, lines through it take about as long to add as
// parallel ones. Both sets are added after the same few other lines.
fn check_lines_through_a_point(edit rng: random.Rng, order: Order, other_count: Int) {
  others = draw_lines(edit rng, :far_flung, other_count)
  numbers = in_order(edit rng, order, 10_000)
  plain = time_of(() => {
    var plane = copy others
    for n in numbers { plane.add("at {n}", 1, 1, n) }
  })

  // The point is (x / scale, y / scale). The line for 0 is vertical, with the steepest beside it.
  (x, y, scale) = (draw(edit rng, 1 << 40), draw(edit rng, 1 << 40), 1 + rng.below(1 << 40))
  var plane = Arrangement()
  time = time_of(() => {
    plane = copy others
    for n in numbers { plane.add("at {n}", 100 * scale, n * scale, 100 * x + n * y) }
  })

  what = "adding {numbers.size} lines through a point, {order.name}, after {other_count} others"
  point = Point { x: Fraction(x, scale), y: Fraction(y, scale) }
  check(
    plane.locate(point) is :vertex(id) and plane.vertex(id).lines.size == numbers.size,
    "one vertex has every line: {what}",
  )

  check_time(what, time, plain * 10 + 50ms)
}

fn main() {
  var rng = random.new(1)
  for kind in kinds {
    check_few_points(edit rng, kind)
    check_few_places(edit rng, kind)
  }

  for order in Order.all {
    for other_count in [0, 3] { check_lines_through_a_point(edit rng, order, other_count) }
  }

  check_whole_points_among_tangents(edit rng, 1000, 290)
  check_whole_points_among_tangents(edit rng, 3000, 302)
  check_ratios()
}
