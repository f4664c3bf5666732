import arrangement { Arrangement, Counting, EdgeId, Fraction, Piece, Point, Range }
import ./helpers { Figure, Frame, arrange, labeled }

fn triangle() -> Arrangement {
  labeled([("up", -1, 1, 0), ("down", 1, 1, 4), ("flat", 0, 1, 1)])
}

fn route(plane: Arrangement, chain: List<Piece>?) -> List<Text> {
  (chain else []).map(piece => {
    label = plane.line(piece.line).labels[0]
    "{label} from {end_text(piece.start)} to {end_text(piece.end)} along {piece.edges.size}"
  })
}

fn end_text(end: Point?) -> Text {
  if end is some(point) { "{point}" } else { "infinity" }
}

test "a median starts and ends at the limits on x, whatever the rest of the range" {
  (plane, y, is_whole) = (triangle(), each(none, some(Fraction(9))), each(false, true))
  expect route(plane, plane.median_in(Range(Fraction(1, 2), Fraction(2), y, y, is_whole)))
    == ["flat from (1/2, 1) to (1, 1) along 1", "up from (1, 1) to (2, 2) along 1"]
  expect route(plane, plane.median_in(Range(Fraction(2), Fraction(2), y, y, is_whole)))
    == ["down from (2, 2) to (2, 2) along 0"]
  expect route(plane, plane.median_in(Range(Fraction(5, 2), none, y, y, is_whole)))
    == ["down from (5/2, 3/2) to (3, 1) along 1", "flat from (3, 1) to infinity along 1"]
}

test "a cut median can count each label on a line" {
  plane = arrange([(-1, 1, 0), (1, 1, 4), (0, 1, 1), (0, 2, 2), (0, -1, -1)])
  range = Range(Fraction(0), Fraction(4))
  expect route(plane, plane.median_in(range)) == [
    "2 from (0, 1) to (1, 1) along 1",
    "0 from (1, 1) to (2, 2) along 1",
    "1 from (2, 2) to (3, 1) along 1",
    "2 from (3, 1) to (4, 1) along 1",
  ]

  expect route(plane, plane.median_in(range, counting: :labels))
    == ["2 from (0, 1) to (4, 1) along 3"]
}

test "a rank that has no level has none in any range" (frame: Frame, is_whole: Bool) {
  plane = triangle()
  expect plane.level_in(frame.range(plane, is_whole), each(0, 4)) is none
  expect arrange([(1, 0, 0)]).median_in(frame.range(plane, is_whole)) is none
}

test "a piece keeps just the edges that it runs along" {
  plane = arrange([(0, 1, 0), (1, 0, 1), (1, 0, 2), (1, 0, 3)])
  expect route(plane, plane.level_in(Range(Fraction(1), Fraction(3)), 1))
    == ["0 from (1, 0) to (3, 0) along 2"]
  expect route(plane, plane.level_in(Range(highest_x: Fraction(1)), 1))
    == ["0 from infinity to (1, 0) along 1"]
  expect route(plane, plane.level_in(Range(Fraction(3, 2), Fraction(3, 2)), 1))
    == ["0 from (3/2, 0) to (3/2, 0) along 0"]
}

// Whether one x is left of another. The first is none at the far left, and the second at the right.
fn is_before(left: Fraction?, right: Fraction?) -> Bool {
  left is not some(low) or right is not some(high) or low.is_less_than(high)
}

fn runs_along(plane: Arrangement, range: Range, id: EdgeId) -> Bool {
  edge = plane.edge(id)
  is_before(range.lowest_x, range.highest_x)
    and is_before(range.lowest_x, edge.end.map(end => plane.vertex(end).point.x))
    and is_before(edge.start.map(start => plane.vertex(start).point.x), range.highest_x)
}

test "a cut level is the part of the whole one that's between the limits" (
  figure: Figure,
  frame: Frame,
  counting: Counting,
) {
  set_time_limit(120s)
  plane = arrange(figure.at_each_scale())
  (range, count) = (frame.range(plane), plane.rank_count(counting))
  expect plane.median_in(range, counting) == plane.level_in(range, count - count / 2, counting)
  for k in 1..=count {
    (whole, pieces) = (try plane.level(k, counting), try plane.level_in(range, k, counting))
    expect pieces[0].start?.x == range.lowest_x and (try pieces.last()).end?.x == range.highest_x
    expect pieces.flat_map(piece => piece.edges)
      == whole.flat_map(piece => piece.edges).filter(id => runs_along(plane, range, id))

    for at, piece in pieces {
      expect at == 0 or (piece.start == pieces[at - 1].end and piece.line != pieces[at - 1].line)
      expect piece.edges.all(id => plane.edge(id).line == piece.line)
      for end in [piece.start, piece.end] {
        if end is some(point) {
          expect plane.line(piece.line).equation.side_of(point) is none
        }
      }
    }

    if is_before(range.lowest_x, range.highest_x) {
      expect pieces.all(piece => is_before(piece.start?.x, piece.end?.x) and piece.edges.size > 0)
    } else {
      onward = try whole.last_where(piece => {
        piece.start is none or not is_before(range.lowest_x, piece.start?.x)
      })

      expect pieces.map(piece => piece.line) == [onward.line]
    }
  }
}
