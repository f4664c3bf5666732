// Traces the kth lowest line from left to right.

import ./equation { Point }
import ./fraction { Fraction }
import ./mesh { EdgeId, LineId, Mesh }
import ./range { Range }

// A straight stretch of a chain, along these edges of one line. An end that's none is at infinity.
pub data Piece { line: LineId, start: Point?, end: Point?, edges: List<EdgeId> }

// Whether the pieces run from one x to another, each taking over where another line's ends. An x
// that's none is at infinity.
pub spec fn is_chain_between(pieces: [Piece], from: Fraction?, to: Fraction?) -> Bool {
  pieces.size > 0
    and identical(pieces[0].start?.x, from)
    and identical(pieces[pieces.size - 1].end?.x, to)
    and every at in 1..pieces.size {
      pieces[at].start is not none
        and identical(pieces[at].start, pieces[at - 1].end)
        and pieces[at].line != pieces[at - 1].line
    }
}

pub spec fn is_chain(pieces: [Piece]) -> Bool { is_chain_between(pieces, none, none) }

// Whether each piece is on a line that isn't vertical, and its ends are points of that line.
pub spec fn is_along_lines(mesh: Mesh, pieces: [Piece]) -> Bool {
  every piece in pieces {
    mesh.lines.get(Int(piece.line)) is some(line)
      and line.equation.b != 0
      and (piece.start is not some(start) or line.equation.excess(start) == 0)
      and (piece.end is not some(end) or line.equation.excess(end) == 0)
  }
}

// Returns the chain of a rank, where the lowest is 1, or none if there's no such rank. `weight`
// says how many ranks a line takes up, and has to be 0 for a vertical one.
pub fn trace_level(mesh: Mesh, rank: Int, weight: fn(LineId) -> Size) -> List<Piece>? {
  proved require every line: LineId {
    if mesh.lines.get(Int(line)) is some(each) and each.equation.b == 0 { weight(line) == 0 }
  }

  claim (result is not none) == (1 <= rank <= mesh.far_left.sum(line => weight(line)))
  claim if result is some(pieces) { is_chain(pieces) and is_along_lines(mesh, pieces) }

  if rank < 1 { return none }

  // `depth` is the rank that's wanted among those of the current line.
  var (at, depth) = try pick(mesh.far_left, rank, weight)
  var line = mesh.far_left[at], edge = mesh.lines[line].first_edge
  var pieces: List<Piece> = [Piece { line, start: none, end: none, edges: [edge] }]

  // allow(may-not-terminate): each pass moves right to another vertex.
  while mesh.edges[edge].end is some(vertex) {
    invariant is_chain(pieces) and pieces[pieces.size - 1].line == line

    // The lines through a vertex share the same ranks on both sides of it, in reverse order. So
    // those that were below the current line are those that leave above it.
    leaving = mesh.fan(vertex).filter(half => half.is_forward).map(half => half.edge)
    lines = leaving.map(each => mesh.line_of(each))
    straight_on = lines.find(line) else panic("a line goes on past its vertex")
    passed = lines[straight_on + 1..].sum(each => weight(each))
    (at, depth) = pick(lines, passed + depth, weight) else panic("a vertex keeps its ranks")

    if lines[at] != line {
      corner = mesh.lines[line].equation.crossing(mesh.lines[lines[at]].equation)
      line = lines[at]
      pieces[pieces.size - 1].end = corner
      pieces.push(Piece { line, start: corner, end: none, edges: [] })
    }

    edge = leaving[at]
    pieces[pieces.size - 1].edges.push(edge)
  }

  pieces
}

// Of these lines, from the lowest up, returns the place of the one that holds a rank, and which of
// its own ranks that is.
fn pick(lines: [LineId], rank: Int, weight: fn(LineId) -> Size) -> (Size, Int)? {
  proved require rank >= 1
  claim (result is not none) == (rank <= lines.sum(line => weight(line)))
  claim if result is some((at, depth)) { at < lines.size and 1 <= depth <= weight(lines[at]) }

  var depth = rank
  for at, line in lines {
    ranks = weight(line)
    if depth <= ranks { return (at, depth) }
    depth -= ranks
  }

  none
}

// Cuts a whole chain to a range's limits on x. If they're equal, what's left is a point of the
// piece that goes on to the right.
pub fn cut_level(mesh: Mesh, take pieces: List<Piece>, range: Range) -> List<Piece> {
  proved require is_chain(pieces) and is_along_lines(mesh, pieces)
  claim is_chain_between(result, range.lowest_x, range.highest_x) and is_along_lines(mesh, result)

  if range.lowest_x is some(x) { start_at(mesh, edit pieces, x) }
  if range.highest_x is some(x) {
    end_at(mesh, edit pieces, x)
    if range.lowest_x == x { pieces[0].edges.clear() }
  }

  pieces
}

fn start_at(mesh: Mesh, edit pieces: List<Piece>, x: Fraction) {
  proved require is_chain(pieces) and is_along_lines(mesh, pieces)
  claim is_chain_between(pieces, x, none) and is_along_lines(mesh, pieces)

  first = pieces.find_where(piece => piece.end is not some(end) or x.is_less_than(end.x))
    else panic("the last piece has no end")
  pieces.remove_range(0, first)

  edit piece = pieces[0]
  piece.start = point_at(mesh, piece.line, x)
  piece.edges.retain(edge => {
    mesh.edges[edge].end is not some(end) or x.is_less_than(mesh.point(end).x)
  })
}

fn end_at(mesh: Mesh, edit pieces: List<Piece>, x: Fraction) {
  proved require pieces.size > 0
    and is_chain_between(pieces, pieces[0].start?.x, none)
    and is_along_lines(mesh, pieces)
  claim is_chain_between(pieces, (old pieces)[0].start?.x, x) and is_along_lines(mesh, pieces)

  last = pieces.find_where(piece => piece.end is not some(end) or not end.x.is_less_than(x))
    else panic("the last piece has no end")
  pieces.truncate(last + 1)

  edit piece = pieces[last]
  piece.end = point_at(mesh, piece.line, x)
  piece.edges.retain(edge => {
    mesh.edges[edge].start is not some(start) or mesh.point(start).x.is_less_than(x)
  })
}

fn point_at(mesh: Mesh, line: LineId, x: Fraction) -> Point {
  Point { x, y: mesh.lines[line].equation.height_at(x) else panic("no piece is vertical") }
}
