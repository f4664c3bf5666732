// Traces the kth lowest line from left to right.

import ./equation { Point }
import ./mesh { EdgeId, LineId, Mesh }

// A straight stretch of a chain, along these edges of one line. An end that's none is at infinity.
pub data Piece { line: LineId, start: Point?, end: Point?, edges: List<EdgeId> }

// Whether the pieces run from infinity to infinity, each taking over where another line's ends.
pub spec fn is_chain(pieces: [Piece]) -> Bool {
  pieces.size > 0
    and pieces[0].start is none
    and pieces[pieces.size - 1].end is none
    and every at in 1..pieces.size {
      pieces[at].start is not none
        and identical(pieces[at].start, pieces[at - 1].end)
        and pieces[at].line != pieces[at - 1].line
    }
}

// Returns the chain of a rank, where the lowest is 1, or none if there's no such rank. `weight`
// says how many ranks a line takes up, and has to be 0 for a vertical one.
pub fn trace_level(mesh: Mesh, rank: Int, weight: fn(LineId) -> Size) -> List<Piece>? {
  claim if result is some(pieces) { is_chain(pieces) }

  if rank < 1 { return none }

  // `depth` is the rank that's wanted among those of the current line.
  first_edges = mesh.far_left.map(id => mesh.lines[id].first_edge)
  var (edge, depth) = try pick(mesh, first_edges, rank, weight)
  var pieces: List<Piece> = [
    Piece { line: mesh.line_of(edge), start: none, end: none, edges: [edge] },
  ]

  // allow(may-not-terminate): each pass moves right to another vertex.
  while mesh.edges[edge].end is some(vertex) {
    invariant is_chain(pieces) and pieces[pieces.size - 1].line == mesh.edges.get(Int(edge))?.line

    // The lines through a vertex share the same ranks on both sides of it, in reverse order. So
    // those that were below the current line are those that leave above it.
    line = mesh.line_of(edge)
    leaving = mesh.fan(vertex).filter(half => half.is_forward).map(half => half.edge)
    straight_on = leaving.find_where(each => mesh.line_of(each) == line)
      else panic("a line goes on past its vertex")
    passed = leaving[straight_on + 1..].sum(each => weight(mesh.line_of(each)))
    (edge, depth) =
      pick(mesh, leaving, passed + depth, weight) else panic("a vertex keeps its ranks")

    if mesh.line_of(edge) != line {
      corner = mesh.point(vertex)
      pieces[pieces.size - 1].end = corner
      pieces.push(Piece { line: mesh.line_of(edge), start: corner, end: none, edges: [] })
    }

    pieces[pieces.size - 1].edges.push(edge)
  }

  pieces
}

// Of these edges, from the lowest up, returns the one that holds a rank, and which of its own ranks
// that is.
fn pick(mesh: Mesh, edges: [EdgeId], rank: Int, weight: fn(LineId) -> Size) -> (EdgeId, Int)? {
  var depth = rank
  for edge in edges {
    ranks = weight(mesh.line_of(edge))
    if depth <= ranks { return (edge, depth) }
    depth -= ranks
  }

  none
}
