// The vertices where lines cross, and the edges that those cut the lines into.

part of arrangement

// A point where two or more lines cross.
pub data Vertex {
  id: VertexId,
  point: Point,

  // The lines are in order of slope, and the edges run counterclockwise.
  lines: List<LineId>,
  edges: List<EdgeId>,
}

// A piece of a line, from left to right, with the cells on either side. An end that's none is at
// infinity. A vertical edge runs upward, and the cell on its left is the one `above`.
pub data Edge {
  id: EdgeId,
  line: LineId,
  start: VertexId?,
  end: VertexId?,
  above: CellId,
  below: CellId,
}

pub fn Arrangement.vertex_count(self) -> Size { @mesh.vertices.size }

// Returns a vertex's point, and the lines and edges that meet there.
pub fn Arrangement.vertex(self, id: VertexId) -> Vertex {
  claim result.id == id and result.point == @mesh.point(id)

  fan = @mesh.fan(id)
  Vertex {
    id,
    point: @mesh.point(id),
    lines: fan.filter(half => half.is_forward).map(half => @mesh.line_of(half.edge)),
    edges: fan.map(half => half.edge),
  }
}

// Returns every vertex, in order of id.
pub fn Arrangement.vertices(self) -> List<Vertex> {
  claim result.size == @mesh.vertices.size
  claim every number, vertex in result { vertex == @vertex(VertexId(number)) }

  List.filled_by(@vertex_count(), number => @vertex(VertexId(number)))
}

pub fn Arrangement.edge_count(self) -> Size { @mesh.edges.size }

// Returns an edge's line, its ends and the cells on either side.
pub fn Arrangement.edge(self, id: EdgeId) -> Edge {
  // This ties what a caller reads to the edges that the other claims are about.
  claim result.id == id and @mesh.edges.get(Int(id))?.line == result.line
  claim @mesh.has_on_left(Half { edge: id, is_forward: true }, Int(result.above))
  claim @mesh.has_on_left(Half { edge: id, is_forward: false }, Int(result.below))

  mesh.Edge { line, start, end, above, below, .. } = @mesh.edges[id]
  Edge { id, line, start, end, above, below }
}

// Returns every edge, in order of id.
pub fn Arrangement.edges(self) -> List<Edge> {
  claim result.size == @mesh.edges.size
  claim every number, edge in result { edge == @edge(EdgeId(number)) }

  List.filled_by(@edge_count(), number => @edge(EdgeId(number)))
}
