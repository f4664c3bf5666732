// The vertices, edges and cells that a set of lines makes, and how a new line is threaded through
// them.
//
// Nothing here holds a coordinate. A vertex is known by two of its lines, and an edge that runs off
// to infinity has no vertex at that end, so there's no bounding box. A new line only visits the
// cells that it touches, which have O(n) edges in all.

import ./equation {
  Equation, Point, Position, is_same_line, starts_below, starts_below_is_transitive,
}

pub type LineId = index of Mesh.lines
pub type VertexId = index of Mesh.vertices
pub type EdgeId = index of Mesh.edges
pub type CellId = index of Mesh.cells

// When a cell is split, its lower part keeps the id. So the first cell is below every line.
pub const bottom_cell = CellId(0)

// When an edge is split, its left part keeps the id. So `first_edge`, `leaving` and `next` never
// go stale.
pub data Line { equation: Equation, first_edge: EdgeId }
pub data Vertex { first: LineId, second: LineId, leaving: EdgeId }

// A piece of a line, from left to right, with the cells on either side. An end that's none is at
// infinity. A vertical edge runs upward, and the cell on its left is the one `above`.
pub data Edge {
  line: LineId,
  start: VertexId?,
  end: VertexId?,
  above: CellId,
  below: CellId,

  // The edge of the same line that starts where this one ends.
  next: EdgeId? = none,
}

// An edge as one of its two cells has it, directed so that the cell is on the left.
pub data Half { edge: EdgeId, is_forward: Bool }

// The boundary runs counterclockwise, and may begin anywhere. A half that leaves for infinity is
// followed by the one that comes back.
pub data Cell { boundary: List<Half> }

pub type Mesh {
  pub readonly lines: List<Line> = [],
  pub readonly vertices: List<Vertex> = [],
  pub readonly edges: List<Edge> = [],
  pub readonly cells: List<Cell> = [Cell { boundary: [] }],

  // The lines from bottom to top, as they lie to the left of every vertex.
  pub readonly far_left: List<LineId> = [],
}

// Whether `far_left` has every line once, and in order.
pub spec fn Mesh.is_ordered(self) -> Bool {
  @far_left.size == @lines.size
    and every id in @far_left { Int(id) < @lines.size }
    and every number in 0..@lines.size {
      any id in @far_left { Int(id) == number }
    }
    and every high in 0..@far_left.size {
      every low in 0..high {
        starts_below(@lines[@far_left[low]].equation, @lines[@far_left[high]].equation)
      }
    }
}

// Whether the cells and the edges agree about which of them touch, and each edge is on one of the
// first `line_count` lines.
pub spec fn Mesh.is_linked(self, line_count: Int) -> Bool {
  @cells.size > 0
    and every edge in @edges {
      Int(edge.line) < line_count
        and Int(edge.above) < @cells.size
        and Int(edge.below) < @cells.size
    }
    and every number, cell in @cells {
      every half: Half {
        cell.boundary.count_of(half) == if @has_on_left(half, number) { 1 } else { 0 }
      }
    }
}

pub spec fn Mesh.has_on_left(self, half: Half, cell: Int) -> Bool {
  @edges.get(Int(half.edge)) is some(edge)
    and Int(if half.is_forward { edge.above } else { edge.below }) == cell
}

// Where a point is in relation to an edge's line.
internal spec fn Mesh.position_of(self, edge: EdgeId, point: Point) -> Position? {
  line = try @lines.get(Int((try @edges.get(Int(edge))).line))
  line.equation.position_of(point)
}

// Whether a point is strictly on the side of a half's line that its cell is on.
pub spec fn Mesh.is_left_of(self, half: Half, point: Point) -> Bool {
  @position_of(half.edge, point) == if half.is_forward { :above } else { :below }
}

// Whether a point is strictly within all of a cell's edges.
pub spec fn Mesh.is_inside(self, cell: CellId, point: Point) -> Bool {
  Int(cell) < @cells.size and every half in @cells[cell].boundary { @is_left_of(half, point) }
}

// Whether a point is on an edge's line, and strictly within the other edges of one of its cells.
pub spec fn Mesh.is_on_edge(self, id: EdgeId, point: Point) -> Bool {
  @position_of(id, point) == :on
    and @edges.get(Int(id)) is some(edge)
    and any cell in [edge.above, edge.below] {
      Int(cell) < @cells.size
        and every half in @cells[cell].boundary { half.edge == id or @is_left_of(half, point) }
    }
}

// No line is there twice.
pub proof fn lines_are_distinct(mesh: Mesh, one: LineId, other: LineId) {
  require mesh.is_ordered(), Int(one) < mesh.lines.size, Int(other) < mesh.lines.size
  claim is_same_line(mesh.lines[one].equation, mesh.lines[other].equation) == (one == other)
}

pub fn Mesh.new() -> Mesh { Mesh {} }

// Adds a line unless it's already there, and returns its id either way.
pub fn Mesh.add(edit self, equation: Equation) -> LineId {
  proved require @is_ordered() and @is_linked(@lines.size)
  claim @is_ordered() and @is_linked(@lines.size)
  claim Int(result) < @lines.size and is_same_line(@lines[result].equation, equation)
  claim identical(self, old self) or @has_new_line(old self, result, equation)

  rank = @far_left.partition_point(id => equation.position_far_left(id.equation) == :below)
  if @far_left.get(rank) is some(id) and equation.position_far_left(id.equation) == :on {
    return id
  }

  // The search only compared the line with its two neighbors, and the order gives the rest.
  prove every low in 0..rank { starts_below(@lines[@far_left[low]].equation, equation) } by {
    if low < rank - 1 {
      starts_below_is_transitive(
        @lines[@far_left[low]].equation,
        @lines[@far_left[rank - 1]].equation,
        equation,
      )
    }
  }

  // The same goes for the lines above it.
  prove every high in rank..@far_left.size {
    starts_below(equation, @lines[@far_left[high]].equation)
  } by {
    // The line starts below its upper neighbor, which starts below the rest.
    if high > rank {
      starts_below_is_transitive(
        equation,
        @lines[@far_left[rank]].equation,
        @lines[@far_left[high]].equation,
      )
    }
  }

  line = @thread(equation, @first_entry(rank))
  @far_left.insert(rank, line)
  line
}

// Whether the mesh has gained just this line.
pub spec fn Mesh.has_new_line(self, before: Mesh, line: LineId, equation: Equation) -> Bool {
  @keeps_ids_of(before)
    and Int(line) == before.lines.size
    and @lines.size == before.lines.size + 1
    and @lines[line].equation == equation
}

// Whether each line and vertex of an earlier mesh still has the same id.
pub spec fn Mesh.keeps_ids_of(self, before: Mesh) -> Bool {
  before.lines.is_prefix_of(@lines) and before.vertices.is_prefix_of(@vertices)
}

// Where a new line comes into a cell: at the tail of the half that has this place in its boundary.
type Entry { cell: CellId, at: Size }

// Where it goes out: after this many halves of the boundary, at a vertex or else at infinity.
type Exit { halves_below: Size, vertex: VertexId? }

// Returns the entry of a line that has `rank` lines below it on the far left.
fn Mesh.first_entry(self, rank: Size) -> Entry {
  if rank > 0 { return @entry_above(@far_left[rank - 1].first_edge) }

  lowest = @far_left.first() else return Entry { cell: bottom_cell, at: 0 }
  @entry_below(lowest.first_edge)
}

// Returns the entry of a line that comes in just above an edge's start.
fn Mesh.entry_above(self, floor: EdgeId) -> Entry {
  @entry_at(Half { edge: floor, is_forward: true })
}

// The same just below it. The cell there has the edge backward, so the edge's start is that half's
// head, which is the tail of the next half in the boundary. If it's the last half, `at` is the
// boundary's size, and `thread` rotates the boundary by a whole turn, which is the same as by 0.
fn Mesh.entry_below(self, ceiling: EdgeId) -> Entry {
  entry = @entry_at(Half { edge: ceiling, is_forward: false })
  Entry { ..entry, at: entry.at + 1 }
}

// Follows a new line from left to right, and splits each cell that it passes through.
fn Mesh.thread(edit self, equation: Equation, first_entry: Entry) -> LineId {
  proved require @is_linked(@lines.size)
  claim @is_linked(@lines.size)
  claim @has_new_line(old self, result, equation)

  line = LineId(@lines.size)
  var entry = first_entry, start: VertexId? = none, previous: EdgeId? = none

  // allow(may-not-terminate): each pass moves right to another vertex on the new line.
  loop {
    invariant if start is none {
      @lines == old @lines
    } else {
      @has_new_line(old self, line, equation)
    }

    cell = entry.cell
    @cells[cell].boundary.rotate_left(entry.at)
    exit = @make_exit(cell, line, equation)
    if exit.vertex is not none {
      entry = @next_entry(cell.boundary[exit.halves_below - 1], cell.boundary[exit.halves_below])
    }

    edge = @split_cell(cell, line, start, exit)
    if start is none { @lines.push(Line { equation, first_edge: edge }) }
    if previous is some(left) { @edges[left].next = edge }
    if exit.vertex is none { return line }
    start = exit.vertex
    previous = edge
  }
}

// The cell's boundary begins at the entry, so it runs below the line until the exit. If that's in
// the middle of an edge, the edge is split.
fn Mesh.make_exit(edit self, cell: CellId, line: LineId, equation: Equation) -> Exit {
  proved require @is_linked(@lines.size)
  claim @is_linked(@lines.size)
  claim (old @vertices).is_prefix_of(@vertices)

  for at in 0..cell.boundary.size {
    half = cell.boundary[at]
    if @tail(half) is none and @heading(half.twin(), equation) == :above {
      return Exit { halves_below: at, vertex: none }
    }

    match @position_of_head(half, equation) {
      :below => {}
      :on => return Exit { halves_below: at + 1, vertex: @head(half) }
      :above => return Exit { halves_below: at + 1, vertex: @split_edge(half.edge, line) }
    }
  }

  Exit { halves_below: cell.boundary.size, vertex: none }
}

// Given the two halves of a corner that a new line leaves a cell by, returns where it goes on.
// That's the opposite corner, between the same two lines, however many others meet there.
//
// The line runs to the right, so at least one of the corner's edges is on the vertex's left.
fn Mesh.next_entry(self, arriving: Half, leaving: Half) -> Entry {
  if arriving.is_forward {
    @entry_below(@after(arriving.edge))
  } else {
    @entry_above(@after(leaving.edge))
  }
}

fn Mesh.after(self, edge: EdgeId) -> EdgeId { edge.next else panic("a line goes on past a vertex") }

// Cuts an edge where a line crosses it, and returns the new vertex.
fn Mesh.split_edge(edit self, left: EdgeId, crossing: LineId) -> VertexId {
  proved require @is_linked(@lines.size)
  claim @is_linked(@lines.size)
  claim (old @vertices).is_prefix_of(@vertices)

  (vertex, right) = (VertexId(@vertices.size), EdgeId(@edges.size))
  whole = @edges[left]
  @vertices.push(Vertex { first: whole.line, second: crossing, leaving: right })
  @edges.push(Edge { ..whole, start: vertex })
  @edges[left].end = vertex
  @edges[left].next = right

  above = @entry_at(Half { edge: left, is_forward: true })
  @cells[above.cell].boundary.insert(above.at + 1, Half { edge: right, is_forward: true })
  below = @entry_at(Half { edge: left, is_forward: false })
  @cells[below.cell].boundary.insert(below.at, Half { edge: right, is_forward: false })
  vertex
}

// Cuts a cell along a new edge, and returns that edge. The part below keeps the cell's id.
fn Mesh.split_cell(edit self, below: CellId, line: LineId, start: VertexId?, exit: Exit) -> EdgeId {
  proved require @is_linked(Int(line) + 1)
  claim @is_linked(Int(line) + 1)

  (edge, above) = (EdgeId(@edges.size), CellId(@cells.size))
  @edges.push(Edge { line, start, end: exit.vertex, above, below })

  var boundary = @cells[below].boundary.split_off(exit.halves_below)
  spec before = @edges
  for at, half in boundary {
    invariant @edges.size == before.size and every number, each in @edges {
      each == with_cell(before[number], EdgeId(number), boundary[..at], above)
    }

    if half.is_forward { @edges[half.edge].above = above } else { @edges[half.edge].below = above }
  }

  boundary.push(Half { edge, is_forward: true })
  @cells.push(Cell { boundary })
  @cells[below].boundary.push(Half { edge, is_forward: false })
  edge
}

// The edge, once a cell has been given those of its halves that are in the list.
spec fn with_cell(edge: Edge, id: EdgeId, halves: [Half], cell: CellId) -> Edge {
  Edge {
    ..edge,
    above: if halves.has(Half { edge: id, is_forward: true }) { cell } else { edge.above },
    below: if halves.has(Half { edge: id, is_forward: false }) { cell } else { edge.below },
  }
}

fn Mesh.position_of_head(self, half: Half, equation: Equation) -> Position {
  vertex = @head(half) else return @heading(half, equation)
  equation.position(equation.side_of_crossing(vertex.first.equation, vertex.second.equation))
}

// Returns where a half would end up if it went on forever.
fn Mesh.heading(self, half: Half, equation: Equation) -> Position {
  own = @equation_of(half.edge)
  if half.is_forward { equation.position_far_right(own) } else { equation.position_far_left(own) }
}

// Returns the halves that leave a vertex, counterclockwise. The forward ones come first, from the
// lowest to the highest.
pub fn Mesh.fan(self, vertex: VertexId) -> List<Half> {
  var fan: List<Half> = [Half { edge: vertex.leaving, is_forward: true }]

  // allow(may-not-terminate): the halves around a vertex form a ring.
  loop {
    next = @next_around(fan[fan.size - 1])
    if next == fan[0] { break }
    fan.push(next)
  }

  // Each line has one half in each direction, so the forward ones are a run of half the ring.
  backward = fan.find_where(half => not half.is_forward) else panic("a line goes both ways")
  fan.rotate_left(backward + fan.size / 2)
  fan
}

// Returns the next half that leaves the same vertex, counterclockwise.
fn Mesh.next_around(self, leaving: Half) -> Half {
  entry = @entry_at(leaving)
  boundary = entry.cell.boundary
  boundary[if entry.at == 0 { boundary.size - 1 } else { entry.at - 1 }].twin()
}

fn Mesh.entry_at(self, half: Half) -> Entry {
  cell = @cell_of(half)
  Entry { cell, at: cell.boundary.find(half) else panic("a half is in its cell's boundary") }
}

// Returns a cell's boundary, beginning with a half that comes in from infinity if there is one.
pub fn Mesh.boundary(self, cell: CellId) -> List<Half> {
  proved require @is_linked(@lines.size)
  claim every half: Half { result.has(half) == @has_on_left(half, Int(cell)) }

  var halves = copy cell.boundary
  if halves.find_where(half => @tail(half) is none) is some(at) { halves.rotate_left(at) }
  halves
}

pub fn Mesh.point(self, vertex: VertexId) -> Point {
  vertex.first.equation.crossing(vertex.second.equation)
}

pub fn Mesh.line_of(self, edge: EdgeId) -> LineId { edge.line }
pub fn Mesh.equation_of(self, edge: EdgeId) -> Equation { edge.line.equation }

pub fn Mesh.cell_of(self, half: Half) -> CellId {
  if half.is_forward { half.edge.above } else { half.edge.below }
}

pub fn Mesh.head(self, half: Half) -> VertexId? {
  if half.is_forward { half.edge.end } else { half.edge.start }
}

pub fn Mesh.tail(self, half: Half) -> VertexId? { @head(half.twin()) }

pub fn Half.twin(self) -> Half { Half { edge: @edge, is_forward: not @is_forward } }
