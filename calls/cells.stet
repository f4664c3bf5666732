// The cells, with a sample point in each and its side of every rule.

part of arrangement

// An open, convex region that no line passes through.
pub data Cell {
  id: CellId,
  sample: Point,

  // The cell's side of each rule, in the order in which they were added.
  sides: List<Side>,

  // These run counterclockwise. If the cell is unbounded, the first comes in from infinity.
  edges: List<EdgeId>,
  is_bounded: Bool,
}

pub fn Arrangement.cell_count(self) -> Size { @mesh.cells.size }

// Returns a cell with its sample, and its side of every rule.
pub fn Arrangement.cell(self, id: CellId) -> Cell {
  claim result.id == id and @is_pattern_of(result.sides, result.sample)
  claim result.sample == @sample(id) and @is_within(id, result.sample)
  claim every edge: EdgeId { result.edges.has(edge) == @touches(id, edge) }

  boundary = @mesh.boundary(id)
  sample = @sample(id)
  Cell {
    id,
    sample,
    sides: off_the_lines(@sides_at(sample)),
    edges: boundary.map(half => half.edge),
    is_bounded: boundary.first() is some(half) and @mesh.tail(half) is not none,
  }
}

// Returns every cell, in order of id. n lines make up to about n²/2 cells, each with n sides. If
// that's too much to hold at once, ask for one cell at a time.
pub fn Arrangement.cells(self) -> List<Cell> {
  claim result.size == @mesh.cells.size
  claim every number, cell in result { cell == @cell(CellId(number)) }

  List.filled_by(@cell_count(), number => @cell(CellId(number)))
}

// Returns the simplest point in a cell, without working out its sides.
pub fn Arrangement.sample(self, id: CellId) -> Point {
  claim @is_within(id, result)

  sample_point(@mesh, id)
}

// Returns a cell's side of one rule.
pub fn Arrangement.side(self, id: CellId, label: Str) -> Side fails UnknownLabel {
  claim fails == not @rules.has(label)
  claim if succeeds {
    side_by_sign(@rules[label].equation.excess(@sample(id))) == result
  }

  off_the_lines(@rule(label).equation.side_of(@sample(id)))
}

// Returns a point's side of each rule, or none if it's on a line.
pub fn Arrangement.sides_at(self, point: Point) -> List<Side>? {
  claim if result is some(sides) {
    @is_pattern_of(sides, point)
  } else {
    @rules.values().any(rule => rule.equation.excess(point) == 0)
  }

  var sides = List<Side>()
  for _, rule in @rules { sides.push(try rule.equation.side_of(point)) }
  sides
}

// ---- The terms that the claims use ----

// Whether the point is strictly on the given side of each rule, in exact arithmetic.
pub spec fn Arrangement.is_pattern_of(self, sides: [Side], point: Point) -> Bool {
  sides.size == @rules.size and every at, rule in @rules.values() {
    if sides[at] == :less {
      rule.equation.excess(point) < 0
    } else {
      rule.equation.excess(point) > 0
    }
  }
}

// Whether the point is strictly within all of a cell's edges. This is the name that a caller's own
// claims can use, since the mesh is private.
pub spec fn Arrangement.is_within(self, cell: CellId, point: Point) -> Bool {
  @mesh.is_inside(cell, point)
}

// Whether an edge has the cell above or below it.
pub spec fn Arrangement.touches(self, cell: CellId, edge: EdgeId) -> Bool {
  @mesh.has_on_left(Half { edge, is_forward: true }, Int(cell))
    or @mesh.has_on_left(Half { edge, is_forward: false }, Int(cell))
}

// ---- Private helpers ----

// Unwraps a sample's side or sides, which would only be none if it were on a line.
fn off_the_lines<T>(take found: T?) -> T {
  found else panic("a cell's sample point isn't on a line")
}
