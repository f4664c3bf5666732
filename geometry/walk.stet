// Walks from cell to cell.

import ./demand { Demand }
import ./equation { Point, Position }
import ./mesh { CellId, EdgeId, Half, LineId, Mesh, VertexId, bottom_cell }

// Each point of the plane is in exactly one of these.
pub type Place = cell(CellId) | edge(EdgeId) | vertex(VertexId)

// Returns the halves to cross, in order, to reach a cell that has the point inside it or on its
// boundary.
pub fn walk_toward(mesh: Mesh, start: CellId, target: Point) -> List<Half> {
  proved require mesh.is_linked(mesh.lines.size)
  claim is_walk_toward(mesh, start, result, target)
  claim every half: Half {
    if mesh.has_on_left(half, Int(end_of(mesh, start, result))) {
      not mesh.is_left_of(half.twin(), target)
    }
  }

  var crossed = List<Half>(), cell = start

  // allow(may-not-terminate): each step leaves one line fewer between the cell and the target.
  loop {
    invariant cell == end_of(mesh, start, crossed) and is_walk_toward(mesh, start, crossed, target)

    half = mesh.cells[cell].boundary.first_where(each => is_beyond(mesh, each, target)) else break
    crossed.push(half)
    cell = mesh.cell_of(half.twin())
  }

  crossed
}

// Whether each half leads out of the cell that the walk has reached, to the target's side of it.
pub spec fn is_walk_toward(mesh: Mesh, start: CellId, crossed: [Half], target: Point) -> Bool {
  every at, half in crossed {
    mesh.has_on_left(half, Int(end_of(mesh, start, crossed[..at])))
      and mesh.is_left_of(half.twin(), target)
  }
}

pub spec fn end_of(mesh: Mesh, start: CellId, crossed: [Half]) -> CellId {
  half = crossed.last() else return start
  edge = mesh.edges.get(Int(half.edge)) else return start
  if half.is_forward { edge.below } else { edge.above }
}

// The answer is the same from any start, but comes sooner from one that's near.
pub fn locate(mesh: Mesh, point: Point, start: CellId = bottom_cell) -> Place {
  proved require mesh.is_linked(mesh.lines.size)
  claim if result is :cell(id) { mesh.is_inside(id, point) }
  claim if result is :edge(id) { mesh.is_on_edge(id, point) }
  claim if result is :vertex(id) { mesh.point(id) == point }

  crossed = walk_toward(mesh, start, point)
  cell = if crossed.last() is some(half) { mesh.cell_of(half.twin()) } else { start }
  match mesh.cells[cell].boundary.filter(half => position(mesh, half, point) == :on) {
    [] => :cell(cell)
    [half] => {
      prove every each in mesh.cells[cell].boundary { each == half or mesh.is_left_of(each, point) }
      :edge(half.edge)
    }
    [half, _] => {
      for end in [mesh.tail(half), mesh.head(half)] {
        if end is some(vertex) and mesh.point(vertex) == point { return :vertex(vertex) }
      }

      panic("two edges of a cell that share a point have a vertex there")
    }
    else => panic("a cell is convex, so at most two of its edges meet at a point")
  }
}

// Returns the cells that meet every demand, in order of id. It climbs from the bottom cell and
// counts the demands that aren't met, which only changes by those of the line that's crossed.
pub fn cells_meeting(mesh: Mesh, demands: [Demand]) -> List<CellId> {
  var change_going_up = SideTable<LineId, Int>.filled(mesh.lines, 0), unmet_at_bottom = 0
  for demand in demands {
    (below, above) = demand.equation.sides_below_and_above()
    if not demand.is_met_on(above) { change_going_up[demand.line] += 1 }
    if not demand.is_met_on(below) {
      change_going_up[demand.line] -= 1
      unmet_at_bottom += 1
    }
  }

  var is_seen = SideTable<CellId, Bool>.filled(mesh.cells, false), found = List<CellId>()
  var pending: List<(CellId, Int)> = [(bottom_cell, unmet_at_bottom)]

  // allow(may-not-terminate): a cell is only pushed the first time that it's seen.
  while pending.pop() is some((cell, unmet)) {
    if unmet == 0 { found.push(cell) }
    for half in mesh.cells[cell].boundary {
      edge = mesh.edges[half.edge]
      if half.is_forward or is_seen[edge.above] { continue }
      is_seen[edge.above] = true
      pending.push((edge.above, unmet + change_going_up[edge.line]))
    }
  }

  found.sorted()
}

// Whether a half's line is strictly between its cell and the point.
fn is_beyond(mesh: Mesh, half: Half, point: Point) -> Bool {
  position(mesh, half, point) == if half.is_forward { :below } else { :above }
}

fn position(mesh: Mesh, half: Half, point: Point) -> Position {
  claim mesh.position_of(half.edge, point) == result

  equation = mesh.equation_of(half.edge)
  equation.position(equation.side_of(point))
}
