// With so few values, lines are often parallel, identical or through one point.
type Small = Int where -2 <= it <= 2

fn mesh_of(lines: [(Int, Int, Int)]) -> Mesh {
  var mesh = Mesh.new()
  for (a, b, c) in lines { _ = mesh.add(Equation { a, b, c }) }
  mesh
}

fn only_lines(rows: [(Small, Small, Small)]) -> List<(Int, Int, Int)> {
  rows.filter(((a, b, _)) => a != 0 or b != 0).map(((a, b, c)) => (Int(a), Int(b), Int(c)))
}

fn counts(lines: [(Int, Int, Int)]) -> (Int, Int, Int) {
  mesh = mesh_of(lines)
  (mesh.vertices.size, mesh.edges.size, mesh.cells.size)
}

test "small figures have the vertices, edges and cells that a drawing shows" {
  expect counts([]) == (0, 0, 1)
  expect counts([(1, 0, 0)]) == (0, 1, 2)
  expect counts([(0, 1, 1), (0, 1, 3), (0, 1, 0), (0, 1, 2)]) == (0, 4, 5)
  expect counts([(1, 0, 0), (0, 1, 0), (1, 1, 1)]) == (3, 9, 7)
  expect counts([(1, 0, 0), (0, 1, 0), (1, 1, 0), (1, -1, 0)]) == (1, 8, 8)
  expect counts([(1, 0, 0), (0, 1, 0), (1, 0, 1), (0, 1, 1), (1, -1, 0)]) == (4, 15, 12)
}

test "each boundary is a closed walk that turns left" (lines: List<(Small, Small, Small)>) {
  mesh = mesh_of(only_lines(lines))
  expect mesh.vertices.size - mesh.edges.size + mesh.cells.size == 1
  expect mesh.cells.sum(cell => cell.boundary.size) == 2 * mesh.edges.size
  for id: CellId, cell in mesh.cells {
    for at, half in cell.boundary {
      next = cell.boundary[(at + 1) % cell.boundary.size]
      expect mesh.cell_of(half) == id and mesh.head(half) == mesh.tail(next)
      if mesh.head(half) is none { continue }

      equation = mesh.equation_of(half.edge)
      expect mesh.position_of_head(next, equation) == if half.is_forward { :above } else { :below }
    }
  }
}

test "an edge's next one is on its line, and starts at its end" (
  lines: List<(Small, Small, Small)>,
) {
  mesh = mesh_of(only_lines(lines))
  for edge in mesh.edges {
    next = edge.next.map(id => mesh.edges[id])
    expect (next is none) == (edge.end is none)
    if next is some(right) { expect right.line == edge.line and right.start == edge.end }
  }
}
