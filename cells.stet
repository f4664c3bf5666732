// The exact subdivision of the plane by a set of labeled lines.
//
// Ids count from 0, and belong to the arrangement that gave them out. Adding a line keeps each line
// and vertex as it was, but the id of an edge or a cell that it cuts then names just one part.

pub module

import ./geometry/equation
import ./geometry/fraction
import ./geometry/mesh { Mesh }

pub type Fraction = fraction.Fraction
pub type Point = equation.Point
pub type Equation = equation.Equation
pub type Side = equation.Side

pub type LineId = mesh.LineId
pub type VertexId = mesh.VertexId
pub type EdgeId = mesh.EdgeId
pub type CellId = mesh.CellId

// What was added under a label. Rules on one line each keep the equation that they were given, so
// they can disagree about which side is `less`.
pub data Rule { equation: Equation, line: LineId }

// A distinct line, with the equation of its first label.
pub data Line { id: LineId, equation: Equation, labels: List<Text> }

pub type Arrangement {
  // The rules by label, in the order in which they were added.
  pub readonly rules: Map<Text, Rule>,
  labels_by_line: List<List<Text>>,
  mesh: Mesh,
}

pub type AddError = not_a_line(Text) | label_in_use(Text)

pub AddError is Shown {
  fn text(self) -> Text {
    match self {
      :not_a_line(label) => "\"{label}\" isn't a line, since a and b are both 0"
      :label_in_use(label) => "there's already a line labeled \"{label}\""
    }
  }
}

// Returns the whole plane, as one cell.
pub fn Arrangement.new() -> Arrangement {
  Arrangement { rules: Map(), labels_by_line: [], mesh: Mesh() }
}

// Adds the line a·x + b·y = c. If that line is already there, it gains the label.
pub fn Arrangement.add(edit self, label: Str, a: Int, b: Int, c: Int) -> ignorable LineId
    fails AddError {
  claim fails == ((a == 0 and b == 0) or (old @rules).has(label))
  claim if fails { identical(self, old self) }
  claim if succeeds {
    @rules.get(label) == Rule { equation: Equation { a, b, c }, line: result }
  }

  claim every other: Text {
    other == label or @rules.get(other) == (old @rules).get(other)
  }

  if a == 0 and b == 0 { fail :not_a_line(label) }
  if @rules.has(label) { fail :label_in_use(label) }

  added = Equation { a, b, c }
  line = @mesh.add(added)
  @labels_by_line.grow_to(@mesh.lines.size, [])
  @labels_by_line[Int(line)].push(label)
  @rules[label] = Rule { equation: added, line }
  line
}

pub fn Arrangement.line_count(self) -> Size { @mesh.lines.size }
pub fn Arrangement.vertex_count(self) -> Size { @mesh.vertices.size }
pub fn Arrangement.edge_count(self) -> Size { @mesh.edges.size }
pub fn Arrangement.cell_count(self) -> Size { @mesh.cells.size }

pub fn Arrangement.line(self, id: LineId) -> Line {
  Line { id, equation: @mesh.lines[id].equation, labels: @labels_by_line[Int(id)] }
}

pub fn Arrangement.lines(self) -> List<Line> {
  List.filled_by(@line_count(), number => @line(LineId(number)))
}
