// The exact subdivision of the plane by a set of labeled lines.
//
// Ids count from 0, and belong to the arrangement that gave them out. Adding a line keeps the id of
// each line and vertex, but the id of an edge or a cell that it cuts then names just one part.

pub module

// The calls, by subject. The claims at the top of each say what it promises.
part calls/cells       // cell_count, cell, cells, sample, side, sides_at
part calls/decimals    // decimal_sample
part calls/conditions  // cells_where, occurrences, outcomes, verdict
part calls/walks       // locate, neighbors, path
part calls/levels      // level, median, level_in, median_in, rank_count

// The lemmas behind those claims, and two laws that span several calls.
part proofs/labels, proofs/ranks, proofs/reasons, proofs/steps

import ./geometry/demand { Demand, meets_all }
import ./geometry/equation { is_same_line, same_line_is_transitive, side_by_sign }
import ./geometry/fraction
import ./geometry/lattice { is_no_later }
import ./geometry/level { cut_level, is_along_lines, is_chain, is_chain_between, trace_level }
import ./geometry/mesh { Half, Mesh, lines_are_distinct }
import ./geometry/occurrences { find_occurrences, is_in_order }
import ./geometry/places { is_in_place, sample_in }
import ./geometry/range as ranges
import ./geometry/region
import ./geometry/rounded { Rounded, is_exact_in, rounded_point }
import ./geometry/sample { sample_point }
import ./geometry/verdict { find_reason, is_rising, meets_chosen, meets_others, sample_meeting }
import ./geometry/walk

pub type Fraction = fraction.Fraction
pub type Point = equation.Point
pub type Equation = equation.Equation
pub type Side = equation.Side
pub type Relation = region.Relation
pub type Range = ranges.Range
pub type BackwardLimits = ranges.BackwardLimits
pub type Axis = ranges.Axis

pub type LineId = mesh.LineId
pub type VertexId = mesh.VertexId
pub type EdgeId = mesh.EdgeId
pub type CellId = mesh.CellId
pub type Place = walk.Place
pub type Occurrence = occurrences.Occurrence
pub type Piece = level.Piece

// What was added under a label. Rules on one line each keep the equation that they were given, so
// they can disagree about which side is `less`.
pub data Rule { equation: Equation, line: LineId }

// A distinct line, with the equation of its first label.
pub data Line { id: LineId, equation: Equation, labels: List<Text> }

// A point where two or more lines cross.
pub data Vertex {
  id: VertexId,
  point: Point,

  // The lines are in order of slope, and the edges run counterclockwise.
  lines: List<LineId>,
  edges: List<EdgeId>,
}

// A piece of a line, from left to right, with the cells on either side. An end that's none is at
// infinity. A vertical edge runs upward, and the cell on its left is the one `above`.
pub data Edge {
  id: EdgeId,
  line: LineId,
  start: VertexId?,
  end: VertexId?,
  above: CellId,
  below: CellId,
}

pub type Arrangement {
  // The rules by label, in the order in which they were added.
  pub readonly rules: Map<Text, Rule>,
  labels_by_line: List<List<Text>>,
  mesh: Mesh,
}
  claim @mesh.is_linked(@mesh.lines.size)
  claim @mesh.is_ordered() and @labels_by_line.size == @mesh.lines.size

  // A rule's line is the one that its equation describes.
  claim every _, rule in @rules {
    Int(rule.line) < @mesh.lines.size
      and is_same_line(@mesh.lines[rule.line].equation, rule.equation)
  }

  // A line has the labels of its rules, in order, and the equation of the first.
  claim every number, labels in @labels_by_line { labels == labels_on(@rules.entry_list(), number) }
  claim every number, labels in @labels_by_line {
    labels.size > 0
      and @rules.get(labels[0]) is some(rule)
      and rule.equation == @mesh.lines[number].equation
  }

pub type AddError = not_a_line(Text) | label_in_use(Text)

pub AddError is Shown {
  fn text(self) -> Text {
    match self {
      :not_a_line(label) => "\"{label}\" isn't a line, since a and b are both 0"
      :label_in_use(label) => "there's already a line labeled \"{label}\""
    }
  }
}

pub data UnknownLabel { label: Text }

pub UnknownLabel is Shown {
  fn text(self) -> Text { "there's no line labeled \"{@label}\"" }
}

// Returns the whole plane, as one cell.
pub fn Arrangement.new() -> Arrangement {
  Arrangement { rules: Map(), labels_by_line: [], mesh: Mesh() }
}

// Adds the line a·x + b·y = c. If that line is already there, it gains the label.
pub fn Arrangement.add(edit self, label: Str, a: Int, b: Int, c: Int) -> ignorable LineId
    fails AddError {
  claim fails == ((a == 0 and b == 0) or (old @rules).has(label))
  claim if fails { identical(self, old self) }
  claim if succeeds {
    @rules.get(label) == Rule { equation: Equation { a, b, c }, line: result }
  }

  // The new rule comes last, and so does its side in each pattern.
  claim if succeeds {
    @rules.keys() == (old @rules).keys() + [label]
      and @rules.values() == (old @rules).values() + [@rules[label]]
  }

  claim every other: Text {
    other == label or @rules.get(other) == (old @rules).get(other)
  }

  claim @mesh.keeps_ids_of(old @mesh)

  if a == 0 and b == 0 { fail :not_a_line(label) }
  if @rules.has(label) { fail :label_in_use(label) }

  added = Equation { a, b, c }
  line = @mesh.add(added)
  @labels_by_line.grow_to(@mesh.lines.size, [])
  @labels_by_line[Int(line)].push(label)
  @rules[label] = Rule { equation: added, line }
  proof a_new_rule_adds_one_label(old self, @rules.entry_list())
  line
}

pub fn Arrangement.line_count(self) -> Size { @mesh.lines.size }
pub fn Arrangement.vertex_count(self) -> Size { @mesh.vertices.size }
pub fn Arrangement.edge_count(self) -> Size { @mesh.edges.size }

pub fn Arrangement.line(self, id: LineId) -> Line {
  claim result.id == id and result.labels == labels_on(@rules.entry_list(), Int(id))
  claim result.labels.size > 0 and @rules.get(result.labels[0])?.equation == result.equation

  Line { id, equation: @mesh.lines[id].equation, labels: @labels_by_line[Int(id)] }
}

pub fn Arrangement.lines(self) -> List<Line> {
  claim result.size == @mesh.lines.size
  claim every number, line in result { line == @line(LineId(number)) }

  List.filled_by(@line_count(), number => @line(LineId(number)))
}

pub fn Arrangement.vertex(self, id: VertexId) -> Vertex {
  claim result.id == id and result.point == @mesh.point(id)

  fan = @mesh.fan(id)
  Vertex {
    id,
    point: @mesh.point(id),
    lines: fan.filter(half => half.is_forward).map(half => @mesh.line_of(half.edge)),
    edges: fan.map(half => half.edge),
  }
}

pub fn Arrangement.vertices(self) -> List<Vertex> {
  claim result.size == @mesh.vertices.size
  claim every number, vertex in result { vertex == @vertex(VertexId(number)) }

  List.filled_by(@vertex_count(), number => @vertex(VertexId(number)))
}

pub fn Arrangement.edge(self, id: EdgeId) -> Edge {
  // This ties what a caller reads to the edges that the other claims are about.
  claim result.id == id and @mesh.edges.get(Int(id))?.line == result.line
  claim @mesh.has_on_left(Half { edge: id, is_forward: true }, Int(result.above))
  claim @mesh.has_on_left(Half { edge: id, is_forward: false }, Int(result.below))

  mesh.Edge { line, start, end, above, below, .. } = @mesh.edges[id]
  Edge { id, line, start, end, above, below }
}

pub fn Arrangement.edges(self) -> List<Edge> {
  claim result.size == @mesh.edges.size
  claim every number, edge in result { edge == @edge(EdgeId(number)) }

  List.filled_by(@edge_count(), number => @edge(EdgeId(number)))
}

fn Arrangement.rule(self, label: Str) -> Rule { @rules.get(label) else fail UnknownLabel { label } }

// The labels of the rules that are on a line, in order.
pub spec fn labels_on(rules: [MapEntry<Text, Rule>], line: Int) -> [Text] {
  rules.filter(entry => Int(entry.value.line) == line).map(entry => entry.key)
}
