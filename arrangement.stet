// The exact subdivision of the plane by a set of labeled lines.
//
// Ids count from 0, and belong to the arrangement that gave them out. Adding a line keeps the id of
// each line and vertex, but the id of an edge or a cell that it cuts then names just one part.

pub module

// The calls, by subject. The claims at the top of a call are what it's proved to do.
part calls/lines       // new, add, line_count, line, lines
part calls/edges       // vertex_count, vertex, vertices, edge_count, edge, edges
part calls/cells       // cell_count, cell, cells, sample, side, sides_at
part calls/decimals    // decimal_sample
part calls/conditions  // cells_where, occurrences, outcomes, verdict
part calls/walks       // locate, neighbors, path
part calls/levels      // level, median, level_in, median_in, rank_count

// The lemmas behind those claims, and two laws that span several calls.
part proofs/labels, proofs/ranks, proofs/reasons, proofs/steps

import ./geometry/demand { Demand, meets_all }
import ./geometry/equation { is_same_line, same_line_is_transitive, side_by_sign }
import ./geometry/fraction
import ./geometry/lattice { is_no_later }
import ./geometry/level { cut_level, is_along_lines, is_chain, is_chain_between, trace_level }
import ./geometry/mesh { Half, Mesh, lines_are_distinct }
import ./geometry/occurrences { find_occurrences, is_in_order }
import ./geometry/places { is_in_place, sample_in }
import ./geometry/range as ranges
import ./geometry/region
import ./geometry/rounded { Rounded, is_exact_in, rounded_point }
import ./geometry/sample { sample_point }
import ./geometry/verdict { find_reason, is_rising, meets_chosen, meets_others, sample_meeting }
import ./geometry/walk

// The types that callers need from geometry/. The rest are declared beside their calls.
pub type Fraction = fraction.Fraction
pub type Point = equation.Point
pub type Equation = equation.Equation
pub type Side = equation.Side
pub type Relation = region.Relation
pub type Range = ranges.Range
pub type BackwardLimits = ranges.BackwardLimits
pub type Axis = ranges.Axis

pub type LineId = mesh.LineId
pub type VertexId = mesh.VertexId
pub type EdgeId = mesh.EdgeId
pub type CellId = mesh.CellId
pub type Place = walk.Place
pub type Occurrence = occurrences.Occurrence
pub type Piece = level.Piece

pub type Arrangement {
  // The rules by label, in the order in which they were added.
  pub readonly rules: Map<Text, Rule>,
  labels_by_line: List<List<Text>>,
  mesh: Mesh,
}
  claim @mesh.is_linked(@mesh.lines.size)
  claim @mesh.is_ordered() and @labels_by_line.size == @mesh.lines.size

  // A rule's line is the one that its equation describes.
  claim every _, rule in @rules {
    Int(rule.line) < @mesh.lines.size
      and is_same_line(@mesh.lines[rule.line].equation, rule.equation)
  }

  // A line has the labels of its rules, in order, and the equation of the first.
  claim every number, labels in @labels_by_line { labels == labels_on(@rules.entry_list(), number) }
  claim every number, labels in @labels_by_line {
    labels.size > 0
      and @rules.get(labels[0]) is some(rule)
      and rule.equation == @mesh.lines[number].equation
  }
