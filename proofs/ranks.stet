// Why the ranks of the lines in `far_left` add up to the lines, or labels, that aren't vertical.

part of arrangement

proof fn ranks_add_up(plane: Arrangement, counting: Counting) {
  spec ids = plane.mesh.far_left
  claim ids.sum(id => plane.ranks_of(id, counting)) == plane.sloped_count(counting)

  spec lines = plane.mesh.lines
  spec rules = plane.rules.entry_list()
  each_line_is_once(plane.mesh)
  match counting {
    :lines => count_lines(ids, lines, lines.size)
    :labels => count_labels(ids, lines, rules)
  }
}

spec fn has_each_once(ids: [LineId], size: Int) -> Bool {
  every number in 0..size { ids.count(id => Int(id) == number) == 1 }
}

proof fn each_line_is_once(mesh: Mesh) {
  require mesh.is_ordered()
  claim has_each_once(mesh.far_left, mesh.lines.size)
}

// This is 1 for a line that isn't vertical, and otherwise 0.
spec fn slopes_at(lines: [mesh.Line], number: Int) -> Int {
  if lines.get(number) is some(line) and line.equation.b != 0 { 1 } else { 0 }
}

proof fn count_lines(ids: [LineId], lines: [mesh.Line], size: Int) {
  require 0 <= size <= lines.size, has_each_once(ids, lines.size)
  claim ids.sum(id => slopes_at(lines[..size], Int(id)))
    == lines[..size].count(line => line.equation.b != 0)
  decreases size

  if size > 0 {
    spec last = size - 1
    count_lines(ids, lines, last)
    prove ids.sum(id => slopes_at(lines[..size], Int(id)))
      == ids.sum(id => slopes_at(lines[..last], Int(id)))
        + if lines[last].equation.b != 0 { ids.count(id => Int(id) == last) } else { 0 }
  }
}

spec fn is_sloped_like_its_line(rule: Rule, lines: [mesh.Line]) -> Bool {
  (slopes_at(lines, Int(rule.line)) == 1) == (rule.equation.b != 0)
}

spec fn sloped_labels(lines: [mesh.Line], rules: [MapEntry<Text, Rule>], number: Int) -> Int {
  if slopes_at(lines, number) == 1 { labels_on(rules, number).size } else { 0 }
}

proof fn count_labels(ids: [LineId], lines: [mesh.Line], rules: [MapEntry<Text, Rule>]) {
  require has_each_once(ids, lines.size)
  require every entry in rules { is_sloped_like_its_line(entry.value, lines) }
  claim ids.sum(id => sloped_labels(lines, rules, Int(id)))
    == rules.count(entry => entry.value.equation.b != 0)
  decreases rules.size

  if rules.last() is some(last) {
    spec rest = rules[..rules.size - 1]
    spec number = Int(last.value.line)
    count_labels(ids, lines, rest)
    prove ids.sum(id => sloped_labels(lines, rules, Int(id)))
      == ids.sum(id => sloped_labels(lines, rest, Int(id)))
        + if slopes_at(lines, number) == 1 { ids.count(id => Int(id) == number) } else { 0 }
  }
}
