// Why a line has the labels that it should.

part of arrangement

// Two labels share a line just when one's equation is a multiple of the other's.
pub proof fn identical_lines_merge(plane: Arrangement, one: Text, other: Text) {
  require plane.rules.has(one), plane.rules.has(other)

  spec first = plane.rules[one]
  spec second = plane.rules[other]
  claim (first.line == second.line) == is_same_line(first.equation, second.equation)

  spec first_line = plane.mesh.lines[first.line].equation
  spec second_line = plane.mesh.lines[second.line].equation
  lines_are_distinct(plane.mesh, first.line, second.line)
  if first.line == second.line {
    same_line_is_transitive(first.equation, first_line, second.equation)
  } else if is_same_line(first.equation, second.equation) {
    // Then their lines would be the same too, and no line is there twice.
    same_line_is_transitive(first_line, first.equation, second.equation)
    same_line_is_transitive(first_line, second.equation, second_line)
  }
}

// A new rule comes last, so it only adds a label to the end of its own line's.
proof fn a_new_rule_adds_one_label(before: Arrangement, rules: [MapEntry<Text, Rule>]) {
  spec earlier = before.rules.entry_list()

  require rules.size == earlier.size + 1, earlier.is_prefix_of(rules)

  spec entry = rules[earlier.size]
  claim every number in 0..=before.labels_by_line.size {
    labels_on(rules, number)
      == (before.labels_by_line.get(number) else [])
        + if Int(entry.value.line) == number { [entry.key] } else { [] }
  }

  // If the rule's line is new, no earlier rule is on it.
  no_labels(earlier, before.labels_by_line.size)
}

proof fn no_labels(rules: [MapEntry<Text, Rule>], line: Int) {
  require every entry in rules { Int(entry.value.line) != line }
  claim labels_on(rules, line).size == 0
}
