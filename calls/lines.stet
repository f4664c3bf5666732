// Building an arrangement, and reading back its lines and their labels.

part of arrangement

// What was added under a label. Rules on one line each keep the equation that they were given, so
// they can disagree about which side is `less`.
pub data Rule { equation: Equation, line: LineId }

// A distinct line, with the equation of its first label.
pub data Line { id: LineId, equation: Equation, labels: List<Text> }

pub type AddError = not_a_line(Text) | label_in_use(Text)

pub AddError is Shown {
  fn text(self) -> Text {
    match self {
      :not_a_line(label) => "\"{label}\" isn't a line, since a and b are both 0"
      :label_in_use(label) => "there's already a line labeled \"{label}\""
    }
  }
}

pub data UnknownLabel { label: Text }

pub UnknownLabel is Shown {
  fn text(self) -> Text { "there's no line labeled \"{@label}\"" }
}

// Returns the whole plane, as one cell.
pub fn Arrangement.new() -> Arrangement {
  Arrangement { rules: Map(), labels_by_line: [], mesh: Mesh() }
}

// Adds the line a·x + b·y = c. If that line is already there, it gains the label.
pub fn Arrangement.add(edit self, label: Str, a: Int, b: Int, c: Int) -> ignorable LineId
    fails AddError {
  claim fails == ((a == 0 and b == 0) or (old @rules).has(label))
  claim if fails { identical(self, old self) }
  claim if succeeds {
    @rules.get(label) == Rule { equation: Equation { a, b, c }, line: result }
  }

  // The new rule comes last, and so does its side in each pattern.
  claim if succeeds {
    @rules.keys() == (old @rules).keys() + [label]
      and @rules.values() == (old @rules).values() + [@rules[label]]
  }

  claim every other: Text {
    other == label or @rules.get(other) == (old @rules).get(other)
  }

  claim @mesh.keeps_ids_of(old @mesh)

  if a == 0 and b == 0 { fail :not_a_line(label) }
  if @rules.has(label) { fail :label_in_use(label) }

  added = Equation { a, b, c }
  line = @mesh.add(added)
  @labels_by_line.grow_to(@mesh.lines.size, [])
  @labels_by_line[Int(line)].push(label)
  @rules[label] = Rule { equation: added, line }
  proof a_new_rule_adds_one_label(old self, @rules.entry_list())
  line
}

// Identical lines count once.
pub fn Arrangement.line_count(self) -> Size { @mesh.lines.size }

// Returns a line with all its labels, in the order in which they were added.
pub fn Arrangement.line(self, id: LineId) -> Line {
  claim result.id == id and result.labels == labels_on(@rules.entry_list(), Int(id))
  claim result.labels.size > 0 and @rules.get(result.labels[0])?.equation == result.equation

  Line { id, equation: @mesh.lines[id].equation, labels: @labels_by_line[Int(id)] }
}

// Returns every distinct line, in order of id.
pub fn Arrangement.lines(self) -> List<Line> {
  claim result.size == @mesh.lines.size
  claim every number, line in result { line == @line(LineId(number)) }

  List.filled_by(@line_count(), number => @line(LineId(number)))
}

// ---- The terms that the claims use ----

// The labels of the rules that are on a line, in order.
pub spec fn labels_on(rules: [MapEntry<Text, Rule>], line: Int) -> [Text] {
  rules.filter(entry => Int(entry.value.line) == line).map(entry => entry.key)
}

// ---- Private helpers ----

fn Arrangement.rule(self, label: Str) -> Rule { @rules.get(label) else fail UnknownLabel { label } }
