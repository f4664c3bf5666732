import arrangement { AddError, Arrangement, Equation, UnknownLabel }
import ./helpers { Figure, arrange, workshop }

test "identical lines merge, and keep their labels and equations" {
  var plane = Arrangement()
  cost = plane.add("cost", 2, 3, 12)
  plane.add("parallel", 2, 3, 13)
  expect plane.add("doubled", 4, 6, 24) == cost and plane.add("negated", -2, -3, -12) == cost
  expect plane.lines().map(line => line.labels) == [["cost", "doubled", "negated"], ["parallel"]]
  expect plane.rules.get("negated")?.equation == Equation { a: -2, b: -3, c: -12 }
  expect plane.cell_count() == 3
}

test "lines merge even if one can't be negated in an Int" {
  least = Int.min_value()
  expect arrange([(least, least, least), (1, 1, 1), (least, 0, 0), (1, 0, 0)]).line_count() == 2
}

test "a copy takes a label in capitals and an empty one, and the original is unchanged" {
  original = workshop()
  var plane = copy original
  line = plane.add("Wood", 1, 0, 0)
  expect plane.add("", -2, 0, 0) == line and plane.line(line).labels == ["Wood", ""]
  expect (plane.line_count(), plane.vertex_count(), plane.edge_count(), plane.cell_count())
    == (4, 4, 13, 10)
  expect original.rules.size == 3 and original.cell_count() == 6
}

test "a refused line changes nothing" {
  var plane = Arrangement()
  plane.add("cost", 2, 3, 12)
  expect plane.add("flat", 0, 0, each(0, 1)) fails :not_a_line("flat")
  expect plane.add("cost", 1, 0, 0) fails :label_in_use("cost")
  expect plane.rules.keys() == ["cost"] and plane.cell_count() == 2
}

test "what isn't a line is refused as that, even if its label is in use" {
  var plane = workshop()
  expect plane.add("wood", 0, 0, each(0, 12)) fails :not_a_line("wood")
}

test "a failure names its label" {
  expect "{AddError.not_a_line("flat")}" == `"flat" isn't a line, since a and b are both 0`
  expect "{AddError.label_in_use("cost")}" == `there's already a line labeled "cost"`
  expect UnknownLabel { label: "cots" }.text() == `there's no line labeled "cots"`
}

test "labels share a line just when their equations are multiples" (figure: Figure) {
  rows = figure.at_each_scale()
  plane = arrange(rows)
  expect plane.lines().sum(line => line.labels.size) == rows.size
  for number, (a, b, c) in rows {
    labels = plane.line(try plane.rules.get("{number}")?.line).labels
    for other, (d, e, f) in rows {
      is_multiple =
        i128(a) * e == i128(b) * d and i128(a) * f == i128(c) * d and i128(b) * f == i128(c) * e
      expect labels.has("{other}") == is_multiple
    }
  }
}
