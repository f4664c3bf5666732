// A program that uses the package. A workshop makes x chairs and y tables in a week, and wants to
// know which of its limits can be broken together. It then compares three quotes for delivery.

import arrangement { Arrangement, Cell, Fraction, Point }

fn describe(plane: Arrangement, cell: Cell) -> Text {
  labels = plane.rules.keys()
  var over = List<Text>()
  for at, side in cell.sides {
    if side == :greater { over.push(labels[at]) }
  }

  if over.is_empty() { "within every limit" } else { "over on {over.join(", ")}" }
}

fn compare_limits() {
  var plane = Arrangement()
  plane.add("wood", 2, 3, 12)  // 2x + 3y = 12
  plane.add("hours", 1, 1, 5)
  plane.add("space", 1, 2, 7)

  Console.print("{plane.cell_count()} of the 8 combinations can occur:")
  for cell in plane.cells() {
    Console.print("  {describe(plane, cell)}, as at {cell.sample}")
  }

  for vertex in plane.vertices() {
    labels = vertex.lines.flat_map(id => plane.line(id).labels)
    Console.print("{vertex.point} is right at the limit of {labels.join(", ")}")
  }

  if plane.locate(Point { x: Fraction(1), y: Fraction(5, 2) }) is :cell(plan) {
    for step in plane.neighbors(plan) {
      Console.print("One step from (1, 5/2): {describe(plane, plane.cell(step.cell))}")
    }
  }
}

// A quote's price y for x miles is a fee plus a rate, so -rate·x + y = fee.
fn compare_quotes() {
  var quotes = Arrangement()
  quotes.add("Bikes", -3, 1, 5)
  quotes.add("Vans", -1, 1, 20)
  quotes.add("Rail", 0, 1, 50)

  Console.print("The middle quote is from:")
  for piece in quotes.median() else [] {
    until = if piece.end is some(corner) { "up to {corner.x} miles" } else { "after that" }
    Console.print("  {quotes.line(piece.line).labels.join(" and ")}, {until}")
  }
}

fn main() {
  compare_limits()
  compare_quotes()
}
