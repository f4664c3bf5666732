import arrangement { Arrangement }

// The a, b and c of a·x + b·y = c.
pub type Row = (Int, Int, Int)

// With so few values, lines are often parallel, identical, vertical or through one point.
pub type Small = Int where -3 <= it <= 3
pub type SmallRows = List<(Small, Small, Small)> where it.size <= 9

// Leaves out the rows that aren't lines, which `add` refuses.
pub fn lines_of(rows: SmallRows) -> List<Row> {
  rows.filter_map(((a, b, c)) => if a == 0 and b == 0 { none } else { (Int(a), Int(b), Int(c)) })
}

// Labels each line with its row's number.
pub fn arrange(rows: [Row]) -> Arrangement {
  var plane = Arrangement()
  for number, (a, b, c) in rows {
    plane.add("{number}", a, b, c) catch e { panic("{e}") }
  }

  plane
}
