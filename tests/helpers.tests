import arrangement {
  Arrangement, CellId, Condition, Edge, Fraction, Outcome, Place, Point, Range, Relation, Side,
}
import big { Integer }
import random

// The a, b and c of a·x + b·y = c.
pub type Row = (Int, Int, Int)

// With so few values, lines are often parallel, identical, vertical or through one point.
pub type Small = Int where -3 <= it <= 3
pub type SmallRows = List<(Small, Small, Small)> where it.size <= 9
pub type WideRows = List<Row> where it.size <= 5

// Leaves out the rows that aren't lines, which `add` refuses.
pub fn lines_of(rows: SmallRows) -> List<Row> {
  only_lines(rows.map(((a, b, c)) => (Int(a), Int(b), Int(c))))
}

fn only_lines(rows: [Row]) -> List<Row> { rows.filter(((a, b, _)) => a != 0 or b != 0) }

// What a test draws, to make lines of each scale from.
pub data Figure { small: SmallRows, wide: WideRows }

// Random wide lines are almost never parallel or through one point, so the scales in the
// middle make huge coefficients from small ones.
pub type Scale = small | skewed | stretched | nudged | extreme | wide

const huge = 1 << 59

const extremes: List<Int> = [
  Int.min_value(),
  Int.min_value() + 1,
  -1,
  0,
  1,
  Int.max_value() - 1,
  Int.max_value(),
]

// A test that calls this runs once for each scale.
pub fn Figure.at_each_scale(self) -> List<Row> { @at_scale(each(Scale.all)) }

pub fn Figure.at_scale(self, scale: Scale) -> List<Row> {
  rows = lines_of(@small)
  match scale {
    :small => rows

    // This change of coordinates keeps every coincidence, and makes the slopes almost equal.
    :skewed => rows.map(((a, b, c)) => {
      (a * huge + b * (huge + 1), a * (huge - 1) + b * huge, c + a * (huge + 7) - b * 12_345)
    })

    // This one keeps vertical lines too, and shrinks the figure to a speck.
    :stretched => rows.map(((a, b, c)) => {
      (a * (huge + 1) + b * 5, b * (huge - 1), c + a * (huge / 3) - b * (huge / 7))
    })

    // These lines only just miss being parallel, identical, vertical or through one point.
    :nudged => List.filled_by(rows.size, at => {
      (a, b, c) = rows[at]
      (a * huge + at % 2, b * huge + at % 3 - 1, c * huge + at / 4)
    })

    // These have the largest products, and a coefficient that can't be negated.
    :extreme => rows.map(((a, b, c)) => (extremes[a + 3], extremes[b + 3], extremes[c + 3]))

    :wide => only_lines(@wide)
  }
}

pub fn labeled(lines: [(Text, Int, Int, Int)]) -> Arrangement {
  var plane = Arrangement()
  for (label, a, b, c) in lines {
    plane.add(label, a, b, c) catch e { panic("{e}") }
  }

  plane
}

// Labels each line with its row's number.
pub fn arrange(rows: [Row]) -> Arrangement { labeled(numbered(rows)) }

// The same, but adds them in a random order.
pub fn arrange_shuffled(rows: [Row], seed: u64) -> Arrangement {
  var lines = numbered(rows), rng = random.new(seed)
  rng.shuffle(edit lines)
  labeled(lines)
}

fn numbered(rows: [Row]) -> List<(Text, Int, Int, Int)> {
  List.filled_by(rows.size, at => ("{at}", rows[at].0, rows[at].1, rows[at].2))
}

// A limit is drawn as a small fraction, or as a coordinate of a vertex, so that limits are often
// equal or through a vertex, at any scale.
pub type Choice = no_limit | fraction(Top, Bottom) | vertex(u8)
pub type Top = Int where -8 <= it <= 8
pub type Bottom = Int where 1 <= it <= 3

// What a test draws, to make a range from.
pub data Frame { x: (Choice, Choice), y: (Choice, Choice) }

pub fn Frame.range(self, plane: Arrangement, is_whole: Bool = false) -> Range {
  corners = plane.vertices().map(vertex => vertex.point)
  (lowest_x, highest_x) = limits(@x, corners.map(point => point.x))
  (lowest_y, highest_y) = limits(@y, corners.map(point => point.y))
  Range(lowest_x, highest_x, lowest_y, highest_y, is_whole) catch e { panic("{e}") }
}

fn limits(choices: (Choice, Choice), corners: [Fraction]) -> (Fraction?, Fraction?) {
  (one, other) = (limit(choices.0, corners), limit(choices.1, corners))
  is_backward = one is some(low) and other is some(high) and high.is_less_than(low)
  if is_backward { (other, one) } else { (one, other) }
}

fn limit(choice: Choice, corners: [Fraction]) -> Fraction? {
  match choice {
    :no_limit => none
    :fraction(top, bottom) => Fraction(top, bottom)
    :vertex(pick) => if corners.is_empty() {
      Fraction(0)
    } else {
      corners[Int(pick) % corners.size]
    }
  }
}

// What a test draws, to make conditions on the rows' labels from.
pub type Wishes = List<(u8, Relation)> where it.size <= 6

pub fn conditions_on(rows: [Row], wishes: [(u8, Relation)]) -> List<Condition> {
  if rows.is_empty() { return [] }
  wishes.map(((pick, relation)) => ("{Int(pick) % rows.size}", relation))
}

pub fn workshop() -> Arrangement {
  labeled([("wood", 2, 3, 12), ("hours", 1, 1, 5), ("space", 1, 2, 7)])
}

table sign_of(outcome: Outcome) -> Str {
  :less    => "<"
  :equal   => "="
  :greater => ">"
}

// A place is named by its outcomes, as in "<=>".
pub fn name_of(plane: Arrangement, place: Place) -> Text {
  plane.outcomes(place).map(sign_of).join("")
}

// Finds a cell by its sides, as in "<<>".
pub fn cell_named(plane: Arrangement, name: Str) -> CellId {
  sides = name.bytes.map(sign => if sign == '<' { Side.less } else { :greater })
  plane.cells().first_where(cell => cell.sides == sides)?.id else panic("{name} can occur")
}

// Returns a point on an edge that isn't one of its ends.
pub fn point_inside(plane: Arrangement, edge: Edge) -> Point {
  equation = plane.line(edge.line).equation
  start = edge.start.map(id => plane.vertex(id).point)
  end = edge.end.map(id => plane.vertex(id).point)
  if equation.b == 0 {
    y = between(start.map(point => point.y), end.map(point => point.y))
    return Point { x: Fraction(equation.c, equation.a), y }
  }

  x = between(start.map(point => point.x), end.map(point => point.x))
  Point { x, y: equation.height_at(x) else panic("the line isn't vertical") }
}

fn between(start: Fraction?, end: Fraction?) -> Fraction {
  match (start, end) {
    (some(low), some(high)) =>
      Fraction.of_big(low.numerator.add(high.numerator), low.denominator.add(high.denominator))
    (some(low), none) => plus(low, Fraction(1000))
    (none, some(high)) => plus(high, Fraction(-1000))
    (none, none) => Fraction(-1000)
  }
}

pub fn plus(one: Fraction, other: Fraction) -> Fraction {
  top = one.numerator.mul(other.denominator).add(other.numerator.mul(one.denominator))
  Fraction.of_big(top, one.denominator.mul(other.denominator))
}

// Returns a point that's moved by far less than the gap between any vertex and another line.
pub fn beside(point: Point, right: Int, up: Int) -> Point {
  fineness = Integer.from_int(10).pow(80)
  Point {
    x: plus(point.x, Fraction.of_big(Integer.from_int(right), fineness)),
    y: plus(point.y, Fraction.of_big(Integer.from_int(up), fineness)),
  }
}
