// Convex regions that may include parts of their boundary, and the simplest point in one.

import big { Integer }
import ./equation { Equation, Point }
import ./fraction { Fraction }
import ./interval { Interval, Limit }

// How a·x + b·y has to compare with c.
pub type Relation = less | at_most | equal | at_least | greater

// The points where a·x + b·y ≤ c, or a·x + b·y < c if it's strict. It's a floor if b is negative,
// and otherwise a ceiling.
pub data HalfPlane { a: Integer, b: Integer, c: Integer, is_strict: Bool } where not b.is_zero()

// The points that have their x in `across`, and are in all of `halves`.
pub type Region { pub readonly across: Interval, pub readonly halves: List<HalfPlane> }

// Returns the whole plane.
pub fn Region.new() -> Region { Region { across: Interval(), halves: [] } }

// Leaves just the points where the equation's left side has this relation to its right.
pub fn Region.keep(edit self, equation: Equation, relation: Relation) {
  Equation { a, b, c } = equation
  @keep_related(Integer.from_int(a), Integer.from_int(b), Integer.from_int(c), relation)
}

// Leaves just the points whose x has this relation to the value.
pub fn Region.keep_x(edit self, relation: Relation, value: Fraction) {
  @keep_related(value.denominator, Integer.from_int(0), value.numerator, relation)
}

pub fn Region.keep_y(edit self, relation: Relation, value: Fraction) {
  @keep_related(Integer.from_int(0), value.denominator, value.numerator, relation)
}

fn Region.keep_related(edit self, a: Integer, b: Integer, c: Integer, relation: Relation) {
  is_strict = relation is :less | :greater
  if relation is :less | :at_most | :equal { @keep_under(a, b, c, is_strict) }
  if relation is :equal | :at_least | :greater { @keep_under(a.neg(), b.neg(), c.neg(), is_strict) }
}

fn Region.keep_under(
  edit self,
  take a: Integer,
  take b: Integer,
  take c: Integer,
  is_strict: Bool,
) {
  if b.is_zero() {
    @across.keep(Limit { a, c, is_strict })
  } else {
    @halves.push(HalfPlane { a, b, c, is_strict })
  }
}

// The y that the halves leave at one x, and which halves are the tightest there.
pub data Column { upward: Interval, floor: Size? = none, ceiling: Size? = none }

pub fn Region.column_at(self, x: Fraction) -> Column {
  var column = Column { upward: Interval() }
  for at, half in @halves {
    if not column.upward.keep(half.limit_at(x)) { continue }
    if half.b.negative { column.floor = at } else { column.ceiling = at }
  }

  column
}

fn HalfPlane.limit_at(self, x: Fraction) -> Limit {
  rest = @c.mul(x.denominator).sub(@a.mul(x.numerator))
  Limit { a: @b.mul(x.denominator), c: rest, is_strict: @is_strict }
}

// Returns the floor and the ceiling that leave a column too little room.
pub fn Region.pinch(self, column: Column) -> (read HalfPlane, read HalfPlane) {
  (some(floor), some(ceiling)) =
    (column.floor, column.ceiling) else panic("a column that's open at one end has room")
  (@halves[floor], @halves[ceiling])
}

// Returns the point with the simplest x, and then the simplest y, or none if there's no point.
//
// It tries the simplest x that isn't ruled out. If a floor and a ceiling leave no room there, they
// rule out every x up to where they cross. That's Newton's method, so it takes few tries.
pub fn Region.simplest_point(self) -> Point? {
  var across = copy @across

  // allow(may-not-terminate): no floor and ceiling rule out an x twice.
  loop {
    x = try across.simplest()
    column = @column_at(x)
    if column.upward.simplest() is some(y) { return Point { x, y } }

    (floor, ceiling) = @pinch(column)
    a = floor.a.mul(ceiling.b).sub(ceiling.a.mul(floor.b))
    c = floor.c.mul(ceiling.b).sub(ceiling.c.mul(floor.b))
    if a.is_zero() { return none }  // They're parallel, so they leave no room anywhere.
    across.keep(Limit { a, c, is_strict: floor.is_strict or ceiling.is_strict })
  }
}
