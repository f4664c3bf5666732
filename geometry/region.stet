// Convex regions that may include parts of their boundary, and the simplest point in one.

import big { Integer }
import ./equation { Equation, Point }
import ./fraction { Fraction }
import ./integers { is_negative }
import ./interval { Interval, Limit }

// How a·x + b·y has to compare with c.
pub type Relation = less | at_most | equal | at_least | greater

// The points where a·x + b·y ≤ c, or a·x + b·y < c if it's strict. It's a floor if b is negative,
// and otherwise a ceiling.
pub data HalfPlane { a: Integer, b: Integer, c: Integer, is_strict: Bool } where not b.is_zero()

// The points that have their x in `across`, and are in all of `halves`.
pub type Region { pub readonly across: Interval, pub readonly halves: List<HalfPlane> }

// Whether a left side that exceeds the right by this much has the relation to it.
pub spec fn Relation.fits(self, excess: Int) -> Bool {
  match self {
    :less => excess < 0
    :at_most => excess <= 0
    :equal => excess == 0
    :at_least => excess >= 0
    :greater => excess > 0
  }
}

// One fraction less another, times their denominators.
pub spec fn difference(one: Fraction, other: Fraction) -> Int {
  one.top() * other.bottom() - other.top() * one.bottom()
}

// a·x + b·y - c at the point, times its denominators, which are positive.
pub spec fn excess_of(a: Integer, b: Integer, c: Integer, point: Point) -> Int {
  a.value() * point.x.top() * point.y.bottom()
    + b.value() * point.y.top() * point.x.bottom()
    - c.value() * point.x.bottom() * point.y.bottom()
}

pub spec fn is_under(excess: Int, is_strict: Bool) -> Bool {
  if is_strict { excess < 0 } else { excess <= 0 }
}

pub spec fn HalfPlane.has(self, point: Point) -> Bool {
  is_under(excess_of(@a, @b, @c, point), @is_strict)
}

pub spec fn is_in_all(halves: [HalfPlane], point: Point) -> Bool {
  every half in halves { half.has(point) }
}

pub spec fn Region.has(self, point: Point) -> Bool {
  @across.has(point.x) and is_in_all(@halves, point)
}

// Returns the whole plane.
pub fn Region.new() -> Region {
  claim every point: Point { result.has(point) }

  Region { across: Interval(), halves: [] }
}

// Leaves just the points where the equation's left side has this relation to its right.
pub fn Region.keep(edit self, equation: Equation, relation: Relation) {
  claim every point: Point {
    @has(point) == ((old self).has(point) and relation.fits(equation.excess(point)))
  }

  Equation { a, b, c } = equation
  @keep_related(Integer.from_int(a), Integer.from_int(b), Integer.from_int(c), relation)
}

// Leaves just the points whose x has this relation to the value.
pub fn Region.keep_x(edit self, relation: Relation, value: Fraction) {
  claim every point: Point {
    @has(point) == ((old self).has(point) and relation.fits(difference(point.x, value)))
  }

  @keep_related(value.denominator, Integer.from_int(0), value.numerator, relation)
}

pub fn Region.keep_y(edit self, relation: Relation, value: Fraction) {
  claim every point: Point {
    @has(point) == ((old self).has(point) and relation.fits(difference(point.y, value)))
  }

  @keep_related(Integer.from_int(0), value.denominator, value.numerator, relation)
}

fn Region.keep_related(edit self, a: Integer, b: Integer, c: Integer, relation: Relation) {
  claim every point: Point {
    @has(point) == ((old self).has(point) and relation.fits(excess_of(a, b, c, point)))
  }

  is_strict = relation is :less | :greater
  if relation is :less | :at_most | :equal { @keep_under(a, b, c, is_strict) }
  if relation is :equal | :at_least | :greater { @keep_under(a.neg(), b.neg(), c.neg(), is_strict) }
}

fn Region.keep_under(
  edit self,
  take a: Integer,
  take b: Integer,
  take c: Integer,
  is_strict: Bool,
) {
  claim every point: Point {
    @has(point) == ((old self).has(point) and is_under(excess_of(a, b, c, point), is_strict))
  }

  if b.is_zero() {
    @across.keep(Limit { a, c, is_strict })
  } else {
    @halves.push(HalfPlane { a, b, c, is_strict })
  }
}

// The y that the halves leave at one x, and which halves are the tightest there.
pub data Column { upward: Interval, floor: Size? = none, ceiling: Size? = none }

pub spec fn Region.is_source_of(self, column: Column) -> Bool {
  (column.floor is not some(floor) or (floor < @halves.size and @halves[floor].b.value() < 0))
    and (column.ceiling is not some(ceiling)
      or (ceiling < @halves.size and @halves[ceiling].b.value() > 0))
}

pub fn Region.column_at(self, x: Fraction) -> Column {
  claim every y: Fraction { result.upward.has(y) == is_in_all(@halves, Point { x, y }) }
  claim @is_source_of(result)

  var column = Column { upward: Interval() }
  for at, half in @halves {
    if not column.upward.keep(half.limit_at(x)) { continue }
    if half.b.negative { column.floor = at } else { column.ceiling = at }
  }

  column
}

fn HalfPlane.limit_at(self, x: Fraction) -> Limit {
  claim every y: Fraction { result.has(y) == @has(Point { x, y }) }

  rest = @c.mul(x.denominator).sub(@a.mul(x.numerator))
  Limit { a: @b.mul(x.denominator), c: rest, is_strict: @is_strict }
}

// Returns the floor and the ceiling that leave a column too little room.
pub fn Region.pinch(self, column: Column) -> (read HalfPlane, read HalfPlane) {
  proved require @is_source_of(column)
  claim @halves.has(result.0) and result.0.b.value() < 0
  claim @halves.has(result.1) and result.1.b.value() > 0

  (some(floor), some(ceiling)) =
    (column.floor, column.ceiling) else panic("a column that's open at one end has room")
  (@halves[floor], @halves[ceiling])
}

// Returns the point with the simplest x, and then the simplest y, or none if there's no point.
//
// It tries the simplest x that isn't ruled out. If a floor and a ceiling leave no room there, they
// rule out every x up to where they cross. That's Newton's method, so it takes few tries.
pub fn Region.simplest_point(self) -> Point? {
  claim if result is some(point) {
    @has(point)
  } else {
    every point: Point { not @has(point) }
  }

  var across = copy @across

  // allow(may-not-terminate): no floor and ceiling rule out an x twice.
  loop {
    invariant every value: Fraction {
      if across.has(value) { @across.has(value) }
    }

    invariant every point: Point {
      if @has(point) { across.has(point.x) }
    }

    x = try across.simplest()
    column = @column_at(x)
    if column.upward.simplest() is some(y) { return Point { x, y } }

    (floor, ceiling) = @pinch(column)
    a = floor.a.mul(ceiling.b).sub(ceiling.a.mul(floor.b))
    c = floor.c.mul(ceiling.b).sub(ceiling.c.mul(floor.b))
    is_strict = floor.is_strict or ceiling.is_strict
    prove every point: Point {
      if @has(point) {
        is_under(a.value() * point.x.top() - c.value() * point.x.bottom(), is_strict)
      }
    } by {
      y_cancels(floor, ceiling, point)
    }

    if a.is_zero() {
      prove every point: Point {
        if @has(point) { is_under(-c.value(), is_strict) }
      } by {
        prove is_under(-c.value() * point.x.bottom(), is_strict)
      }

      if is_negative(c) or (c.is_zero() and is_strict) { return none }
      panic("parallel lines that leave no room at one x leave none anywhere")
    }

    across.keep(Limit { a, c, is_strict })
  }
}

// A sum of positive multiples of a floor and a ceiling limits x alone.
proof fn y_cancels(floor: HalfPlane, ceiling: HalfPlane, point: Point) {
  require floor.b.value() < 0, ceiling.b.value() > 0, floor.has(point), ceiling.has(point)

  spec a = floor.a.value() * ceiling.b.value() - ceiling.a.value() * floor.b.value()
  spec c = floor.c.value() * ceiling.b.value() - ceiling.c.value() * floor.b.value()
  spec excess = a * point.x.top() - c * point.x.bottom()
  claim is_under(excess, floor.is_strict or ceiling.is_strict)

  spec under_floor = excess_of(floor.a, floor.b, floor.c, point)
  spec under_ceiling = excess_of(ceiling.a, ceiling.b, ceiling.c, point)
  prove excess * point.y.bottom()
    == under_floor * ceiling.b.value() - under_ceiling * floor.b.value()
}
