// Finds the simplest whole point in a region, in about as many steps as its numbers have digits.

import big { Integer }
import ./equation { Point }
import ./fraction { Fraction }
import ./integers { is_negative, is_positive, quotient_down, quotient_up }
import ./region { HalfPlane, Region }

// Returns the whole point with the x nearest to 0, the positive one on a tie, and then the y
// nearest to 0. It's none if there's no whole point.
pub fn simplest_whole_point(region: Region) -> Point? {
  claim if result is some(point) { has_whole(region, point) }
  claim every other: Point {
    if has_whole(region, other) { result is some(point) and is_no_later(point, other) }
  }

  start = try region.across.nearest_whole()
  right = first_whole_point(region, start, 1)
  if right is some(point) and point.x.numerator.compare(start) == 0 { return right }

  left = first_whole_point(region, start.sub_int(1), -1) else return right
  if right is some(point) and point.x.numerator.abs().compare(left.x.numerator.abs()) <= 0 {
    return right
  }

  left
}

pub spec fn is_whole_point(point: Point) -> Bool { point.x.bottom() == 1 and point.y.bottom() == 1 }

pub spec fn has_whole(region: Region, point: Point) -> Bool {
  is_whole_point(point) and region.has(point)
}

// Whether one whole point is as simple as another.
pub spec fn is_no_later(point: Point, other: Point) -> Bool {
  (x, other_x) = (point.x.top(), other.x.top())
  if x == other_x { return point.y.top().abs() <= other.y.top().abs() }
  x.abs() < other_x.abs() or (x == -other_x and x > 0)
}

// To the right, or to the left.
type Direction = Int where it == 1 or it == -1

// Looks from column to column. If a floor and a ceiling have no whole point between them, it skips
// to where they do.
fn first_whole_point(region: Region, start: Integer, direction: Direction) -> Point? {
  proved require region.across.holds(start.value(), 1)
    or region.across.holds(start.value() - direction, 1)
  claim if result is some(point) {
    has_whole(region, point) and steps_from(start, direction, point) >= 0
  }

  claim every other: Point {
    if has_whole(region, other) and steps_from(start, direction, other) >= 0 {
      result is some(point)
        and steps_from(point.x.numerator, direction, other) >= 0
        and (point.x.top() != other.x.top() or point.y.top().abs() <= other.y.top().abs())
    }
  }

  var x = copy start

  // allow(may-not-terminate): each skip passes where the floor and the ceiling cross, or reaches a
  // whole point between them. If the column is still empty, it has a tighter floor or ceiling.
  while region.across.has_whole(x) {
    invariant if direction == 1 { x.value() >= start.value() } else { x.value() <= start.value() }
    invariant every other: Point {
      if has_whole(region, other) and steps_from(start, direction, other) >= 0 {
        steps_from(x, direction, other) >= 0
      }
    }

    across = Fraction.whole(x)
    column = region.column_at(across)
    if column.upward.nearest_whole() is some(y) { return Point { x: across, y: Fraction.whole(y) } }

    (floor, ceiling) = region.pinch(column)
    (low, high) = (Ramp.of(floor, x, direction), Ramp.of(ceiling, x, direction))
    prove every other: Point {
      if has_whole(region, other) and steps_from(x, direction, other) >= 0 {
        Spot { t: steps_from(x, direction, other), y: other.y.top() }.is_between(low, high)
      }
    }

    skipped = try empty_columns(low, high)
    x = x.add(skipped.mul_int(direction))
  }

  none
}

spec fn steps_from(x: Integer, direction: Direction, point: Point) -> Int {
  if direction == 1 { point.x.top() - x.value() } else { x.value() - point.x.top() }
}

// A line whose height after t steps is (rise·t + offset) / run.
type Ramp { rise: Integer, offset: Integer, run: Integer }
  claim @run.value() > 0

// A whole point, by its steps from a column and its height.
spec data Spot { t: Int, y: Int }

// How far the spot is above a line, times the line's run.
spec fn Spot.above(self, line: Ramp) -> Int {
  line.run.value() * @y - line.rise.value() * @t - line.offset.value()
}

spec fn Spot.is_between(self, floor: Ramp, ceiling: Ramp) -> Bool {
  @t >= 0 and @above(floor) >= 0 and @above(ceiling) <= 0
}

// Returns the last line that a half's whole points can be on, as it's seen from a column.
fn Ramp.of(half: HalfPlane, x: Integer, direction: Direction) -> Ramp {
  claim every point: Point {
    if is_whole_point(point) and half.has(point) {
      gap = Spot { t: steps_from(x, direction, point), y: point.y.top() }.above(result)
      if half.b.value() < 0 { gap >= 0 } else { gap <= 0 }
    }
  }

  room = half.c.sub(half.a.mul(x)).sub_int(if half.is_strict { 1 } else { 0 })
  if half.b.negative {
    Ramp { rise: half.a.mul_int(direction), offset: room.neg(), run: half.b.neg() }
  } else {
    Ramp { rise: half.a.mul_int(-direction), offset: room, run: half.b }
  }
}

// Returns the line's height above y = slope·t + level. That takes whole points to whole points.
fn Ramp.sheared(self, slope: Integer, level: Integer) -> Ramp {
  Ramp { rise: @rise.sub(slope.mul(@run)), offset: @offset.sub(level.mul(@run)), run: @run }
}

// Returns a rising line with its axes swapped.
fn Ramp.transposed(self) -> Ramp {
  proved require @rise.value() > 0

  Ramp { rise: @run, offset: @offset.neg(), run: @rise }
}

// Returns how many columns, from t = 0, have no whole point on or between the lines, or none if no
// column has one. If the floor starts above the ceiling, it only counts to where they cross.
//
// This is Euclid's algorithm on both slopes at once. It shears the lines until they rise by less
// than 1 in a step, and then asks the same question about rows.
fn empty_columns(floor: Ramp, ceiling: Ramp) -> Integer? {
  claim can_skip(floor, ceiling, result)

  overlap = floor.offset.mul(ceiling.run).sub(ceiling.offset.mul(floor.run))
  if is_positive(overlap) {
    spread = ceiling.rise.mul(floor.run).sub(floor.rise.mul(ceiling.run))
    prove every spot: Spot {
      if spot.is_between(floor, ceiling) { spread.value() * spot.t >= overlap.value() }
    } by {
      prove spread.value() * spot.t - overlap.value()
        == spot.above(floor) * ceiling.run.value() - spot.above(ceiling) * floor.run.value()
    }

    return if is_positive(spread) { quotient_up(overlap, spread) } else { none }
  }

  (slope, level) = (quotient_down(floor.rise, floor.run), quotient_up(floor.offset, floor.run))
  (low, high) = (floor.sheared(slope, level), ceiling.sheared(slope, level))
  count = empty_columns_over_axis(low, high)
  prove every spot: Spot {
    if spot.is_between(floor, ceiling) { count is some(skipped) and skipped.value() <= spot.t }
  } by {
    spec moved = Spot { t: spot.t, y: spot.y - slope.value() * spot.t - level.value() }
    prove moved.above(low) == spot.above(floor)
    prove moved.above(high) == spot.above(ceiling)
  }

  count
}

// Whether no whole point between the lines comes before this many steps, or at all if it's none.
spec fn can_skip(floor: Ramp, ceiling: Ramp, count: Integer?) -> Bool {
  (count is not some(steps) or steps.value() >= 0) and every spot: Spot {
    if spot.is_between(floor, ceiling) { count is some(steps) and steps.value() <= spot.t }
  }
}

// The same for a floor that starts just under row 0 or on it, and rises by less than 1 in a step.
fn empty_columns_over_axis(floor: Ramp, ceiling: Ramp) -> Integer? {
  proved require 0 <= floor.rise.value() < floor.run.value()
  proved require -floor.run.value() < floor.offset.value() <= 0
  claim can_skip(floor, ceiling, result)

  // The floor never falls to row -1, so the ceiling has to reach row 0.
  prove every spot: Spot {
    if spot.is_between(floor, ceiling) { spot.y >= 0 }
  }

  if not is_negative(ceiling.offset) { return Integer.from_int(0) }
  if not is_positive(ceiling.rise) { return none }
  if ceiling.rise.compare(ceiling.run) >= 0 { return steps_to_a_diagonal(floor, ceiling) }
  if floor.rise.is_zero() { return quotient_up(ceiling.offset.neg(), ceiling.rise) }

  (left, right) = (ceiling.transposed(), floor.transposed())
  prove every spot: Spot {
    if spot.is_between(floor, ceiling) { Spot { t: spot.y, y: spot.t }.is_between(left, right) }
  }

  // allow(may-not-terminate): each level is a step of Euclid's algorithm on a line's Ints.
  row = try empty_columns(left, right)
  climb = ceiling.run.mul(row).sub(ceiling.offset)
  prove every spot: Spot {
    if spot.is_between(floor, ceiling) { ceiling.rise.value() * spot.t >= climb.value() }
  }

  quotient_up(climb, ceiling.rise)
}

// Both lines start between the diagonals y = t - 1 and y = t. The floor is less steep than those
// and the ceiling isn't, so this returns how soon one of them reaches a diagonal.
fn steps_to_a_diagonal(floor: Ramp, ceiling: Ramp) -> Integer {
  proved require floor.rise.value() < floor.run.value(), floor.offset.value() > -floor.run.value()
  proved require ceiling.rise.value() >= ceiling.run.value(), ceiling.offset.value() < 0
  claim can_skip(floor, ceiling, result)

  prove every spot: Spot {
    if spot.is_between(floor, ceiling) {
      (floor.run.value() - floor.rise.value()) * spot.t >= floor.offset.value() + floor.run.value()
        or (ceiling.rise.value() - ceiling.run.value()) * spot.t >= -ceiling.offset.value()
    }
  }

  falling = quotient_up(floor.offset.add(floor.run), floor.run.sub(floor.rise))
  if ceiling.rise.compare(ceiling.run) == 0 { return falling }

  rising = quotient_up(ceiling.offset.neg(), ceiling.rise.sub(ceiling.run))
  if rising.compare(falling) < 0 { rising } else { falling }
}
