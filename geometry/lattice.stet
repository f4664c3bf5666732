// Finds the simplest whole point in a region, in about as many steps as its numbers have digits.

import big { Integer }
import ./equation { Point }
import ./fraction { Fraction }
import ./interval { quotient_down, quotient_up }
import ./region { HalfPlane, Region }

// Returns the whole point with the x nearest to 0, the positive one on a tie, and then the y
// nearest to 0. It's none if there's no whole point.
pub fn simplest_whole_point(region: Region) -> Point? {
  start = try region.across.nearest_whole()
  right = first_whole_point(region, start, 1)
  if right is some(point) and point.x.numerator == start { return right }

  left = first_whole_point(region, start.sub_int(1), -1) else return right
  if right is some(point) and point.x.numerator.abs().compare(left.x.numerator.abs()) <= 0 {
    return right
  }

  left
}

// To the right, or to the left.
type Direction = Int where it == 1 or it == -1

// Looks from column to column. If a floor and a ceiling have no whole point between them, it skips
// to where they do.
fn first_whole_point(region: Region, start: Integer, direction: Direction) -> Point? {
  var x = copy start

  // allow(may-not-terminate): each skip passes where the floor and the ceiling cross, or reaches a
  // whole point between them. If the column is still empty, it has a tighter floor or ceiling.
  while region.across.has_whole(x) {
    across = Fraction.whole(x)
    column = region.column_at(across)
    if column.upward.nearest_whole() is some(y) { return Point { x: across, y: Fraction.whole(y) } }

    (floor, ceiling) = region.pinch(column)
    skipped = try empty_columns(Ramp.of(floor, x, direction), Ramp.of(ceiling, x, direction))
    x = x.add(skipped.mul_int(direction))
  }

  none
}

// A line whose height after t steps is (rise·t + offset) / run. The run is positive.
type Ramp { rise: Integer, offset: Integer, run: Integer }

// Returns the last line that a half's whole points can be on, as it's seen from a column.
fn Ramp.of(half: HalfPlane, x: Integer, direction: Direction) -> Ramp {
  room = half.c.sub(half.a.mul(x)).sub_int(if half.is_strict { 1 } else { 0 })
  if half.b.negative {
    Ramp { rise: half.a.mul_int(direction), offset: room.neg(), run: half.b.neg() }
  } else {
    Ramp { rise: half.a.mul_int(-direction), offset: room, run: half.b }
  }
}

// Returns the line's height above y = slope·t + level. That takes whole points to whole points.
fn Ramp.sheared(self, slope: Integer, level: Integer) -> Ramp {
  Ramp { rise: @rise.sub(slope.mul(@run)), offset: @offset.sub(level.mul(@run)), run: @run }
}

// Returns a rising line with its axes swapped.
fn Ramp.transposed(self) -> Ramp { Ramp { rise: @run, offset: @offset.neg(), run: @rise } }

// Returns how many columns, from t = 0, have no whole point on or between the lines, or none if no
// column has one. If the floor starts above the ceiling, it only counts to where they cross.
//
// This is Euclid's algorithm on both slopes at once. It shears the lines until they rise by less
// than 1 in a step, and then asks the same question about rows.
fn empty_columns(floor: Ramp, ceiling: Ramp) -> Integer? {
  overlap = floor.offset.mul(ceiling.run).sub(ceiling.offset.mul(floor.run))
  if overlap.sign() > 0 {
    spread = ceiling.rise.mul(floor.run).sub(floor.rise.mul(ceiling.run))
    return if spread.sign() > 0 { quotient_up(overlap, spread) } else { none }
  }

  // After this, the floor starts above -1 and doesn't fall, so no whole point is below row 0.
  (slope, level) = (quotient_down(floor.rise, floor.run), quotient_up(floor.offset, floor.run))
  (low, high) = (floor.sheared(slope, level), ceiling.sheared(slope, level))
  if high.offset.sign() >= 0 { return Integer.from_int(0) }
  if high.rise.sign() <= 0 { return none }
  if high.rise.compare(high.run) >= 0 { return steps_to_a_diagonal(low, high) }

  // allow(may-not-terminate): each level is a step of Euclid's algorithm on a line's Ints.
  row = if low.rise.is_zero() {
    Integer.from_int(0)
  } else {
    try empty_columns(high.transposed(), low.transposed())
  }

  quotient_up(high.run.mul(row).sub(high.offset), high.rise)
}

// Both lines start between the diagonals y = t - 1 and y = t. The floor is less steep than those
// and the ceiling isn't, so this returns how soon one of them reaches a diagonal.
fn steps_to_a_diagonal(floor: Ramp, ceiling: Ramp) -> Integer {
  falling = quotient_up(floor.offset.add(floor.run), floor.run.sub(floor.rise))
  if ceiling.rise == ceiling.run { return falling }

  rising = quotient_up(ceiling.offset.neg(), ceiling.rise.sub(ceiling.run))
  if rising.compare(falling) < 0 { rising } else { falling }
}
