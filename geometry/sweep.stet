// Finds the places that a range's whole points are in, one point at a time.
//
// A sweep only does as much work as it's been allowed, so it can run beside another search.

import big { Integer }
import ./demand { Demand }
import ./equation { Point }
import ./fraction { Fraction }
import ./integers { quotient_down, quotient_up }
import ./mesh { CellId, Mesh, bottom_cell }
import ./range { Range }
import ./walk { Place, locate, walk_toward }
import ./work

// The whole numbers between two limits.
type Run { first: Integer, count: Size }

pub type Sweep {
  across: Run,
  upward: Run,
  point_count: Size,
  points_done: Size = 0,

  // The work that's been allowed and not yet done. It's negative while the sweep is ahead.
  credit: Int,

  // Each walk starts where the last one ended, which is usually near.
  cell: CellId = bottom_cell,

  // The places of the points so far that meet every demand.
  pub readonly places: Set<Place> = Set(),
}

// Returns none unless the range is of whole numbers and has all four limits, or if it has too many
// points to count.
pub fn Sweep.of(range: Range) -> Sweep? {
  if not range.is_whole { return none }

  across = try run_between(try range.lowest_x, try range.highest_x)
  upward = try run_between(try range.lowest_y, try range.highest_y)
  point_count = try Size.of(try across.count.checked_mul(upward.count))

  // Every point is paid for first, so a sweep that's sure to be the slower search never starts.
  Sweep { across, upward, point_count, credit: -work.to_make_points(point_count) }
}

fn run_between(low: Fraction, high: Fraction) -> Run? {
  first = quotient_up(low.numerator, low.denominator)
  last = quotient_down(high.numerator, high.denominator)
  count = try Size.of(try last.sub(first).add_int(1).to_int())
  Run { first, count }
}

fn Run.at(self, step: Size) -> Fraction { Fraction.whole(@first.add_int(step)) }

// Allows some more work, and returns whether every point has now been tried.
pub fn Sweep.advance(edit self, mesh: Mesh, demands: [Demand], allowed: Size) -> Bool {
  proved require mesh.is_linked(mesh.lines.size)

  @credit += allowed
  while @points_done < @point_count {
    if @credit < 0 { return false }

    (column, row) = (@points_done / @upward.count, @points_done % @upward.count)
    @visit(mesh, demands, Point { x: @across.at(column), y: @upward.at(row) })
    @points_done += 1
  }

  true
}

// Records a point's place if it meets every demand, and pays for the work.
fn Sweep.visit(edit self, mesh: Mesh, demands: [Demand], point: Point) {
  proved require mesh.is_linked(mesh.lines.size)

  demands_met = demands.find_where(demand => not demand.is_met_at(point)) else demands.size
  @credit -= work.to_test_point(demands_met)
  if demands_met < demands.size { return }

  for half in walk_toward(mesh, @cell, point) {
    @credit -= work.to_leave_cell(mesh.cells[@cell].boundary.size)
    @cell = mesh.cell_of(half.twin())
  }

  @credit -= work.to_end_in_cell(mesh.cells[@cell].boundary.size)
  @places.add(locate(mesh, point, @cell))
}
