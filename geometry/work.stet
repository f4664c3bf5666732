// What the steps of a spread and of a sweep cost, so that one can keep pace with the other.
//
// Work is counted in tests of which side of a line a point is on, and testing a demand is one of
// those. These estimates decide which search finishes first, and never change an answer.

// Sampling a place takes at least as long as this many tests.
const place_work = 50

// Making a point and recording its place takes about as long as this many.
const point_work = 10

// A spread samples each place, and tests that sample against the demands. A sample that fails may
// do so at the first, so the tests are only counted if it meets them all.
pub fn to_try_place(demands_met: Size) -> Size { place_work + demands_met }

// A sweep makes each point, whether or not it turns out to meet the demands.
pub fn to_make_points(count: Size) -> Int { count * point_work }

// It stops at the first demand that a point fails, so it only pays for those before that one.
pub fn to_test_point(demands_met: Size) -> Size { demands_met }

// Its walk to a point tests the edges of each cell that it leaves.
pub fn to_leave_cell(edge_count: Size) -> Size { edge_count }

// The last cell's edges are tested once to end the walk, and twice more by `locate`.
pub fn to_end_in_cell(edge_count: Size) -> Int { 3 * edge_count }
