# Notes

## Open questions about the spec
None.

## Rules that must always hold
1. Every combination of sides that can occur has a cell, and no two cells have the same one.
2. A cell's sample point is strictly on the side of each line that its pattern says, and so is the
   point that's written for it in decimals. Nothing else is rounded, whatever the size of the
   coefficients or of a range's limits.
3. Lines through one point make a single vertex.
4. Identical lines merge, and keep all their labels. Each label keeps its own sense of `less` and
   `greater`.
5. The order in which lines are added never changes the set of cells, a sample or a verdict.
6. A step to a neighbor crosses one line, and changes no other side.
7. The chain of rank k is on the kth lowest line at every x.
8. Every point of a range that meets the conditions is in exactly one listed place. Every sample is
   exactly in its range and its place, and meets its conditions.
9. Conditions are called impossible only when no point of the range meets them. The reason is
   impossible too, and wouldn't be without any one of its conditions.
10. The digits of a sample in decimals are right, whatever its size: each number is the sample's own
    value, rounded to the nearest at its last place, with a half going away from zero.
11. A sample that's said to fit a spreadsheet is exactly the same point, and so in its cell, after
    each number is rounded to 15 digits.

## Other rules
The owner has decided these five:
- A line with two labels takes one rank, unless the caller passes `counting: :labels`.
- A vertical line has no rank. It still makes vertices, edges and cells.
- The median of an even number of lines is the lower of the middle two.
- A cell is open, so its pattern has only `less` and `greater`, and `cells_where` finds no ties.
  They're reached by the questions that take a range or a place.
- An old id isn't refused. After another `add`, a cell's or an edge's id names one part of what it
  did. An id from another arrangement is taken too, if it's in range.

The owner has also decided that testing is enough for the rules about cells and ranks that had no
proof when ranges were added.

Adding a line takes no longer because many others meet at a point that it passes through.

For the questions that take a range:
- A range's limits are included. A lowest above its highest is refused. A range adds no line, side
  or rank.
- A condition is read by its label's own equation. An unknown label is refused, even if the range
  has no point.
- Among whole points, the sample has the x nearest 0, the positive one on a tie, and then the y
  nearest 0.
- Places are listed as cells, edges and then vertices, each in order of id. An edge doesn't include
  its ends.
- A reason is in the order given. It's empty just when the range has no point.
- A level is cut to the limits on x alone, which aren't rounded for whole numbers. If they're equal,
  it's one piece with no edges, on the line that has the rank just right of that x.
- A huge range, or a sliver whose first whole point is very far out, doesn't mean a wait. Nor do the
  places between few whole points, in a range that has all four limits.

For a cell's sample in decimals:
- The caller gives the fewest places, from 0 to 18, or 2 by default. Any other number is refused,
  even if the id is out of range too.
- x and y have the same number of places, with zeros at the end kept. It's the least number, from
  the caller's up, that keeps rule 2. The owner has decided that it may be more than was asked for,
  even more than 18, and that no cell is refused.
- A number has a minus sign if it's below zero as written, so there's no -0.00. It has a digit
  before the point, no exponent or separators, and no point if it has no places.
