# Notes

## Open questions about the spec
None.

## Rules that must always hold
1. Every combination of sides that can occur has a cell, and no two cells have the same one. Every
   point of a range that meets the conditions is in exactly one listed place.
2. Every sample is exact, whatever the size of the coefficients or of a range's limits. A cell's is
   strictly on the side of each line that its pattern says. One for a range is in that range and in
   its place, and meets its conditions.
3. Only a sample in decimals is rounded, and it stays in its cell. Each number is the sample's own
   value, whatever its size, rounded to the nearest at its last place, with a half going away from
   zero. If it's said to fit a spreadsheet, rounding to 15 digits leaves exactly the same point.
4. Lines through one point make a single vertex.
5. Identical lines merge, and keep all their labels. Each label keeps its own sense of `less` and
   `greater`.
6. The order in which lines are added never changes the set of cells, a sample or a verdict.
7. A step to a neighbor crosses one line, and changes no other side.
8. The chain of rank k is on the kth lowest line at every x.
9. Conditions are called impossible only when no point of the range meets them. The reason is
   impossible too, and wouldn't be without any one of its conditions.

## Other rules
- Any text is a label, even the empty one, and capitals count.
- An id from another arrangement is taken as this one's, if it's in range.
- Where two things are wrong, a refusal names one: x's limits before y's, the first unknown label,
  and an equation that isn't a line before a label that's in use.
- An unknown label is refused even if the range has no point, and so is a number of places that's
  out of range, even if the id is too.
- In decimals, x and y have the same number of places, with zeros at the end kept. No cell is
  refused, however many it needs.
- A number in decimals has a minus sign if it's below zero as written, so there's no -0.00. It has a
  digit before the point, no exponent or separators, and no point if it has no places.
