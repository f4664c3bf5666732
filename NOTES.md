# Notes

## Open questions about the spec
- **Does a line with two labels take one rank or two?** The spec says that identical lines merge, so
  it takes one. A caller who wants every label to count passes `counting: :labels`.
- **What is the rank of a vertical line?** It has no height, so it has no rank. It still makes
  vertices, edges and cells.
- **Which line is the median of an even number?** The lower of the middle two, since their mean
  isn't one of the lines.
- **Is a tie an outcome?** No. A cell is open, and its pattern has only `less` and `greater`. Ties
  happen on edges and vertices, which `locate` finds. So for "x ≥ 0" and "x ≤ 0", `cells_where` finds
  no cell on both allowed sides, though x = 0 meets both.
- **What does a cell's or an edge's id mean after another `add`?** It names one part of what it did,
  with no warning. An id from another arrangement is taken too, if it's in range. Refusing them
  would take a stamp in each id, and callers could no longer write `CellId(0)`.

## Rules that must always hold
1. Every combination of sides that can occur has a cell, and no two cells have the same one.
2. A cell's sample point is strictly on the side of each line that its pattern says. Nothing is
   rounded, whatever the size of the coefficients.
3. Lines through one point make a single vertex.
4. Identical lines merge, and keep all their labels. Each label keeps its own sense of `less` and
   `greater`.
5. The order in which lines are added never changes the set of cells.
6. A step to a neighbor crosses one line, and changes no other side.
7. The chain of rank k is on the kth lowest line at every x.
