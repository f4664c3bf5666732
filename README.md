# arrangement

A Stet package that builds the exact subdivision of the plane by a set of lines. Add linear rules in x and y, and it tells you which combinations of outcomes can really occur, with a point for each. It also gives the vertices and edges, walks between cells, and traces the median or any other ranked line.

Add it with `stet add DIR geometry/arrangement`, where DIR is this folder.

```stet
import geometry/arrangement { Arrangement }

fn main() {
  var plane = Arrangement()
  plane.add("wood", 2, 3, 12)  // 2x + 3y = 12
  plane.add("hours", 1, 1, 5)
  plane.add("space", 1, 2, 7)

  // There are six cells, such as "[less, greater, less] at (4, 5/4)".
  for cell in plane.cells() { Console.print("{cell.sides} at {cell.sample}") }

  // Nothing is over on wood alone.
  found = plane.cells_where([("wood", :greater), ("hours", :less), ("space", :less)])
  Console.print("{found.size} cells")

  // The middle line is wood all the way, since the three meet at (3, 2).
  for piece in plane.median() else [] { Console.print("{plane.line(piece.line).labels}") }
}
```

demo/main.stet is a longer program.

## Calls
| Call | What it does |
|-|-|
| `add(label, a, b, c)` | Adds the line a·x + b·y = c, for any Ints. An identical line gains the label. It fails if a and b are both 0, or the label is in use. |
| `cells()`, `cell(id)` | A cell's sample point, its side of each label in the order they were added, its edges, and whether it's bounded. A side is `:less` or `:greater`, as a·x + b·y is to c. |
| `vertices()`, `vertex(id)` | A vertex's point, and all the lines and edges that meet there. |
| `edges()`, `edge(id)` | An edge's line, its two ends (none at infinity), and the cells above and below it. |
| `lines()`, `line(id)`, `rules` | The distinct lines with their labels, and each label's own equation. |
| `cell_count()` and the like | How many there are. Ids count from 0, as in `CellId(0)`. |
| `sample(id)`, `side(id, label)` | Just a cell's sample point, or one of its sides. |
| `cells_where(outcomes)` | The cells that are on the given sides of some labels. It fails for an unknown label. |
| `locate(point)`, `sides_at(point)` | The cell, edge or vertex that a point is in, and the point's own sides. |
| `neighbors(id)`, `path(start, goal)` | The steps across a cell's edges, and a shortest series of steps to another cell. |
| `level(k)`, `median()` | The chain that follows the kth lowest line from left to right, as straight pieces. k runs from 1 to `rank_count()`. |

Coordinates are fractions of any size, as in `Point { x: Fraction(1), y: Fraction(5, 2) }`. A sample is its cell's simplest point: the simplest x, and then the simplest y.

Vertical lines have no rank, and the median of an even number of lines is the lower middle one. A line with several labels has one rank, unless you pass `counting: :labels`.

Read edges and cells after the last `add`, since a new line leaves an old id with just one part of what it cuts. An id that's out of range panics.

## Speed
Adding a line to n others visits O(n) edges, and n lines make up to about n²/2 cells. Measured with 1,000 lines and 500,501 cells, building takes 0.7 s, and tracing a level 1 to 3 ms. Sides aren't stored, so each `cell(id)` takes about 35 µs there, and `cells()` would return half a billion of them. At that size, ask for one cell at a time.

## What's proved
- The sample point that `cell` or `cells` returns is strictly on the side of every label that its pattern says, in exact arithmetic. The pattern is read from the point, and that the point is on no line is checked on every call. That it's inside the right cell is only tested.
- The test of which side of a line a point or a crossing is on is exact, for all coefficients. The point that's worked out for two crossing lines is on both.
- The test for identical lines passes just when one equation is a multiple of the other. Finding the line to test is only tested.
- `add` fails just when the table says, and then changes nothing. Otherwise the label has its equation in `rules`, and no other label's entry changes.

## What's only tested
- The cells have exactly the patterns that can occur, once each. This is compared with Fourier–Motzkin elimination, on small lines that often coincide and on lines with any coefficients.
- Lines through one point make one vertex, identical lines list all their labels, and the order of the lines changes no cell or sample.
- Edges, neighbors, paths, `locate`, `cells_where` and levels agree with plain searches and sorts.
- Fractions are in lowest terms, and the fraction chosen from a range is the simplest.
- test/large.stet builds and checks six kinds of arrangement of 1,000 lines.
