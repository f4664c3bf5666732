# arrangement

A Stet package that builds the exact subdivision of the plane by a set of lines. Add linear rules in x and y, and it tells you which combinations of outcomes can really occur, with a point for each. It also gives the vertices and edges, walks between cells, and traces the median or any other ranked line.

Add it with `stet add DIR geometry/arrangement`, where DIR is this folder.

```stet
import geometry/arrangement { Arrangement }

fn main() {
  var plane = Arrangement()
  plane.add("wood", 2, 3, 12)  // 2x + 3y = 12
  plane.add("hours", 1, 1, 5)
  plane.add("space", 1, 2, 7)

  // There are six cells, such as "[less, greater, less] at (4, 5/4)".
  for cell in plane.cells() { Console.print("{cell.sides} at {cell.sample}") }

  // Nothing is over on wood alone.
  found = plane.cells_where([("wood", :greater), ("hours", :less), ("space", :less)])
  Console.print("{found.size} cells")

  // The middle line is wood all the way, since the three meet at (3, 2).
  for piece in plane.median() else [] { Console.print("{plane.line(piece.line).labels}") }
}
```

demo/main.stet is a longer program.

## Calls
| Call | What it does |
|-|-|
| `add(label, a, b, c)` | Adds the line a·x + b·y = c, for any Ints. An identical line gains the label. It fails if a and b are both 0, or the label is in use. |
| `cells()`, `cell(id)` | A cell's sample point, its side of each label in the order they were added, its edges, and whether it's bounded. A side is `:less` or `:greater`, as a·x + b·y is to c. |
| `vertices()`, `vertex(id)` | A vertex's point, the lines that meet there in order of slope, and its edges, counterclockwise. |
| `edges()`, `edge(id)` | An edge's line, its two ends (none at infinity), and the cells above and below it. |
| `lines()`, `line(id)`, `rules` | The distinct lines with their labels, and each label's own equation. |
| `cell_count()` and the like | How many there are. Ids count from 0, as in `CellId(0)`. |
| `sample(id)`, `side(id, label)` | Just a cell's sample point, or one of its sides. |
| `cells_where(outcomes)` | The cells that are on the given sides of some labels. It fails for an unknown label. |
| `locate(point)`, `sides_at(point)` | The cell, edge or vertex that a point is in, and the point's own sides. |
| `neighbors(id)`, `path(start, goal)` | The steps across a cell's edges, and a shortest series of steps to another cell. |
| `level(k)`, `median()` | The chain that follows the kth lowest line from left to right, as straight pieces. k runs from 1 to `rank_count()`. |

Coordinates are fractions of any size, as in `Point { x: Fraction(1), y: Fraction(5, 2) }`. A sample is its cell's simplest point: the simplest x, and then the simplest y. The simplest fraction has the smallest denominator, and is then the nearest to 0.

Vertical lines have no rank, and the median of an even number of lines is the lower middle one. A line with several labels has one rank, unless you pass `counting: :labels`.

Read edges and cells after the last `add`, since a new line leaves an old id with just one part of what it cuts. Lines and vertices keep their ids. An id that's out of range panics.

## Speed
Adding a line to n others visits O(n) edges, and n lines make up to about n²/2 cells. Measured with 1,000 lines and 500,501 cells, building takes 0.7 s, and tracing a level 1 to 3 ms. Sides aren't stored, so each `cell(id)` takes about 35 µs there, and `cells()` would return half a billion of them. At that size, ask for one cell at a time.

## What's proved
The proofs cover all coefficients, in exact arithmetic, for calls that return. They stop short of the threading's geometry: **that the cells have exactly the patterns that can occur, once each, is only tested.** So are an edge's ends, a vertex's lines and edges, and whether a cell is bounded.

- **Samples.** The point that `sample`, `cell` or `cells` returns is strictly on its cell's side of each of that cell's edges. It's also strictly on the side of every label that the pattern says, or that `side` says, since those are read from the point. That no other line passes through the cell, so that the pattern holds all over it, is only tested.
- **Simplest fractions.** The fraction that's chosen from a range is the simplest in it. That the ranges for a sample are all of its cell is only tested.
- **Labels.** Two labels share a line just when one equation is a multiple of the other. A line lists just its own labels, in the order they were added, and has the equation of the first.
- **Adding.** `add` fails just when the table says, and then changes nothing. Otherwise the label comes last in `rules`, with its equation, and no other entry changes. `sides` is in that order. Each line keeps its id and its equation.
- **Neighbors.** A cell lists just the edges that have it above or below them. `neighbors` has a step across each of those, to the cell on its other side, and the step changes the side of every label on that line. That it changes no other side is only tested.
- **Paths.** A path is a series of such steps from its start. Each is toward the goal's sample, and no such step is left at the end. That it's a shortest way is only tested.
- **Locating.** If `locate` returns a cell, the point is strictly within that cell's edges. If it returns an edge, the point is on that edge's line, and strictly within the other edges of one of its cells. That no other place holds the point too is only tested.
- **Levels.** A level's pieces run from infinity to infinity, and each starts where the one before ends, at a point that's on both of their lines. None is vertical. That those lines are the kth lowest, that the corners come from left to right, and each piece's `edges`, are only tested.
- **Ranks.** `rank_count` is the number of lines, or of labels, that aren't vertical. `level(k)` has a chain just when k is from 1 to that, and `median` is the level of the lower middle rank.
- **Side tests.** The test of which side of a line a point or a crossing is on is exact. The point that's worked out for two crossing lines is on both.
- **Lists.** `cells`, `edges`, `vertices` and `lines` each return just what a lookup of every id would, in order.
- `side` and `cells_where` fail just when a label is unknown. Which cells `cells_where` returns is only tested.

## What's checked on every call
A sample is only returned if its cell's edges leave room for one, and a pattern only if the sample is on no line. A path is only returned if it ends at its goal, and `locate` only returns a vertex that's at the point. Each would otherwise panic, as would an id that's out of range. That no valid call panics or loops forever is only tested.

## What's only tested
The generated tests of the public calls use up to nine lines, at six scales: coefficients from -3 to 3, two huge changes of coordinates that keep their coincidences, huge lines that only just miss those coincidences, the least and greatest Ints mixed with -1, 0 and 1, and up to five lines with any Ints.

- The cells have exactly the patterns that can occur, once each, and each sample is its cell's simplest point. Both are compared with Fourier–Motzkin elimination.
- Lines through one point make one vertex, and the order of the lines changes no cell or sample.
- Edges run from vertex to vertex along their lines, and counterclockwise around each vertex and each cell. A vertex's lines are in order of slope.
- Neighbors, paths, `locate`, `cells_where` and levels agree with plain searches and sorts.
- After each `add`, a vertex's id names the same point, and an edge's or a cell's names a part of what it did.
- Fractions are in lowest terms.
- Each call that takes an id panics if it's out of range.
- test/large.stet builds seven kinds of arrangement of 1,000 lines, one with vertical lines. It checks their counts and crossings, and some of their samples and ranks. With 150 lines, it checks the counts too, that all patterns are distinct, that every step changes the sides of just one line, and some paths and searches.
