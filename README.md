# arrangement

This Stet package tells you which combinations of outcomes can really occur when several linear rules apply to the same x and y. Each rule is a line that splits the plane in two. The package works out the cells that the lines make, exactly, and gives you a point in each.

## A first program
A workshop makes x chairs and y tables, and has limits on wood, hours and space. Which of those limits can it break together?

These commands suppose that this package is in a folder called arrangement, and that you start in the folder above it. They make a project, and add the package to it:

```sh
stet new workshop tool empty
cd workshop
stet add ../arrangement geometry/arrangement
```

Replace src/main.stet with this:

```stet
import geometry/arrangement { Arrangement }

fn main() {
  var plane = Arrangement()
  plane.add("wood", 2, 3, 12)  // 2x + 3y = 12
  plane.add("hours", 1, 1, 5)
  plane.add("space", 1, 2, 7)

  for cell in plane.cells() { Console.print("{cell.sides} at {cell.sample}") }
}
```

Run it with `stet run`, and it prints:

```text
[less, less, less] at (0, 0)
[greater, less, greater] at (0, 9/2)
[greater, greater, less] at (4, 7/5)
[less, greater, less] at (4, 5/4)
[less, less, greater] at (0, 11/3)
[greater, greater, greater] at (0, 6)
```

Each row is a cell, with its side of wood, hours and space, and a sample point that has those sides. Only six of the eight combinations occur. For example, there's no `[greater, less, less]`, so the workshop can't be over on wood alone.

The package also gives vertices and edges, walks between cells, and traces the median or any other ranked line. demo/main.stet is a longer program that does some of those.

## Calls
These are methods of an `Arrangement`. Their source is in calls/, and arrangement.stet says which file has each.

| Call | What it does |
|-|-|
| `add(label, a, b, c)` | It adds the line a·x + b·y = c, for any Ints. An identical line gains the label. It fails if a and b are both 0, or the label is in use. |
| `cells()`, `cell(id)` | They give a cell's sample point, its side of each label in the order they were added, its edges, and whether it's bounded. A side is `:less` or `:greater`, as a·x + b·y is to c. |
| `vertices()`, `vertex(id)` | They give a vertex's point, the lines that meet there in order of slope, and its edges, counterclockwise. |
| `edges()`, `edge(id)` | They give an edge's line, its two ends (none at infinity), and the cells above and below it. |
| `lines()`, `line(id)`, `rules` | They give the distinct lines with their labels, and each label's own equation. |
| `cell_count()` and the like | They say how many there are. Ids count from 0, as in `CellId(0)`. |
| `sample(id)`, `side(id, label)` | They give just a cell's sample point, or one of its sides. |
| `decimal_sample(id, fewest_places)` | It writes a cell's sample as two texts, `x` and `y`, with at least that many decimal places, or 2 if you don't say. It also says whether the sample `fits_spreadsheet`. It fails unless the number is from 0 to 18. |
| `cells_where(outcomes)` | It finds the cells that are on the given sides of some labels, such as `[("wood", :greater)]`. It fails for an unknown label. |
| `locate(point)`, `sides_at(point)` | They give the cell, edge or vertex that a point is in, and the point's own sides, or none if it's on a line. |
| `neighbors(id)`, `path(start, goal)` | They give the steps across a cell's edges, and a shortest series of steps to another cell. |
| `level(k)`, `median()` | They trace the chain that follows the kth lowest line from left to right, as straight pieces. k runs from 1 to `rank_count()`. |

A cell doesn't include its boundary, so its sides have no ties, and `cells_where` finds none. To ask about ties, use the calls under "Ranges and conditions".

Coordinates are fractions of any size, as in `Point { x: Fraction(1), y: Fraction(5, 2) }`. A sample is its cell's simplest point: the simplest x, and then the simplest y. The simplest fraction has the smallest denominator, and is then the nearest to 0.

In decimals, x and y are the sample's own values, rounded to the nearest at the same place, with a half going away from zero. **The point that's written is always in its cell, so it may have more places than you asked for,** even more than 18. In the workshop, (4, 5/4) with no places would be (4, 1), which is on the line for hours, so it's written as 4.0 and 1.3.

**Check `fits_spreadsheet` before a sample goes into a spreadsheet,** which keeps only 15 digits and rounds a longer number again. A sample fits just when x and y each have at most 15 digits, counted from the first that isn't 0 to the last that isn't 0. Signs and points don't count, and zero has no such digits. One that fits is exactly the same point after that rounding, and so is in its cell. The rule says no more than that: a sample that doesn't fit may still stay in its cell, and a spreadsheet's own arithmetic may round too.

A vertical line has no rank, though it still makes vertices, edges and cells. The median of an even number of lines is the lower middle one. A line with several labels has one rank, unless you pass `counting: :labels`.

Read edges and cells after the last `add`, since an old id isn't refused, and names just one part of what a new line cuts. Lines and vertices keep their ids. An id that's out of range panics.

## Ranges and conditions
`Range(lowest_x, highest_x, lowest_y, highest_y, is_whole)` says which inputs a question is about. Each limit is a Fraction, is included, and may be left out. It fails if a lowest is above its highest. `Range.unlimited()` has every point. A range adds no line, side or rank.

A `Condition` is a label with `:less`, `:at_most`, `:equal`, `:at_least` or `:greater`, as that label's own a·x + b·y is to its c. A label may come more than once, and a call fails for an unknown one. A `Place` is `:cell(id)`, `:edge(id)` or `:vertex(id)`, and an edge doesn't include its ends.

| Call | What it answers |
|-|-|
| `occurrences(range, conditions)` | **What can occur?** It lists each place that has points in the range that meet all the conditions, with the sample of those points. Cells come first, then edges, then vertices, each in order of id. |
| `outcomes(place)` | **What happens there?** It gives `:less`, `:equal` or `:greater` for each label, in the order they were added. |
| `verdict(range, conditions)` | **Can these occur together?** The answer is `:possible(sample)`, or `:impossible(reason)`. A reason is some of the conditions, in the order given, that can't occur together in the range, but could without any one of them. It's empty if the range has no point. |
| `level_in(range, k)`, `median_in(range)` | **Which line ranks kth here?** They give the chain, cut exactly at the range's limits on x, with just the edges that it runs along. The rest of the range doesn't apply, so those limits aren't rounded for whole numbers. If the limits are equal, it's one piece with no edges, on the line that has the rank just to the right. Both take `counting`. |

A sample is the simplest of the points, as for a cell. Among whole points it has the x nearest 0, the positive one on a tie, and then the y nearest 0.

For example, import `Fraction` and `Range` too, and add this to the end of the first program's `main`. It asks whether the workshop can be over on hours alone, if it makes whole things and at most five chairs:

```stet
  (zero, five) = (Fraction(0), Fraction(5))
  range = Range(lowest_x: zero, highest_x: five, lowest_y: zero, is_whole: true)
  match plane.verdict(range, [("wood", :at_most), ("hours", :greater), ("space", :at_most)]) {
    :possible(sample) => Console.print("Yes, as at {sample}")
    :impossible(reason) => Console.print("No, because of {reason}")
  }
```

It can't, and space has nothing to do with it:

```text
No, because of [("wood", at_most), ("hours", greater)]
```

## Speed
Adding a line to n others visits O(n) edges, and n lines make up to about n²/2 cells. Measured with 1,000 lines and 500,501 cells, building takes 0.3 s, and tracing a level 1 to 3 ms. Sides aren't stored, so each `cell(id)` takes about 35 µs there, and `cells()` would return half a billion of them. At that size, ask for one cell at a time. `decimal_sample` takes about as long as `cell`, and 0.7 ms for cells so small that they need up to 40 places.

Lines that already meet at a point don't slow another that passes through it. Adding 50,020 lines through one point takes 0.05 s, about as long as for parallel ones.

These were measured by test/large.stet, with 1,000 lines whose coefficients are up to a million:

| Question | Time |
|-|-|
| `occurrences` in a small range that has 365 places | 1 ms |
| `occurrences` with 1,000 conditions that one cell meets | under 1 ms |
| `occurrences` for whole x and y from 0 to 10, a range that 473,000 places overlap | 2 ms |
| `occurrences` with no limits, which lists all 2,000,001 places | 4.5 s, and 650 MB in all |
| `outcomes` of a place | 15 µs |
| `verdict` on 1,000 conditions | under 1 ms for a sample, and 3 ms for a reason |
| `median_in` | 2 ms |

`occurrences` visits the places that would occur if fractions were allowed, and those beside them, and tests each against every condition. That way, a huge range or a sample that's very far out doesn't mean a wait, since it only costs as much as its digits. If the range is of whole numbers and has all four limits, it also finds the points one by one, and stops as soon as either search ends. So few points take about as long as finding each of them, however many places lie between them. If a limit is left out, only the first search runs, even where the conditions leave few points.

These were measured by test/waits.stet, with lines that all cross each other between -1 and 1:

| `occurrences` for whole x and y | 1,000 lines | 3,000 lines |
|-|-|-|
| from -1 to 1 | 1 ms | 5 ms |
| from -10 to 10 | 16 ms | 62 ms |

## What's proved
`stet prove` proves these for all coefficients, in exact arithmetic, for calls that return. The proofs take the edges and cells as they were built, and don't cover how the lines cut up the plane.

- **Samples.** The point that `sample`, `cell` or `cells` returns is strictly within its cell's edges. It's strictly on the side of each label that the cell's `sides`, or `side`, says.
- **Decimals.** Each text from `decimal_sample` is the sample's x or y, rounded to the nearest with a half going away from zero. It has a minus sign just when the rounded number is below zero. The written point is strictly on the sample's side of every label, and has the least number of places, from the caller's up, that keeps it there.
- **Spreadsheets.** `fits_spreadsheet` is true just when rounding to 15 digits would change neither of the written numbers.
- **Labels.** Two labels share a line just when one equation is a multiple of the other. A line lists just its own labels, in the order they were added, and has the equation of the first.
- **Adding.** A new label comes last in `rules`, with its equation, and no other entry changes. `sides` is in that order. Each line keeps its id and its equation. An `add` that fails changes nothing.
- **Neighbors.** A cell lists just the edges that have it above or below them. `neighbors` has a step across each of those, to the cell on its other side, and the step changes the side of every label on that line.
- **Paths.** A path is a series of such steps from its start. Each crosses to the side that the goal's sample is on, and no such step is left at the end.
- **Locating.** If `locate` returns a cell, the point is strictly within that cell's edges. If it returns an edge, the point is on that edge's line, and strictly within the other edges of one of its cells.
- **Levels.** A level's pieces run from infinity to infinity, and each starts where the one before ends, at a point that's on both of their lines. None is vertical.
- **Ranks.** `rank_count` is the number of lines, or of labels, that aren't vertical. `level(k)` has a chain just when k is from 1 to that, and `median` is the level of the lower middle rank.
- **Cut levels.** `level_in` and `median_in` have a chain just when `level` and `median` do. It starts and ends at the limits on x, and each piece starts where the one before ends, with both ends on its line.
- **Side tests.** The test of which side of a line a point or a crossing is on is exact. The point that's worked out for two crossing lines is on both.
- **Lists.** `cells`, `edges`, `vertices` and `lines` each return just what a lookup of every id would, in order.
- **Ranges.** `Range(...)` keeps the limits and the `is_whole` that it was given.
- **Verdicts.** A verdict's sample is in the range and meets every condition, and among whole numbers it's the simplest such point. Conditions are impossible only when no point of the range meets them. A reason is some of them, in order. No point of the range meets it, but one does if any one of its conditions is left out.
- **Occurrences.** Each sample that's listed is in the range and meets every condition. It's strictly within its cell's edges, or on its edge's line and strictly between its ends, or at its vertex. The list is in order.
- **Outcomes.** A place's outcomes are exactly those of some point in it.
- **Refusals.** `add` fails just when a and b are both 0 or the label is in use, `decimal_sample` just when the number isn't from 0 to 18, and `Range` just when a lowest is above its highest. `side`, `cells_where`, `occurrences` and `verdict` fail just when a label is unknown.

## What's checked on every call
A sample is only returned if its cell's edges leave room for one, and a pattern only if the sample is on no line. A path is only returned if it ends at its goal, and `locate` only returns a vertex that's at the point. A search for a sample in a range checks that two lines are to blame for each x that has no room, and `outcomes` checks that its place has a point. Each would otherwise panic.

## What's only tested
These have no proof. The owner has decided that testing is enough for those about cells and ranks.

- **Cells.** The cells have exactly the patterns that can occur, once each, and each is right about whether it's bounded. `cells_where` returns just those that match.
- **Vertices and edges.** Lines through one point make a single vertex, which lists them in order of slope. Edges run from vertex to vertex along their lines, and counterclockwise around each vertex and each cell.
- **Places.** Each point is in just one place, and all the points of a place have the same outcomes. So a cell's `sides`, or a place's `outcomes`, hold for any point that `locate` or `occurrences` puts there.
- **Occurrences.** No place is left out or listed twice.
- **Simplest samples.** A cell's or an occurrence's sample is its simplest point, and so is a verdict's when fractions count. Fractions are in lowest terms.
- **Order.** The order in which lines are added changes no cell, sample or verdict.
- **Steps and paths.** A step to a neighbor changes no side but those of its own line, and a path is a shortest way.
- **Levels.** A level follows the kth lowest line, its corners run from left to right, and each piece has the right `edges`.
- **Cut levels.** A cut level is the part of the level that you asked for between the limits, with the right `edges`. No piece has zero length unless the limits are equal.
- **Decimals.** A number has no needless zero in front.
- **Ids.** After an `add`, a vertex's id names the same point, and an edge's or a cell's names a part of what it did. Each call that takes an id panics if it's out of range.
- **Finishing.** No valid call panics or loops forever. Few whole points, a huge range and many lines through one point don't mean a wait.

`stet test --scripts` runs the tests, which are of three kinds:

- The generated tests in tests/ use up to nine lines, at six scales. Those are coefficients from -3 to 3, two huge changes of coordinates that keep their coincidences, huge lines that only just miss those coincidences, the least and greatest Ints mixed with -1, 0 and 1, and up to five lines with any Ints. A range's limits are small fractions or pass through vertices. Patterns, samples, occurrences and verdicts are compared with Fourier–Motzkin elimination, decimals with long division, and walks and levels with plain searches and sorts. For whole numbers the elimination only tries x from -6 to 6, so the search for whole points is also compared with trying each one from -40 to 40.
- test/large.stet builds seven kinds of arrangement of 1,000 lines, one with vertical lines. It checks their counts and crossings, and some of their samples, decimals, ranks, verdicts and occurrences. With 150 lines, it checks the counts too, that every place occurs, that all patterns are distinct, that every step changes the sides of just one line, and some paths and searches.
- test/waits.stet holds calls to limits on time. With six kinds of 600 lines, `occurrences` for few whole points lists just what locating each one gives, in about that time. With 20 lines, a huge range takes about as long as it does with fractions. Adding 20,001 lines through a drawn point, in five orders, takes about as long as adding parallel ones.
