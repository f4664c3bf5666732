# Reviews

## 2027-01-09, at a7893d5
**No bug found.**

### What was tried
All of it went through a separate project that added the package, which isn't committed.

- An independent exact model agreed on 5,750 arrangements of up to 13 lines, in about a million
  calls. It checked patterns, samples, decimals, edges, vertices, walks, searches, every level,
  occurrences, outcomes, verdicts and cut levels. The lines had many ties, multiples of each other,
  verticals, extreme Ints, Fibonacci slopes, near misses and crossings far from 0. The ranges had
  limits that were open, equal or at vertices, with and without whole numbers.
- Times with 1,000 tangents, a grid of 1,000 lines, 5,000 parallel lines, 5,000 through one point,
  100,000 labels on one line, a sliver of 2,000 conditions, and limits of 10,000 digits. The slowest
  job was decimals for all 125,251 cells of 500 nearly parallel lines with 18-digit coefficients:
  101 s, or 0.8 ms a cell.
- README.md's example, odd labels, a copied arrangement, refused calls, `to_float` on 5,000
  fractions, and building a Fraction or a Range that breaks its rules, which doesn't compile.

### For the owner to decide
README.md or NOTES.md names each of these, so none is counted as a bug.

1. **A spreadsheet can move a sample into another cell, and the call gives no warning.** Add
   1000003x + 1000003y = -90000000, 999997x + 999997y = 10000000 and 1000003x + 999998y = -10000000.
   The cell <<> is written as 15999911.00000000 and -16000000.99973002, which is right. Rounded to a
   spreadsheet's 15 digits, that's in ><>. It happened to 522 of 4,507 cells of such nearly parallel
   lines, and to none of 17,295 cells of ordinary ones. Should the call flag or refuse a sample that
   needs more than 15 digits?
2. **Whole numbers in a small range can be slow among many lines.** With 3,000 lines whose
   coefficients are up to a million, `occurrences` took 21 s for whole x and y from 0 to 10, which
   is 121 points, and 8 s for the 4 points from 0 to 1. Is that size expected?
3. **A sample may have more places than were asked for,** which is the open question in NOTES.md.
   With 2 asked for, 2 of 2,142 cells got more in drawn sets of six small rules. With 100 lines whose
   coefficients are up to a million, 4,304 of 15,153 did, with up to 8 places.

Two more could surprise a user, but the owner has already decided them:
- An old id answers for another region. With x = 0, `CellId(0)` has the sample (1, 0). After x = 5
  is added it has (6, 0), and (1, 0) is in another cell.
- A line with several labels has one rank, so the median of the heights 0, 1, 2, 2 and 2 is 1,
  unless the caller passes `counting: :labels`.

## 2027-01-09, at 3a04be1
**No bug found.** This review looked where the one above didn't.

### What was tried
All of it went through a separate project that added the package, which isn't committed.

- **More lines.** A new exact model agreed on 1,500 arrangements of 14 to 55 labels, with 2.3
  million places. It checked patterns, vertices and decimals, and eight ranges each for occurrences,
  outcomes, verdicts and cut levels. There were grids, tangents, lines through a few shared points,
  many verticals and extreme Ints. Some were moved up to 10^16 from 0, and had refused adds and
  questions between their adds.
- **Known answers.** 1,500 small problems in whole numbers were stretched into slivers, with
  coefficients up to about 10^18, by maps that keep whole points whole. `occurrences` listed just
  the 33,011 places that it should, each with the right sample.
- **Other builds.** A script of 15,637 commands gave the same output from a plain build, a release,
  JavaScript, Wasm and a Python library. One range had limits of over 1,800 digits.
- **Tasks.** On 200 arrangements, 28 tasks that shared one gave the same answers as calls in turn.
- **Edges.** `to_float` on 3,024 fractions at and beside ties, subnormals and overflow. In a release,
  `path` with ids out of range, the least and greatest Int as a rank or a number of places, limits
  written as 0/-5, and a range with no whole point.
- **Times.** 1,500 tangents in three orders, with every level, and 200,000 parallel lines in two
  orders each took under 2 s. Limits made from the least and greatest floats cost little. Whole
  numbers among six kinds of 1,000 lines took at most 13 s.

### For the owner to decide
README.md gives the cost behind each of these, so neither is counted as a bug.

1. **Many lines through one point are slow to add, though they make few cells.** With a·x + b·y = 0
   for drawn a and b up to a million, 20,000 lines took 9 s, and 50,000 took 72 s for 100,000 cells.
   200,000 parallel lines take 1 s at most. Are that many rules about a ratio expected?
2. **Whole numbers in a small range can take seconds with 1,000 lines too,** which adds to item 2
   above. With drawn coefficients up to 2^61, `occurrences` took 4 s for whole x and y from -1 to 1,
   which is 9 points. With a and b up to 999 and c from 1,000 to 99,999, like prices and budgets, 0
   to 10 took under 0.3 s, and 0 to 100 took 1.3 s.
