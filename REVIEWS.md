# Reviews

## 2027-01-09, at a7893d5
**No bug found.**

### What was tried
All of it went through a separate project that added the package, which isn't committed.

- An independent exact model agreed on 5,750 arrangements of up to 13 lines, in about a million
  calls. It checked patterns, samples, decimals, edges, vertices, walks, searches, every level,
  occurrences, outcomes, verdicts and cut levels. The lines had many ties, multiples of each other,
  verticals, extreme Ints, Fibonacci slopes, near misses and crossings far from 0. The ranges had
  limits that were open, equal or at vertices, with and without whole numbers.
- Times with 1,000 tangents, a grid of 1,000 lines, 5,000 parallel lines, 5,000 through one point,
  100,000 labels on one line, a sliver of 2,000 conditions, and limits of 10,000 digits. The slowest
  job was decimals for all 125,251 cells of 500 nearly parallel lines with 18-digit coefficients:
  101 s, or 0.8 ms a cell.
- README.md's example, odd labels, a copied arrangement, refused calls, `to_float` on 5,000
  fractions, and building a Fraction or a Range that breaks its rules, which doesn't compile.

### For the owner to decide
README.md or NOTES.md names each of these, so none is counted as a bug.

1. **A spreadsheet can move a sample into another cell, and the call gives no warning.** Add
   1000003x + 1000003y = -90000000, 999997x + 999997y = 10000000 and 1000003x + 999998y = -10000000.
   The cell <<> is written as 15999911.00000000 and -16000000.99973002, which is right. Rounded to a
   spreadsheet's 15 digits, that's in ><>. It happened to 522 of 4,507 cells of such nearly parallel
   lines, and to none of 17,295 cells of ordinary ones. Should the call flag or refuse a sample that
   needs more than 15 digits?
2. **Whole numbers in a small range can be slow among many lines.** With 3,000 lines whose
   coefficients are up to a million, `occurrences` took 21 s for whole x and y from 0 to 10, which
   is 121 points, and 8 s for the 4 points from 0 to 1. Is that size expected?
3. **A sample may have more places than were asked for,** which is the open question in NOTES.md.
   With 2 asked for, 2 of 2,142 cells got more in drawn sets of six small rules. With 100 lines whose
   coefficients are up to a million, 4,304 of 15,153 did, with up to 8 places.

Two more could surprise a user, but the owner has already decided them:
- An old id answers for another region. With x = 0, `CellId(0)` has the sample (1, 0). After x = 5
  is added it has (6, 0), and (1, 0) is in another cell.
- A line with several labels has one rank, so the median of the heights 0, 1, 2, 2 and 2 is 1,
  unless the caller passes `counting: :labels`.
