# Notes

There are no open questions about the spec.

## Rules that must always hold

1. The intervals cover the planned depth exactly, with no gap and no overlap.
2. Rock that has no strength test is marked unknown, and is never called safe. With `--layers`, that
   is all the rock that no test was carried to.
3. A section's recommended density is within the range of every tested interval in it, and rounding
   never makes it lighter.
4. A density that's called safe doesn't collapse or crack the wall, or let water in, at the middle of
   any centimetre of its interval, on any side of the hole, by any of the tests on that rock.
5. Judged centimetre by centimetre, rock is only called unsafe where no density suits it, and a lining
   is only asked for where no one density would do for both sides.
6. Stresses and water pressures are never guessed beyond the depths that were given.
7. A test only counts in the layer that it was taken from, and no part of one in a row with new depths
   is lost, however thin it becomes.
8. No row of a table is silently lost inside another row's cell. The one known exception, a ditto mark
   in the heading row, is among README.md's limits.
9. A recommended density above what the least ground stress allows in its section's untested rock
   always carries a warning.

## Other rules

These are the ones that neither SPEC.md nor README.md gives.

Ranges and sections:

- Ranges are rounded inward to whole kg/m3, and include both ends. A limit within a millionth of a
  kg/m3 of a whole density counts as that density, at either end.
- There is no lightest fluid. Dry rock that cracks easily can be safe at 30 to 31 kg/m3.
- Each centimetre of hole belongs to the rock at its middle. So an edge is placed to the nearest
  centimetre, no layer or gap of a centimetre is too thin to be reported, and a peak in the stresses or
  the water is judged in full if it's written with a flat top of 1 cm.
- An interval ends at each edge of a test, at each new top and bottom in `--layers`, at each multiple
  of `--step`, and where its section's range runs out.
- A fluid that's known to let water in from untested rock is never recommended, even if that takes a
  lining.
- Intervals that no density suits form a section of their own, and make the verdict unsafe. That
  includes untested rock whose water needs more than the heaviest fluid, though it stays unknown.
- The figure in the warning on untested rock includes the margin, and may be below 0.

The tables and the options:

- Between two rows, the horizontal stresses turn the shorter way, so 170 to 10 degrees is 20. A
  turn of exactly 90 has no shorter way, and is refused until a row shows the way, unless it's a step.
- A row whose horizontal stresses are equal, such as a row of zeros, has no direction. Its azimuth is
  ignored, and the stresses beside it keep the direction of the next row on that side.
- A path is refused if it leaves the ground, or reverses between two stations. One that only ends at
  the surface is accepted.
- When a cell may be hiding a row, Unicode's other line breaks count as line breaks, and the commas of
  any one-line cell in its row that begins with a comma count as its own. So three ditto marks side by
  side (`",","`) on two rows are refused. The line where the cell's row begins is named.
- Depths go up to 100 km, stresses, strengths and pressures to 10,000 MPa, and friction to 80 degrees.
- An option that's given twice is refused, but a repeated `--jointed` is accepted. Tests from several
  old holes go in one table, by vertical depth, since `--layers` follows just one old hole.

With `--layers`:

- The part of a test within a row's old depths goes to the same fraction of that row's new depths.
  Fractions are of vertical thickness, in both holes.
- A part's edges round to the nearest centimetre. One that would round to nothing keeps the centimetre
  where its middle falls at the new site. In both, a tie goes deeper, and 0.00000002 cm short of a tie
  counts as one. A gap that rounds to nothing closes.
- Rows with the same name may share old depths, and each gets the tests. Names are the same only if
  they're spelled alike, capitals included, apart from spaces and tabs around them.
- "Core to test" gives each whole run of a row's old depths that has no test, if the planned hole is
  unknown somewhere that the run is carried to. "Tests not used" gives each whole run of tested core
  that's in no row with new depths. Each kind is sorted by top, bottom and name, with no line repeated.
- These are refused, with the table and the line:
  - rows that overlap at the new site, or that have different names and overlap in the old hole.
    Touching is fine. The later of the two lines is blamed, and the earlier one is named.
  - a top that isn't above its bottom, a pair with one blank, or a row with no depths
  - a name that's blank or has a line break, including Unicode's other line breaks
  - a test or a row that goes beyond the old path's end
