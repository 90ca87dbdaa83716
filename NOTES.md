# Notes

## Open questions about the spec

- **Is the rock intact?** The spec asks for the pressure that cracks the wall, so that is the upper
  limit. Cracks that are already there open sooner, at the least ground stress. `--jointed` adds
  that limit, and it's off by default.
- **How far from failure is "safe"?** The spec gives no margin, but a density right at a limit isn't
  one to recommend. Ranges stay 30 kg/m3 clear of each limit, and `--margin` changes that.
- **Does water count where the rock is untested?** We assume so. Such an interval is still unknown,
  but a fluid that's known to let its water in is never recommended, even if that takes a lining.
- **Is there a lightest fluid?** We assume not. Dry rock that cracks easily can be called safe at
  30 to 31 kg/m3, which only air or foam could meet. A `--lightest` would call it unsafe instead.
- **How narrow a range is worth drilling in?** We assume any, since the margin is already outside it.
  So a section goes on until its range runs out, which takes the fewest linings, and where the ground
  changes gradually that may leave it a few kg/m3. A larger `--margin` leaves more room.
- **Which way do the stresses make a quarter turn?** Between rows that are exactly 90 degrees apart,
  the two ways can differ by 180 kg/m3, so the table is refused until a row shows the way. The
  alternative is to judge both ways, and give the range that suits both.
- **Do peaks of a few centimetres matter?** We assume not. Each centimetre is judged at its middle,
  so a peak at a row is missed by half a centimetre of its slope, which rule 4 doesn't allow for. At
  1000 m, water that rises 5 MPa in 10 cm and falls again is taken as 25 kg/m3 too low, and in 1 cm
  as 255 too low. A peak that's written with a flat top of 1 cm is judged in full.

## Rules that must always hold

1. The intervals cover the planned depth exactly, with no gap and no overlap.
2. Rock that has no strength test is marked unknown, and is never called safe.
3. A section's recommended density is within the range of every tested interval in it.
4. A density that's called safe doesn't collapse or crack the wall, or let water in, anywhere in its
   interval or on any side of the hole, by any of the tests on that rock.
5. I'm only told to line the hole where no one density would do for both sides.
6. Stresses and water pressures are never guessed beyond the depths that I gave.

## Other rules

- Each centimetre of hole belongs to the rock at its middle, so a layer's edge is placed to the
  nearest centimetre, and no layer or gap is too thin to be reported.
- An interval ends at each edge of a test, at each multiple of `--step`, and where its section's range
  runs out. That last place is found to within a metre, and errs on the cautious side.
- Ranges are rounded inward to whole kg/m3, and include both ends.
- Each section goes as deep as it can, whatever `--step` is.
- The recommended density is the one in the section's range that's nearest to water's 1000 kg/m3.
- A section with some untested rock is unknown, but still gets a density for its tested intervals.
  One with no tested rock gets none.
- Intervals that no density suits form a section of their own, and make the verdict unsafe. That
  includes untested rock whose water needs more than the heaviest fluid, though it stays unknown.
- Between two rows, the horizontal stresses turn the shorter way, so 170 to 10 degrees is 20. A
  turn of exactly 90 has no shorter way, and is refused unless it's a step.
- A row whose horizontal stresses are equal, such as a row of zeros, has no direction. Its azimuth is
  ignored, and the stresses beside it keep the direction of the next row on that side.
- A path is refused if it reaches the surface again, or reverses between two stations.
- Depths go up to 100 km, stresses, strengths and pressures to 10,000 MPa, and friction to 80 degrees.
- An option that's given twice is refused. Tests from several old holes go in one table.
