# Notes

## Open questions about the spec

- **Is the rock intact?** The spec asks for the pressure that cracks the wall, so that is the upper
  limit. Cracks that are already there open sooner, at the least ground stress. `--jointed` adds
  that limit, and it's off by default.
- **How far from failure is "safe"?** The spec gives no margin, but a density right at a limit isn't
  one to recommend. Ranges stay 30 kg/m3 clear of each limit, and `--margin` changes that.
- **Does water count where the rock is untested?** We assume so. Such an interval is still unknown,
  but a fluid that's known to let its water in is never recommended, even if that takes a lining.

## Rules that must always hold

1. The intervals cover the planned depth exactly, with no gap and no overlap.
2. Rock that has no strength test is marked unknown, and is never called safe.
3. A section's recommended density is within the range of every tested interval in it.
4. A density that's called safe doesn't collapse or crack the wall, or let water in, anywhere in its
   interval or on any side of the hole, by any of the tests on that rock.
5. I'm only told to line the hole where no one density would do for both sides.
6. Stresses and water pressures are never guessed beyond the depths that I gave.
