# Reviews

## 2027-01-07, of d9970eb

I found three bugs. None of them calls a bad density safe, though some cases for the owner can.

### What I tried

- About 1,500 random slanted sites, against a model of the path and the wall that I wrote apart from
  the program, with margins, joints, steps and `--mix`. I sampled 65,000 centimetres, and no safe
  range failed at any. Each limit of a section with a density was real, each rounding was
  right, and `--step` moved no lining.
- 600 random sites with `--layers` and a curved old hole, against tests that I carried myself. The
  sections, the core to test and the tests not used all agreed. So did the 16 given cases.
- Tables that are empty, cut short, doubled, ragged or piped in, with odd numbers, quotes, line ends
  and layer names. Bad options, and holes that are level, climb, turn back or leave the ground.
- Size. A 100 km hole takes 2 s, and 200,000 tests of a centimetre take 4 s. Overlapping tests are
  dearer: 1,000 on all the rock of a 3 km hole take 58 s, and 5,000 nested ones take 1.6 GB.

The cases below use these tables, apart from those that they give. Rows are separated by spaces.

    cores     0,2000,30,3,35,0.25
    stresses  0,0,0,0,40  2000,46,38,32,40
    water     0,0  2000,20
    path      0,0,0  1000,0,0

### Bugs, worst first

**1. A hole that can be drilled is called unsafe, if the pressure rises within a metre.** A log with a
row for each metre shows the top of a sealed layer in this way.

    cores     0,2000,30,1,35,0.25
    stresses  0,0,0,0,40  1000,23,17,14,40  1001,23,22,21,40  2000,46,44,42,40
    water     0,0  1000,10  1001,17  2000,30
    path      0,0,0  1200,0,0

- Right: safe, with 1 lining. A density of 1403 suits all of the hole down to 1000.50 m, and 1762 all
  of the rest. The program says just that if the water gets the row `1000.5,13.5`, which is already on
  its line and so changes nothing in the ground. It also says safe, with 1 lining, if the rise is a
  step or takes 2 m. NOTES.md lets a lining be a metre out, but not the verdict be wrong.
- Seen: 1000.00 to 1001.00 m is an unsafe section between 2 linings, which set apart "rock that no
  density suits". It ends "Verdict: unsafe. No density suits 1.00 m of the hole." A rise over 0.1 m or
  0.5 m does the same.

**2. A limit that's exactly a whole density comes out 1 too high, and `--mix` makes that a whole step.**
Give the water as `0,0  2000,19.6133`, which is exactly fresh water at standard gravity, with
`--margin 50 --mix 50`.

- Right: the range starts at 1050, since ranges include both ends. That's a multiple of 50, so 1050 is
  recommended.
- Seen: the range starts at 1051, and 1100 is recommended. With `--margin 0`, they're 1001 and 1050.

**3. `--jointed --jointed` is accepted.** This is harmless.

- Right: exit 2, since NOTES.md says that an option that's given twice is refused.
- Seen: exit 0, and the report for `--jointed`.

### For the owner to decide

These follow the notes or the CSV format, but could hurt a user. Only the last gives a warning.

- **Ditto marks can hide a weak test.** Give the cores a `note` column, and the rows
  `0,2000,30,3,35,0.25,lab A`, `100,200,30,3,35,0.25,"` and `400,500,2,0.1,15,0.35,"`. The two marks
  quote the last row into a note, so the verdict is safe. With that row read, it's unsafe. Should a
  cell that seems to hold a whole row be refused?
- **A file that's cut inside its last number is believed.** If the water ends `2000,2` with no line
  end, the hole is safe from 328, and 1000 is recommended. The whole table needs 1050.
- **A sharp peak is underrated.** With the water `0,0  499.99,5  500,9  500.01,5  2000,20`, the hole is
  safe at 1458, though holding back 9 MPa at 500 m takes 1836 before any margin.
- **Without `--jointed`, a safe density can be above the least ground stress.** Take the cores
  `0,2000,10,2,30,0.25`, the stresses `0,0,0,0,0  2000,46,28,28,0` and the path
  `0,0,0  500,0,0  1500,80,0`. Section 1 is safe at 1455, and any old crack in it opens at 1428.
- **Untested rock below the water's last row gets no limit from water.** With the cores and the water
  both ending at 500 m, 1050 is recommended down to 1000 m. The report says that the strength is
  missing there, but not that the water is too.
- **Going as deep as possible can use up a section's range.** With the water `0,0.1  2000,20`, the
  hole from 8 to 727 m is safe at 2319 and nothing else, because of the water at 8 m. Lining it at
  100 m in place of 727 would take no more linings, and leave room on both sides.
- **A fluid that can't be made is still called safe.** Dry rock that cracks easily gave a safe range
  of 30 to 46, and recommended 46, which is far lighter than any liquid. A range of 1378 to 1477 is
  safe with `--mix 500` too, though that line does say that it isn't rounded (see NOTES.md).
