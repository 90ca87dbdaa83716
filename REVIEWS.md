# Reviews

## 2027-01-07, of d9970eb

I found three bugs. None of them calls a bad density safe, though some cases for the owner can.

### What I tried

- About 1,500 random slanted sites, against a model of the path and the wall that I wrote apart from
  the program, with margins, joints, steps and `--mix`. I sampled 65,000 centimetres, and no safe
  range failed at any. Each limit of a section with a density was real, each rounding was
  right, and `--step` moved no lining.
- 600 random sites with `--layers` and a curved old hole, against tests that I carried myself. The
  sections, the core to test and the tests not used all agreed. So did the 16 given cases.
- Tables that are empty, cut short, doubled, ragged or piped in, with odd numbers, quotes, line ends
  and layer names. Bad options, and holes that are level, climb, turn back or leave the ground.
- Size. A 100 km hole takes 2 s, and 200,000 tests of a centimetre take 4 s. Overlapping tests are
  dearer: 1,000 on all the rock of a 3 km hole take 58 s, and 5,000 nested ones take 1.6 GB.

The cases below use these tables, apart from those that they give. Rows are separated by spaces.

    cores     0,2000,30,3,35,0.25
    stresses  0,0,0,0,40  2000,46,38,32,40
    water     0,0  2000,20
    path      0,0,0  1000,0,0

### Bugs, worst first

**1. A hole that can be drilled is called unsafe, if the pressure rises within a metre.** A log with a
row for each metre shows the top of a sealed layer in this way.

    cores     0,2000,30,1,35,0.25
    stresses  0,0,0,0,40  1000,23,17,14,40  1001,23,22,21,40  2000,46,44,42,40
    water     0,0  1000,10  1001,17  2000,30
    path      0,0,0  1200,0,0

- Right: safe, with 1 lining. A density of 1403 suits all of the hole down to 1000.50 m, and 1762 all
  of the rest. The program says just that if the water gets the row `1000.5,13.5`, which is already on
  its line and so changes nothing in the ground. It also says safe, with 1 lining, if the rise is a
  step or takes 2 m. NOTES.md lets a lining be a metre out, but not the verdict be wrong.
- Seen: 1000.00 to 1001.00 m is an unsafe section between 2 linings, which set apart "rock that no
  density suits". It ends "Verdict: unsafe. No density suits 1.00 m of the hole." A rise over 0.1 m or
  0.5 m does the same.

**2. A limit that's exactly a whole density comes out 1 too high, and `--mix` makes that a whole step.**
Give the water as `0,0  2000,19.6133`, which is exactly fresh water at standard gravity, with
`--margin 50 --mix 50`.

- Right: the range starts at 1050, since ranges include both ends. That's a multiple of 50, so 1050 is
  recommended.
- Seen: the range starts at 1051, and 1100 is recommended. With `--margin 0`, they're 1001 and 1050.

**3. `--jointed --jointed` is accepted.** This is harmless.

- Right: exit 2, since NOTES.md says that an option that's given twice is refused.
- Seen: exit 0, and the report for `--jointed`.

### For the owner to decide

These follow the notes or the CSV format, but could hurt a user. Only the last gives a warning.

- **Ditto marks can hide a weak test.** Give the cores a `note` column, and the rows
  `0,2000,30,3,35,0.25,lab A`, `100,200,30,3,35,0.25,"` and `400,500,2,0.1,15,0.35,"`. The two marks
  quote the last row into a note, so the verdict is safe. With that row read, it's unsafe. Should a
  cell that seems to hold a whole row be refused?
- **A file that's cut inside its last number is believed.** If the water ends `2000,2` with no line
  end, the hole is safe from 328, and 1000 is recommended. The whole table needs 1050.
- **A sharp peak is underrated.** With the water `0,0  499.99,5  500,9  500.01,5  2000,20`, the hole is
  safe at 1458, though holding back 9 MPa at 500 m takes 1836 before any margin.
- **Without `--jointed`, a safe density can be above the least ground stress.** Take the cores
  `0,2000,10,2,30,0.25`, the stresses `0,0,0,0,0  2000,46,28,28,0` and the path
  `0,0,0  500,0,0  1500,80,0`. Section 1 is safe at 1455, and any old crack in it opens at 1428.
- **Untested rock below the water's last row gets no limit from water.** With the cores and the water
  both ending at 500 m, 1050 is recommended down to 1000 m. The report says that the strength is
  missing there, but not that the water is too.
- **Going as deep as possible can use up a section's range.** With the water `0,0.1  2000,20`, the
  hole from 8 to 727 m is safe at 2319 and nothing else, because of the water at 8 m. Lining it at
  100 m in place of 727 would take no more linings, and leave room on both sides.
- **A fluid that can't be made is still called safe.** Dry rock that cracks easily gave a safe range
  of 30 to 46, and recommended 46, which is far lighter than any liquid. A range of 1378 to 1477 is
  safe with `--mix 500` too, though that line does say that it isn't rounded (see NOTES.md).

## 2027-01-07, a second review, of f94dec2

I looked where the first review didn't, and found three more bugs. None calls a bad density safe.
The code hasn't changed, so the first review's bugs are still open.

### What I tried

- 3,000 random sites that build to level or nearly so, against my own model of the wall. They had no
  margin, rock with no strength, friction of 0 to 80 degrees, water up to the least stress, and holes
  on or just off a principal stress. I checked 300,000 centimetres, taking some from every safe metre
  beside an unsafe one. No range failed.
- 600 sites whose pressure rises over 2 to 50 m, each against the same hole with a station at every
  centimetre. 10 were safe with a lining too many (bug 1), and 6 had the wrong verdict.
- 5,000 sites with `--layers` a few centimetres thick, against exact fractions. They had repeated
  layers, old holes that are all but level, and new ones that climb back through the layers. Each
  centimetre's layer, whether it was unknown, and the lines on core all agreed.
- 10,000 sites of zeros, tiny values and limits. About half were refused, and none crashed.
- Byte-order marks, UTF-16, 16,384 columns, `NA` for a blank, escapes in names, and other spellings of
  the options. Tables reached through links, the report piped back in, and a closed output.

The cases use the first review's tables, apart from those that they give.

### Bugs, worst first

**1. A safe hole is given a lining that it doesn't need.** This is akin to the first review's bug 1,
but here the rise takes 5 m, no metre is unsafe, and nothing in the report looks wrong.

    cores     0,2000,30,0.1,35,0.25
    stresses  0,0,0,0,0  300,6.9,3.7,3.7,0  305,7,6.5,6.5,0  355,8.2,7.6,7.6,0
    water     0,0  300,3  305,5.6  355,6.5
    path      0,0,0  355,0,0

- Right: safe, with 1 lining. A density of 1496 suits the hole down to 302.60 m, and 1903 all of the
  rest. My model agrees at every centimetre. So does the program, if the same straight path gets the
  station `302.6,0,0`. The spec asks where lining "must" go, and NOTES.md only lets it be a metre out.
- Seen: "Verdict: safe, with 2 linings", at 302.00 and 304.00 m. README.md warns of a wrong "unsafe",
  but not of this. (That wrong "unsafe" also came with some rises of 2 m.)

**2. A stress log whose direction wavers takes minutes, with only 30 tests on the rock.** The first
review needed 1,000 tests to reach one minute.

    cores     0,3000,U,3,35,0.25, for each U from 30 to 59
    stresses  a row each 0.15 m from 0 to 3000, at 0.023, 0.019 and 0.016 MPa for each metre,
              with azimuths of 40 and 41 in turn
    water     0,0  3000,30
    path      0,0,0  500,0,0  1500,40,100  3000,40,100

- Right: seconds. The first test alone gives the very same report in 5 s, and all 30 take 9 s if every
  azimuth is 40.
- Seen: 160 s. Ten layers with 30 unlike tests each, and azimuths scattered by 3 degrees, took 130 s.

**3. A path that ends back at the surface is accepted.** This is harmless. Give the path as
`0,0,0  100,90,0  200,180,0`, or as `0,60,0  100,120,0`.

- Right: exit 2, since NOTES.md says that a path is refused if it reaches the surface again.
- Seen: exit 0 and "Verdict: safe", with a last vertical depth of 0.00.

### For the owner to decide

- **The hole has no width, so a level one can be safe a centimetre above rock that can't stand.** Take
  the cores `0,818.32,30,3,35,0.25  818.32,2000,2,0.1,15,0.35` and the path
  `0,0,0  500,0,0  1000,90,0  2000,90,0`. The last kilometre runs at 818.31 m, so any real bit cuts the
  weak rock. The verdict is safe, with no warning. With the boundary at 818.30 m, 1002.51 m is unsafe.
- **Having no core from the upper hole can remove a lining.** Take the tables below. 1866 is
  recommended from the surface, and "What is known takes 0 linings". Yet the least stress above 1500 m
  is worth only 1291, and the same rock, if tested from 0, takes at most 1533 and needs a lining. The
  section is marked unknown, but nothing says that the given stresses speak against its density.

      cores     1500,2000,30,3,35,0.25
      stresses  0,0,0,0,40  1500,34.5,22,19,40  1500,34.5,33,32,40  2000,46,44,42,40
      water     0,0  1500,15  1500,27  2000,36
      path      0,0,0  2000,0,0

- **`--jointed` does nothing where the stresses stop.** It brings that lining back. But leave out the
  first two rows of those stresses, and it's 1866 and 0 linings again, with no word of the missing rows.
- **A section with no test at all still prints a range.** With no rows in the cores, it says "No density
  is recommended", and then "It needs at least 1050 (water inflow at 999.99 m) and at most 2500
  (heaviest fluid)", in the same words as a safe section. README.md says that such a range isn't printed.
- **A row's two pressures can be from different depths, which it doesn't give.** With the cores
  `0,2000,30,0,35,0.25` and the stresses `0,0,0,0,40  10,0.23,0.15,0.14,40  2000,46,38,32,40`, the first
  row is safe between "water inflow 0.50 MPa" and "fracture 0.17 MPa". Its densities are right, but the
  pressures can't be used as limits.
