#!/bin/sh
# A stress log whose direction wavers from row to row has to be judged at every centimetre. With 30
# tests on the rock that has to take seconds, as it does if the direction is steady.
set -eu

printf '%s\n' tvd_m,pressure_mpa 0,0 3000,30 > water.csv
printf '%s\n' md_m,inclination_deg,azimuth_deg 0,0,0 500,0,0 1500,40,100 3000,40,100 > path.csv
awk 'BEGIN {
  print "tvd_m,vertical_mpa,max_horizontal_mpa,min_horizontal_mpa,max_azimuth_deg"
  for (i = 0; i <= 20000; i++)
    printf "%.2f,%.6f,%.6f,%.6f,%d\n", i * 0.15, i * 0.00345, i * 0.00285, i * 0.0024, 40 + i % 2
}' > stresses.csv

# Takes the cores' rows as its input, and prints the report.
report() {
  { echo top_tvd_m,bottom_tvd_m,ucs_mpa,tensile_mpa,friction_deg,poisson; cat; } > cores.csv
  timeout 30 "$PROGRAM" --cores cores.csv --stresses stresses.csv --water water.csv --path path.csv
}

# Only the weakest of these tests matters.
echo 0,3000,30,3,35,0.25 | report > expected
awk 'BEGIN { for (i = 30; i < 60; i++) print "0,3000," i ",3,35,0.25" }' | report > found
diff expected found

# Nor does their order.
awk 'BEGIN { for (i = 59; i >= 30; i--) print "0,3000," i ",3,35,0.25" }' | report > found
diff expected found

# Each of ten layers has 30 tests, and none is weaker than another in every way. The rock is sound,
# or so weak that no density suits most of it, or so weak that no pressure holds it.
for row in "30 25 safe" "5 15 unsafe" "0 0 unsafe"; do
  set -- $row
  awk -v strength=$1 -v friction=$2 'BEGIN {
    for (top = 0; top < 3000; top += 300)
      for (i = 0; i < 30; i++)
        print top "," top + 300 "," strength * (2 - i / 30) + (30 - i) / 100 "," i * 11 % 30 / 10 + 2 \
          "," friction * (1 + i / 60) "," i * 7 % 30 / 200 + 0.18
  }' | report > found
  grep -q "^Verdict: $3" found
done
