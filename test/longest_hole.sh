#!/bin/sh
# Runs the longest hole that's allowed through the built program, a metre at a time, and checks the
# spec's three rules on the report as it's printed.
set -eu

# Each 10 m of rock has a test, apart from every seventh.
awk 'BEGIN {
  print "top_tvd_m,bottom_tvd_m,ucs_mpa,tensile_mpa,friction_deg,poisson"
  for (i = 0; i < 10000; i++)
    if (i % 7 != 3) print i * 10 "," i * 10 + 10 "," 5 + i * (0.1 + i * 37 % 100 / 400) ",1,30,0.25"
}' > cores.csv
awk 'BEGIN {
  print "tvd_m,vertical_mpa,max_horizontal_mpa,min_horizontal_mpa,max_azimuth_deg"
  for (z = 0; z <= 100000; z += 20)
    print z "," z * 0.025 "," z * 0.021 "," z * (0.018 + 0.002 * sin(z / 900)) "," 90 + 20 * sin(z / 500)
}' > stresses.csv
awk 'BEGIN {
  print "tvd_m,pressure_mpa"
  for (z = 0; z <= 100000; z += 20) print z "," z * (0.013 + 0.003 * sin(z / 700))
}' > water.csv
awk 'BEGIN {
  print "md_m,inclination_deg,azimuth_deg"
  for (m = 0; m <= 100000; m += 25) print m "," 35 - 35 * cos(m / 2000) "," m / 100 % 360
}' > path.csv

"$PROGRAM" --cores cores.csv --stresses stresses.csv --water water.csv --path path.csv --step 1 > report

awk '
function refuse(why) { print why ": " $0; failed = 1; exit 1 }
BEGIN { reached = "0.00"; vertical = 0 }
$1 ~ /^[0-9]+$/ {
  if ($2 != reached || $3 + 0 <= $2 + 0) refuse("a gap or an overlap")
  reached = $3

  # Depths are printed to a centimetre, so a shorter interval may seem to be in the next layer.
  is_untested = int((vertical + $4) / 20) % 7 == 3
  if ($4 - vertical > 0.025 && is_untested != ($5 == "unknown")) refuse("wrongly marked")
  vertical = $4

  if ($5 == "safe") {
    split($6, range, "-")
    if (!($1 in low) || range[1] + 0 > low[$1]) low[$1] = range[1] + 0
    if (!($1 in high) || range[2] + 0 < high[$1]) high[$1] = range[2] + 0
  }
}
/^Section [0-9]/ && ($2 + 0) in low {
  if ($8 != "Recommended" || $10 + 0 < low[$2 + 0] || $10 + 0 > high[$2 + 0]) refuse("out of range")
  recommended++
}
END {
  if (failed) exit 1
  if (reached != "100000.00") refuse("the report ends at " reached)
  if (recommended < 10) refuse("too few sections to test the rule")
}' report

# With --mix, each density is rounded up or, if that would leave its section's range, has a warning.
# Nothing else changes.
"$PROGRAM" --cores cores.csv --stresses stresses.csv --water water.csv --path path.csv --step 1 \
  --mix 50 > mixed

awk '
$8 == "Recommended" {
  getline needs
  split(needs, parts, "at most ")
  density = int(($10 + 49) / 50) * 50
  if (density <= parts[2] + 0) {
    $10 = density "."
    rounded++
  } else {
    $0 = $0 " The density isn\047t rounded, since the next multiple of 50 is too heavy."
    exact++
  }
  $0 = $0 "\n" needs
}
{ print }
END { if (!rounded || !exact) print "too few sections to test --mix" }' report | diff - mixed
