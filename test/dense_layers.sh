#!/bin/sh
# Carries 500,000 tests through 100,000 layers, along an old hole of 100,000 stations that's as long
# as is allowed. The run has to take seconds, and list exactly the core that was left out.
set -eu

# Each metre of core has five tests, in no order. The last of them is missing in every 1000th metre.
awk 'BEGIN {
  print "top_md_m,bottom_md_m,ucs_mpa,tensile_mpa,friction_deg,poisson"
  for (i = 0; i < 500000; i++) {
    top = i * 7919 % 500000
    if (top % 5000 != 4) printf "%.1f,%.1f,200,1,30,0.25\n", top / 5, (top + 1) / 5
  }
}' > cores.csv

# Each metre is a layer that's 5 cm thick at the new site, where the deepest is missing.
awk 'BEGIN {
  print "name,old_top_md_m,old_bottom_md_m,new_top_tvd_m,new_bottom_tvd_m\nlast,99999,100000,,"
  for (i = 99998; i >= 0; i--) printf "bed %d,%d,%d,%.2f,%.2f\n", i, i, i + 1, i / 20, (i + 1) / 20
}' > layers.csv
awk 'BEGIN {
  print "md_m,inclination_deg,azimuth_deg"
  for (m = 0; m <= 100000; m++) print m "," 35 - 35 * cos(m / 2000) "," m / 100 % 360
}' > old-path.csv
printf '%s\n' tvd_m,vertical_mpa,max_horizontal_mpa,min_horizontal_mpa,max_azimuth_deg \
  0,0,0,0,0 5000,125,110,90,0 > stresses.csv
printf '%s\n' tvd_m,pressure_mpa 0,0 5000,50 > water.csv
printf '%s\n' md_m,inclination_deg,azimuth_deg 0,0,0 4999.95,0,0 > path.csv

timeout 60 "$PROGRAM" --cores cores.csv --stresses stresses.csv --water water.csv --path path.csv \
  --layers layers.csv --old-path old-path.csv > report

awk 'BEGIN {
  for (m = 0; m < 100000; m += 1000)
    printf "Core to test: bed %d, %d.80 to %d.00 m along the old hole.\n", m, m, m + 1
  print "Tests not used: 99999.00 to 100000.00 m along the old hole.\n"
  print "Verdict: unknown, since 1.00 m has no strength test. What is known takes 0 linings."
}' > expected
sed -n '/^Core to test/,$p' report | diff expected -
