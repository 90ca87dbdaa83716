#!/bin/sh
# Logs can have a row for each centimetre, as a scratch test on core does. With all four tables that
# dense, a run has to take seconds, and give the advice that the same site gives in a few rows.
set -eu

advise() {
  timeout 60 "$PROGRAM" --cores cores.csv --stresses stresses.csv --water water.csv --path path.csv > report
  tail -n 4 report
}

cores=top_tvd_m,bottom_tvd_m,ucs_mpa,tensile_mpa,friction_deg,poisson
stresses=tvd_m,vertical_mpa,max_horizontal_mpa,min_horizontal_mpa,max_azimuth_deg
printf '%s\n' $cores 0,5000,12,1,30,0.25 > cores.csv
printf '%s\n' $stresses 0,0,0,0,0 5000,125,110,90,0 > stresses.csv
printf '%s\n' tvd_m,pressure_mpa 0,0 5000,50 > water.csv
printf '%s\n' md_m,inclination_deg,azimuth_deg 0,0,0 1000,0,0 > path.csv
advise > expected
grep -q '^Verdict: safe' expected

# The tests are out of order, and a stronger one overlaps them all.
awk -v names=$cores 'BEGIN {
  print names "\n0,5000,40,3,30,0.25"
  for (i = 0; i < 500000; i++) {
    top = i * 7919 % 500000
    printf "%.2f,%.2f,12,1,30,0.25\n", top / 100, (top + 1) / 100
  }
}' > cores.csv
awk -v names=$stresses 'BEGIN {
  print names
  for (i = 0; i <= 500000; i++)
    printf "%.2f,%.5f,%.5f,%.5f,0\n", i / 100, i * 0.00025, i * 0.00022, i * 0.00018
}' > stresses.csv
awk 'BEGIN {
  print "tvd_m,pressure_mpa"
  for (i = 0; i <= 500000; i++) printf "%.2f,%.4f\n", i / 100, i * 0.0001
}' > water.csv
awk 'BEGIN {
  print "md_m,inclination_deg,azimuth_deg"
  for (i = 0; i <= 100000; i++) printf "%.2f,0,0\n", i / 100
}' > path.csv
advise > found
diff expected found
