#!/bin/sh
# A scratch test gives a strength for each centimetre of core. A log of 5 km has to take seconds, and
# give the advice that the same rock gives as one row.
set -eu

advise() {
  timeout 60 "$PROGRAM" --cores cores.csv --stresses stresses.csv --water water.csv --path path.csv > report
  tail -n 4 report
}

cores=top_tvd_m,bottom_tvd_m,ucs_mpa,tensile_mpa,friction_deg,poisson
stresses=tvd_m,vertical_mpa,max_horizontal_mpa,min_horizontal_mpa,max_azimuth_deg
printf '%s\n' $cores 0,5000,12,1,30,0.25 > cores.csv
printf '%s\n' $stresses 0,0,0,0,0 5000,125,110,90,0 > stresses.csv
printf '%s\n' tvd_m,pressure_mpa 0,0 5000,50 > water.csv
printf '%s\n' md_m,inclination_deg,azimuth_deg 0,0,0 1000,0,0 > path.csv
advise > expected
grep -q '^Verdict: safe' expected

awk -v names=$cores 'BEGIN {
  print names
  for (i = 0; i < 500000; i++) printf "%.2f,%.2f,12,1,30,0.25\n", i / 100, (i + 1) / 100
}' > cores.csv
advise > found
diff expected found
