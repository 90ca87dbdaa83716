#!/bin/sh
# A report that can't be written has to end with a message and exit code 3.
set -eu

if [ ! -w /dev/full ]; then
  echo "there is no /dev/full" > "$SKIP_FILE"
  exit 0
fi

echo top_tvd_m,bottom_tvd_m,ucs_mpa,tensile_mpa,friction_deg,poisson > cores.csv
echo tvd_m,vertical_mpa,max_horizontal_mpa,min_horizontal_mpa,max_azimuth_deg > stresses.csv
echo tvd_m,pressure_mpa > water.csv
printf '%s\n' md_m,inclination_deg,azimuth_deg 0,0,0 100,0,0 > path.csv

code=0
"$PROGRAM" --cores cores.csv --stresses stresses.csv --water water.csv --path path.csv \
  > /dev/full 2> message || code=$?
[ $code = 3 ]
grep -q '^borehole: the report is incomplete' message
