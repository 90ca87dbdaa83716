tvd_m,pressure_mpa
0,0
1250,12.5
1250,17.5
1900,27
