md_m,inclination_deg,azimuth_deg
0,0,0
500,0,0
1100,40,120
2050,45,130
