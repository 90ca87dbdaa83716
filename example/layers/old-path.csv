md_m,inclination_deg,azimuth_deg
0,0,0
400,0,0
1000,25,200
2000,25,200
