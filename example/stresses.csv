tvd_m,vertical_mpa,max_horizontal_mpa,min_horizontal_mpa,max_azimuth_deg
0,0,0,0,40
900,19.8,16.2,12.6,40
1250,28.2,23.5,19.4,45
1250,28.2,26.5,24,45
1900,44,41,37,50
