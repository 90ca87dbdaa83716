rock,top_tvd_m,bottom_tvd_m,ucs_mpa,tensile_mpa,friction_deg,poisson
sandstone,40,420,14,0.5,32,0.25
mudstone,420,900,12,1.2,24,0.32
limestone,900,1180,70,5,38,0.28
sealed shale,1250,1600,14,2.5,20,0.34
sandstone,1600,1900,42,3,35,0.22
