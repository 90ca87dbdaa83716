rock,top_tvd_m,bottom_tvd_m,ucs_mpa,tensile_mpa,friction_deg,poisson
sealed shale,1250,1600,14,2.5,20,0.34
sandstone,1600,1900,42,3,35,0.22
