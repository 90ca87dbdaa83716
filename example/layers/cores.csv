top_md_m,bottom_md_m,ucs_mpa,tensile_mpa,friction_deg,poisson
0,380,14,0.5,32,0.25
380,600,12,1.2,24,0.32
630,820,12,1.2,24,0.32
820,835,3,0.2,20,0.35
835,1200,70,5,38,0.28
1200,1650,14,2.5,20,0.34
1650,2000,42,3,35,0.22
