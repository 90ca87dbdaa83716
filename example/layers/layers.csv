name,old_top_md_m,old_bottom_md_m,new_top_tvd_m,new_bottom_tvd_m
upper sandstone,0,380,40,420
mudstone,380,820,420,900
coal,820,835,,
limestone,835,1200,900,1250
sealed shale,1200,1650,1250,1600
lower sandstone,1650,2000,1600,1900
