name,distance_m,approach_min
Mill Gap,0,0
Ford Road,9000,20
