distance_m,kind
1540,water bar
1620,water bar
4000,dip
4030,dip
4060,culvert
7020,water bar
7420,culvert
