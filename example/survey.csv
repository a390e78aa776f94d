distance_m,height_m,bearing_deg,slope_pct,aspect_deg
0,820,10,12,100
1500,880,15,25,110
1540,883,105,22,110
1580,891,112,21,110
1620,897,170,35,110
4000,960,20,40,105
4060,951.5,25,45,115
7000,870,30,18,120
7020,868,118,16,120
7420,806,124,15,120
9000,790,200,4,120
