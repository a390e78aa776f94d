name,distance_m
Cold Spring,7420
