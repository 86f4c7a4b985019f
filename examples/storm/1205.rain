rain-map 1
origin_km 0 0
cell_km 1
dimensions 4 3
time 2027-01-07T12:05:00Z
0 0 1 6
0 0 9 22
0 0 0.5 3
