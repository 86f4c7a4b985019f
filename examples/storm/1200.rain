rain-map 1
origin_km 0 0
cell_km 1
dimensions 4 3
time 2027-01-07T12:00:00Z
0 2.5 10 0
0 12 40 NA
0 0 5 1
