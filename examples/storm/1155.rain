rain-map 1
origin_km 0 0
cell_km 1
dimensions 4 3
time 2027-01-07T11:55:00Z
8 1 0 0
30 6 0 0
4 0.5 0 0
