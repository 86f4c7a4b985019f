1200.rain is incomplete (missing cells: 1)
maps with the same time: 1205.rain, latest.rain
diagonal, 23 GHz
    0.0 min    1.89 dB  (1,1) 1.13  (0,0) 0.76
    5.0 min    2.77 dB  (1,1) 2.30  (2,2) 0.47
   10.0 min    0.04 dB  (2,2) 0.04
   10.0 min    0.04 dB  (2,2) 0.04
valley, 38 GHz
    0.0 min    8.39 dB  (0,1) 6.44  (1,1) 1.95
    5.0 min  no data for (3,1)
   10.0 min    7.69 dB  (3,1) 4.90  (2,1) 2.79
   10.0 min    7.69 dB  (3,1) 4.90  (2,1) 2.79
to-coast, 18 GHz
    0.0 min  leaves the grid
    5.0 min  leaves the grid
   10.0 min  leaves the grid
   10.0 min  leaves the grid
