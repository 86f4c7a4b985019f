# name      x1   y1   x2   y2   GHz  k       alpha   margin
diagonal    0.5  0.5  2.5  2.5  23   0.1286  1.0214  2
valley      0.2  1.5  3.8  1.2  38   0.4001  0.8816  8
to-coast    2    2    7    2.5  18   0.0708  1.0818  20
