1200.rain is incomplete (missing cells: 1)
diagonal, 23 GHz, margin 2 dB: down 5.0 min, up 10.0 min, unknown 0.0 min
  down 2027-01-07T12:00:00Z to 2027-01-07T12:05:00Z, peak 2.77 dB at 2027-01-07T12:00:00Z
valley, 38 GHz, margin 8 dB: down 10.0 min, up 5.0 min, unknown 0.0 min
  down 2027-01-07T11:55:00Z to 2027-01-07T12:05:00Z, peak 8.39 dB at 2027-01-07T11:55:00Z, or more
to-coast, 18 GHz, margin 20 dB: down 0.0 min, up 0.0 min, unknown 15.0 min
  unknown 2027-01-07T11:55:00Z to 2027-01-07T12:10:00Z
