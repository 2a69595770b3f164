Liters at 15 °C

From              To                Opening  Delivered    Sold  Closing   Loss  Uncertainty  Verdict
2027-01-04 06:00  2027-01-04 20:00  28006.6        0.0  4044.0  23956.5    6.1        105.6  ok
2027-01-04 20:00  2027-01-05 06:00  23956.5        0.0     0.0  23949.8    6.7         94.9  ok
2027-01-05 06:00  2027-01-06 06:00  23949.8    12055.4  4719.4  31293.0   -7.2        146.7  ok
2027-01-06 06:00  2027-01-07 06:00  31293.0        0.0  4064.7  26914.9  313.4        102.9  LEAK

Leak flagged in 1 of 4 periods.
