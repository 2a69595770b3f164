Liters at 15 °C

From              To                Opening  Delivered    Sold  Closing  Loss  Uncertainty  Verdict
2027-01-04 06:00  2027-01-05 06:00  28006.6        0.0  3059.5  24909.5  37.6        102.8  ok
2027-01-05 06:00  2027-01-06 06:00  24909.5        0.0  3083.3  21757.2  69.0        104.0  ok
2027-01-06 06:00  2027-01-07 06:00  21757.2    12055.4  2758.8  31013.7  40.1        141.2  ok
2027-01-07 06:00  2027-01-07 20:00  31013.7        0.0  2032.8  28929.4  51.5         96.3  ok

From              To                Periods   Loss  Uncertainty  Per day  Verdict
2027-01-04 06:00  2027-01-07 20:00        4  198.2        165.9     55.3  SLOW LEAK

In all: delivered 12055.4, sold 10934.4, loss 198.2, uncertainty 165.9.
Slow leak flagged in 1 run.
