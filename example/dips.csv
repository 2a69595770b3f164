time,depth_mm,temperature_c
2027-01-04 06:00,1729,11.0
2027-01-04 20:00,1506,12.5
2027-01-05 06:00,1496,3.5
2027-01-06 06:00,1923,7.0
2027-01-07 06:00,1661,6.5
