time,depth_mm,temperature_c
2027-01-04 06:00,1729,11.0
2027-01-05 06:00,1553,8.5
2027-01-06 06:00,1381,4.0
2027-01-07 06:00,1905,7.0
2027-01-07 20:00,1778,7.5
