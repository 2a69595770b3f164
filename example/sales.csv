time,liters,temperature_c
2027-01-04 13:00,2140.55,11.5
2027-01-04 20:00,1893.20,12.5
2027-01-05 13:00,2410.00,5.0
2027-01-05 20:00,2275.80,8.0
2027-01-06 13:00,1987.35,7.0
2027-01-06 20:00,2051.10,7.5
