time,liters,temperature_c
2027-01-04 20:00,3050.55,11.5
2027-01-05 20:00,3060.20,6.0
2027-01-06 20:00,2735.80,5.0
2027-01-07 20:00,2020.10,7.5
