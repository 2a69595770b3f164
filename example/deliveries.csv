time,liters,temperature_c
2027-01-05 14:30,12000.00,9.5
