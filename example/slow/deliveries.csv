time,liters,temperature_c
2027-01-06 14:30,12000,9.5
