depth_mm,liters
0,0
100,516
200,1440
300,2611
400,3965
500,5462
600,7075
700,8781
800,10560
900,12396
1000,14273
1100,16178
1200,18096
1300,20013
1400,21918
1500,23795
1600,25631
1700,27410
1800,29116
1900,30729
2000,32226
2100,33580
2200,34751
2300,35675
2400,36191
