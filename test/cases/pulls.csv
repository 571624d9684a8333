lot,month,value
A-2401,0,3.13
A-2401,0,2.80
A-2401,5.9,2.64
A-2401,5.9,2.79
A-2401,12.1,2.31
A-2401,12.1,2.45
A-2401,17.8,2.22
A-2401,17.8,2.08
A-2401,24.1,1.73
A-2401,24.1,1.94
A-2407,0,3.14
A-2407,0,2.91
A-2407,6.2,2.67
A-2407,6.2,2.95
A-2407,11.85,2.39
A-2407,11.85,2.39
A-2407,18,2.53
A-2407,18,1.98
A-2407,24,2.03
A-2407,24,1.64
B-2412,0,2.92
B-2412,0,3.21
B-2412,6.03,2.90
B-2412,6.03,2.60
B-2412,12,2.40
B-2412,12,2.47
B-2412,18.2,2.00
B-2412,18.2,2.26
B-2412,24.2,2.22
B-2412,24.2,1.72
