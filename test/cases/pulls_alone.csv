lot,month,value
A-2401,0,3.31
A-2401,0,3.38
A-2401,6.1,3.12
A-2401,6.1,3.24
A-2401,11.9,3.05
A-2401,11.9,3.05
A-2401,18.1,3.05
A-2401,18.1,2.95
A-2401,24,2.82
A-2401,24,2.86
A-2407,0,3.34
A-2407,0,2.99
A-2407,5.8,2.83
A-2407,5.8,2.36
A-2407,12.2,2.16
A-2407,12.2,2.14
A-2407,17.9,1.53
A-2407,17.9,1.47
A-2407,24.1,1.07
A-2407,24.1,1.48
B-2412,0,3.19
B-2412,0,3.18
B-2412,6,3.02
B-2412,6,2.93
B-2412,12.4,2.82
B-2412,12.4,2.84
B-2412,18.2,2.71
B-2412,18.2,2.59
B-2412,24.2,2.45
B-2412,24.2,2.33
