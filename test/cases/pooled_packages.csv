lot,month,value
A-2401,0,3.14
A-2401,0,2.79
A-2401,6,2.66
A-2401,6,2.82
A-2401,12,2.37
A-2401,12,2.51
A-2401,18,2.31
A-2401,18,2.16
A-2401,24,1.84
A-2401,24,2.07
A-2407,0,3.15
A-2407,0,2.90
A-2407,6,2.71
A-2407,6,3.01
A-2407,12,2.44
A-2407,12,2.44
A-2407,18,2.64
A-2407,18,2.05
A-2407,24,2.16
A-2407,24,1.74
B-2412,0,2.91
B-2412,0,3.23
B-2412,6,2.94
B-2412,6,2.62
B-2412,12,2.45
B-2412,12,2.53
B-2412,18,2.09
B-2412,18,2.36
B-2412,24,2.37
B-2412,24,1.84
