lot,month,value
A-2401,0,3.63
A-2401,0,3.21
A-2401,3,3.27
A-2401,3,3.23
A-2401,6,3.24
A-2401,6,2.92
A-2401,9,2.97
A-2401,9,2.92
A-2401,12,2.79
A-2401,12,2.82
A-2401,18,2.69
A-2401,18,2.72
A-2401,24,2.45
A-2401,24,2.64
A-2407,0,2.42
A-2407,0,2.05
A-2407,3,2.58
A-2407,3,2.36
A-2407,6,2.22
A-2407,6,2.36
A-2407,9,2.26
A-2407,9,2.24
A-2407,12,2.02
A-2407,12,2.17
A-2407,18,1.74
A-2407,18,2.16
A-2407,24,1.60
A-2407,24,1.75
B-2412,0,2.90
B-2412,0,2.93
B-2412,3,2.78
B-2412,3,2.88
B-2412,6,2.21
B-2412,6,2.69
B-2412,9,2.59
B-2412,9,2.55
B-2412,12,2.74
B-2412,12,2.39
B-2412,18,2.33
B-2412,18,2.06
B-2412,24,2.20
B-2412,24,1.93
