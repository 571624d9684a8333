lot,month,value
A-2401,0,3.36
A-2401,0,3.42
A-2401,3,3.22
A-2401,3,3.33
A-2401,6,3.35
A-2401,6,3.28
A-2401,9,3.37
A-2401,9,3.03
A-2401,12,3.10
A-2401,12,2.99
A-2401,18,2.84
A-2401,18,2.93
A-2401,24,2.85
A-2401,24,2.88
A-2407,0,3.07
A-2407,0,3.31
A-2407,3,3.05
A-2407,3,2.70
A-2407,6,2.88
A-2407,6,2.77
A-2407,9,2.71
A-2407,9,2.97
A-2407,12,2.68
A-2407,12,2.44
A-2407,18,2.61
A-2407,18,2.53
A-2407,24,2.26
A-2407,24,2.30
B-2412,0,2.96
B-2412,0,3.05
B-2412,3,2.84
B-2412,3,2.91
B-2412,6,3.01
B-2412,6,2.64
B-2412,9,2.49
B-2412,9,2.57
B-2412,12,2.60
B-2412,12,2.35
B-2412,18,2.35
B-2412,18,1.97
B-2412,24,1.71
B-2412,24,1.84
