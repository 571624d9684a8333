lot,month,value
A-2401,0,2.83
A-2401,0,2.84
A-2401,3,2.99
A-2401,3,2.57
A-2401,6,2.76
A-2401,6,2.47
A-2401,9,2.83
A-2401,9,2.70
A-2401,12,2.76
A-2401,12,2.50
A-2401,18,2.41
A-2401,18,2.31
A-2407,0,2.90
A-2407,0,3.02
A-2407,3,2.72
A-2407,3,2.84
A-2407,6,2.88
A-2407,6,2.79
A-2407,9,2.62
A-2407,9,2.98
A-2407,12,2.58
A-2407,12,2.49
A-2407,18,2.37
A-2407,18,2.28
B-2412,0,2.95
B-2412,0,2.95
B-2412,3,3.18
B-2412,3,2.90
B-2412,6,2.81
B-2412,6,2.88
B-2412,9,2.96
B-2412,9,2.64
B-2412,12,2.48
B-2412,12,2.91
B-2412,18,2.15
B-2412,18,2.30
