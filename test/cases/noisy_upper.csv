lot,month,value
A-2401,0,3.94
A-2401,0,4.02
A-2401,0,4.05
A-2401,3,4.03
A-2401,3,3.99
A-2401,3,4.06
A-2401,6,4.14
A-2401,6,4.17
A-2401,6,4.06
A-2401,12,4.18
A-2401,12,4.28
A-2401,12,4.26
A-2401,18,4.44
A-2401,18,4.41
A-2401,18,4.35
A-2407,0,4.18
A-2407,0,4.41
A-2407,0,4.18
A-2407,3,4.23
A-2407,3,4.20
A-2407,3,4.30
A-2407,6,4.39
A-2407,6,4.35
A-2407,6,4.38
A-2407,12,4.58
A-2407,12,4.62
A-2407,12,4.65
A-2407,18,4.76
A-2407,18,4.60
A-2407,18,4.80
B-2412,0,3.45
B-2412,0,3.76
B-2412,0,3.43
B-2412,3,3.86
B-2412,3,3.67
B-2412,3,3.91
B-2412,6,4.75
B-2412,6,3.91
B-2412,6,4.13
B-2412,12,3.71
B-2412,12,3.97
B-2412,12,4.21
B-2412,18,4.14
B-2412,18,4.25
B-2412,18,4.19
