lot,month,value
A-2401,0,3.26
A-2401,0,3.12
A-2401,6,3.04
A-2401,6,3.10
A-2401,12,2.90
A-2401,12,2.96
A-2401,18,2.85
A-2401,18,2.79
A-2401,24,2.64
A-2401,24,2.73
A-2407,0,3.30
A-2407,0,2.81
A-2407,6,2.66
A-2407,6,3.25
A-2407,12,2.35
A-2407,12,2.37
A-2407,18,3.00
A-2407,18,1.82
A-2407,24,2.28
A-2407,24,1.44
B-2412,0,3.06
B-2412,0,3.19
B-2412,6,3.02
B-2412,6,2.90
B-2412,12,2.77
B-2412,12,2.80
B-2412,18,2.57
B-2412,18,2.68
B-2412,24,2.63
B-2412,24,2.42
