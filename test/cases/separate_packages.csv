lot,month,value
A-2401,0,3.32
A-2401,0,3.55
A-2401,0,3.11
A-2401,6,3.38
A-2401,6,3.13
A-2401,6,3.13
A-2401,12,3.44
A-2401,12,3.09
A-2401,12,3.05
A-2401,24,2.97
A-2401,24,3.05
A-2401,24,2.81
A-2407,0,3.12
A-2407,0,2.81
A-2407,0,2.93
A-2407,6,2.58
A-2407,6,2.40
A-2407,6,2.37
A-2407,12,2.01
A-2407,12,2.29
A-2407,12,2.31
A-2407,24,1.62
A-2407,24,1.69
A-2407,24,1.41
B-2412,0,3.08
B-2412,0,3.15
B-2412,0,3.25
B-2412,6,2.75
B-2412,6,2.84
B-2412,6,2.52
B-2412,12,2.64
B-2412,12,2.30
B-2412,12,2.46
B-2412,24,2.60
B-2412,24,1.94
B-2412,24,2.54
