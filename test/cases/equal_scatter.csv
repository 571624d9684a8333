lot,month,value
A-2401,0,3.04
A-2401,0,2.94
A-2401,0,2.97
A-2401,6,3.04
A-2401,6,2.98
A-2401,6,3.02
A-2401,12,3.06
A-2401,12,3.01
A-2401,12,3.00
A-2401,18,3.08
A-2401,18,3.11
A-2401,18,3.05
A-2407,0,3.29
A-2407,0,3.37
A-2407,0,3.28
A-2407,6,3.30
A-2407,6,3.42
A-2407,6,3.26
A-2407,12,3.38
A-2407,12,3.27
A-2407,12,3.32
A-2407,18,3.43
A-2407,18,3.42
A-2407,18,3.34
