lot,month,value
A-2401,0,4.28
A-2401,0,3.58
A-2401,6,3.98
A-2401,6,4.29
A-2401,12,4.06
A-2401,12,4.34
