lot,month,value
A,0,3.11
A,6,2.87
A,11.9,2.66
B,0,3.04
B,6.1,2.93
B,11.7,2.61
C,0,3.08
C,5.9,2.85
C,12.2,2.69
