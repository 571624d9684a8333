lot,month,value
A,0,3.02
A,3,2.63
A,6,2.27
A,9,1.88
A,12.2,1.55
B,0,2.98
B,3,2.66
B,6,2.24
B,9,1.92
B,11.8,1.53
C,0,3.01
C,3,2.61
C,6,2.29
C,9,1.91
C,11.8,1.52
