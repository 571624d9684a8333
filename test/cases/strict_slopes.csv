lot,month,value
A,0,3.32
A,6,3.05
A,12,2.86
A,18,2.57
B,0,2.91
B,6,2.72
B,12,2.41
B,18,2.23
C,0,3.13
C,6,2.84
C,12,2.69
C,18,2.38
