lot,month,value
A,0,3.02
A,6,3.21
A,12,3.33
A,24,3.74
B,0,2.97
B,3,3.11
B,9,3.24
