lot,month,value
A,0.4,2.88
A,0.4,2.84
A,0.4,2.93
A,1,2.61
A,1,2.65
A,1,2.65
A,2,2.3
A,2,2.5
A,2,2.28
A,2.6,2.21
A,2.6,2.19
A,2.6,2.3
