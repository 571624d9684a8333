lot,month,value
A,0,9
A,0,11
A,4.002,7
A,4.002,9
