lot,month,value
A,0,3.1
A,0,2.7
A,12,2.8
A,12,3.0
