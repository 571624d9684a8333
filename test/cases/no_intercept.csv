lot,month,value
A,3,0.3
A,3,0.9
A,6,1.1
A,6,1.3
A,12,2.3
A,12,2.5
