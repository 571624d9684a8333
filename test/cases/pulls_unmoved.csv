lot,month,value
A-2401,0,3.00
A-2401,3,2.90
A-2401,6.5,2.63
A-2401,9,2.59
A-2401,12,2.49
