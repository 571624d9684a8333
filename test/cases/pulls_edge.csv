lot,month,value
A-2401,0,4.01
A-2401,1.5,4.20
A-2401,2.7499,4.04
A-2401,6.25,4.41
A-2401,9,4.42
A-2401,12.2501,4.59
