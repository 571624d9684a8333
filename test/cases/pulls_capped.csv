lot,month,value
A-2401,0,3.48
A-2401,0,3.29
A-2401,2.9,3.32
A-2401,2.9,3.40
A-2401,6.1,3.26
A-2401,6.1,3.33
A-2401,8.95,3.32
A-2401,8.95,3.24
A-2401,12.1,3.17
A-2401,12.1,3.29
A-2407,0,3.18
A-2407,0,3.05
A-2407,3.1,3.04
A-2407,3.1,3.20
A-2407,5.9,3.00
A-2407,5.9,3.00
A-2407,9,3.20
A-2407,9,2.89
A-2407,12.05,3.04
A-2407,12.05,2.82
