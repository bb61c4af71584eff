rack,server,amps,phase,fixed
r1,web-1,4.2,A,no
r1,web-2,4.1,A,no
r1,db-1,6.5,A,yes
r1,cache-1,2,B,no
r2,gpu-1,9,A,no
r2,gpu-2,9,A,no
r2,san-1,7.5,B,yes
