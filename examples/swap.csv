rack,server,amps,phase,fixed
r1,web-1,5,B,no
r1,web-2,4.5,A,no
r1,cache-1,3.5,C,no
r1,db-1,2,B,yes
