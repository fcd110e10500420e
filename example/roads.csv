from,to,shortest,longest
A,B,1m,5m
B,C,1m,5m
C,D,1m,5m
D,E,1m,5m
