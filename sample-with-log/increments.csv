from,step
0,100
2000,200
