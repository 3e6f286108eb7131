from,step
0,20
500,50
1000,100
2000,200
5000,500
