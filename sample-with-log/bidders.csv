paddle,name,budget
11,Edith Varga,
12,Hugo Bellamy,
14,Noor Rahman,5000
21,Tom Okafor,
22,Ines Duarte,
23,Kenji Mori,3000
