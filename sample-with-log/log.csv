lot,paddle,amount,via
1,11,500,written
1,21,600,room
1,22,700,room
1,21,800,room
1,22,900,room
2,12,500,written
2,21,600,room
2,11,700,written
3,23,500,telephone
4,21,800,room
4,22,900,room
