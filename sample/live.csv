lot,paddle,amount,via
2,21,2600,room
2,22,3000,telephone
4,21,550,room
4,22,650,telephone
4,21,750,room
5,21,320,room
5,21,400,room
6,23,2400,telephone
6,22,2600,telephone
6,21,2700,room
6,23,2800,telephone
6,22,3000,telephone
6,23,3200,telephone
