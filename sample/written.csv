lot,paddle,maximum,received
1,12,1500,2026-12-01 09:15
1,11,1500,2026-12-03 14:40
2,14,4000,2026-12-02 11:00
2,12,2400,2026-12-02 16:20
3,14,3000,2026-12-02 11:00
3,11,2600,2026-12-03 14:40
4,11,750,2026-12-03 14:40
5,12,400,2026-12-01 09:15
6,11,2000,2026-12-03 14:40
