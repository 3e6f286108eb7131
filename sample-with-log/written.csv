lot,paddle,maximum,received
1,11,900,2026-12-14 10:05
2,12,700,2026-12-11 15:30
2,11,700,2026-12-14 10:05
3,14,1000,2026-12-15 09:00
