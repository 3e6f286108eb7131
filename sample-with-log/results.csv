lot,paddle,price
1,22,900
2,12,700
3,23,500
4,,
