5
12.50
120
20
90
2,500
20,000
1,000
3,000,000
