number,word,class
0,тэг,e
1,нэг,e
2,хоёр,o
3,гурав,a
4,дөрөв,ö
5,тав,a
6,зургаа,long-a
7,долоо,long-o
8,найм,a
9,ес,ö
10,арав,a
20,хорь,o
30,гуч,a
40,дөч,ö
50,тавь,a
60,жар,a
70,дал,a
80,ная,a
90,ер,e
100,зуу,long-a
1000,мянга,a
1000000,сая,a
1000000000,тэрбум,a
1000000000000,наяд,a
