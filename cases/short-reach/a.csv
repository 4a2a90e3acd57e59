id,x,y,height
a1,4,5,41.2
a2,28,3,35
a3,33,27,47.5
a4,3,31,38.4
a5,14,12,33.1
a6,37,14,29.4
a7,9,21,44.3
a8,18,36,31.7
a9,36,37,27.6
a10,17,4,36.8
a11,22,22,29.8
a12,26,13,34.6
a13,15,28,26.3
