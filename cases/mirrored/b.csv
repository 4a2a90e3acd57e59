id,x,y,height
b1,5,4,41.5
b2,3,28,35.3
b3,27,33,47.8
b4,31,3,38.7
b5,12,14,33.4
b6,14,37,29.7
b7,21,9,44.6
b8,36,18,32
b9,37,36,27.9
b10,4,17,37.1
b11,22,22,30.1
b12,13,26,34.9
