id,x,y,height
b1,5.7,5,41.5
b2,29.7,3,35.3
b3,34.7,27,47.8
b4,4.7,31,38.7
b5,15.7,12,33.4
b6,38.7,14,29.7
b7,10.7,21,44.6
b8,19.7,36,32
b9,37.7,37,27.9
b10,18.7,4,37.1
b11,20.3,22,30.1
b12,27.7,13,34.9
