id,x,y,height
b1,6,4,41.5
b2,30,2,35.3
b3,35,26,47.8
b4,5,30,38.7
b5,16,11,33.4
b6,39,13,29.7
b7,11,20,44.6
b8,20,35,32
b9,38,36,27.9
b10,19,3,37.1
b11,24,21,30.1
b12,28,12,34.9
