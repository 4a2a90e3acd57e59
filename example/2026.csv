id,x,y,height
b1,35.61,22.93,47.8
b2,3.31,-1.50,41.5
b3,17.67,9.84,31.9
b4,31.59,-0.13,35.6
b5,6.61,28.30,38.8
b6,13.24,18.92,24.3
