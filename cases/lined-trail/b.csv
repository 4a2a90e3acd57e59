id,x,y,height
b1,0.3,1.4,25.3
b2,41.3,1.4,32.3
b3,84.3,1.4,26.3
b4,129.3,1.4,33.3
b5,176.3,1.4,27.3
b6,225.3,1.4,34.3
b7,276.3,1.4,28.3
b8,329.3,1.4,35.3
b9,384.3,1.4,29.3
b10,441.3,1.4,36.3
b11,500.3,1.4,30.3
b12,561.3,1.4,37.3
