id,x,y,height
b1,102,4,28.9
b2,115,4,44.6
b3,124,5,25.7
b4,133,4,44
b5,141,3,31.9
b6,152,7,25.4
b7,173,5,34.9
b8,181,4,34.9
b9,194,4,26.4
b10,199,5,42.2
b11,204,7,41.1
b12,212,6,36.9
b13,217,6,26.2
b14,223,7,44.4
b15,229,3,40.4
b16,238,5,35.5
b17,249,5,40.8
b18,254,7,40.3
b19,262,5,26
b20,267,4,32.1
b21,278,5,43.7
b22,286,5,43.8
b23,297,3,31.5
b24,305,5,28.8
b25,310,4,39.7
