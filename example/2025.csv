id,x,y,height
a1,0,0,41.2
a2,28,3,35.0
a3,31,26,47.5
a4,2,30,38.4
a5,14,12,33.1
a6,20,19,29.8
a7,-15,14,36.6
