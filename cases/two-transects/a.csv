id,x,y,height
a1,3,7,30.1
a2,11,7,25.6
a3,20,4,38
a4,26,3,32.4
a5,32,6,35.9
a6,43,4,25.3
a7,49,6,30.6
a8,58,4,40.2
a9,63,4,37.4
a10,72,4,27.6
a11,77,4,40.5
a12,83,4,30.8
a13,89,7,42.5
a14,102,4,28.6
a15,115,4,44.3
a16,124,5,25.4
a17,133,4,43.7
a18,141,3,31.6
a19,152,7,25.1
a20,165,5,26.3
a21,173,5,34.6
a22,181,4,34.6
a23,194,4,26.1
a24,199,5,41.9
a25,204,7,40.8
a26,212,6,36.6
