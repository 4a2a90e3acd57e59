id,x,y,height
1,23.2,18.7,22.4
2,43.3,0.3,34.1
3,27.7,30.8,19.3
4,19,35.2,32.5
5,36.3,7.9,25.6
6,5.5,25.3,47.6
7,29.5,38.7,30.3
8,36.3,21.1,20.8
9,13.3,10.5,27
10,44.3,44,19.8
11,18.9,24.6,18.8
12,21.2,45.3,21.6
13,29.8,6.1,36.5
14,44.8,10.2,18.3
15,0.9,4.2,33.9
16,46,21,30.7
17,30.4,47.9,19.7
18,7.5,13.4,49.8
19,49.9,6.1,40.6
20,4.3,17.4,45.6
21,29.2,22.6,30.9
22,49.3,28.7,18.6
23,40,16.4,31.9
24,10.7,22.2,28.4
25,4.4,31.5,21.3
26,2039.2,1.3,43
27,2040.4,24.9,40.7
28,2012.4,36.9,31.6
29,2011.5,48.2,30.8
30,2018.6,43,29.8
31,2033.4,8.6,45
32,2012.9,2.5,49.2
33,2049.3,30.3,18.4
34,2003,10.4,30.4
35,2030.6,48.3,29.3
36,2007,28.1,22.4
37,2022.6,35.2,42.5
38,2038.6,44,33.8
39,2005,2.4,34.9
40,2004.2,39,25.1
41,2022.8,28,30.4
42,2047.1,1.4,49.8
43,2032.1,27.1,27.6
44,2036.2,36,21.3
45,2035,22.7,33.7
46,2031.8,2.6,37.3
47,2003.2,17.7,33
48,2026.8,1.3,42.8
49,2000.4,47.7,36.9
50,2048.8,49.3,44.6
