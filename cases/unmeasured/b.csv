id,x,y,height
1,204.787,23.579,42.7
2,385.931,13.869,32.7
3,980.687,25.264,21.3
4,45.79,22.585,32.1
5,1146.789,2.389,32.6
6,1085.66,8.922,48.5
7,1355.483,4.1,19.1
8,815.369,29.043,30.5
9,328.241,11.418,19.2
10,335.84,11.851,34.2
11,352.967,5.725,25.3
13,1259.715,19.482,38.9
14,282.167,28.317,45.8
15,184.655,8.091,41.4
16,1070.067,30.055,31.8
17,1248.4,22.833,28
18,884.676,27.646,45.4
19,761.216,18.307,19.4
20,367.392,22.788,31.6
21,262.826,14.932,40.8
22,1015.042,12.914,32.3
23,765.891,24.027,35
24,593.23,14.574,19.2
25,68.507,18.684,49.8
26,893.14,12.982,23.8
27,756.664,30.087,43
28,351.629,14.22,48.8
29,870.032,14.882,26.9
30,825.267,29.586,18.5
31,1178.781,27.029,46.7
32,1114.083,26.447,34.9
33,845.336,13.774,20.1
34,1308.313,20.094,24.7
35,538.55,10.035,35.5
36,938.511,19.78,33
37,45.369,4.383,24
38,1200.984,26.426,44.4
39,386.186,24.27,39.8
40,128.297,-1.655,18.8
41,1136.756,9.745,21.8
42,940.546,11.689,20.5
43,242.729,14.144,23.7
44,412.703,20.386,32.9
45,486.333,13.607,19.1
46,583.14,12.43,24.3
47,166.381,25.011,34.6
48,316.918,16.868,44.4
49,34.598,-2.064,23
50,1060.201,22.211,35.7
51,334.169,28.044,43.8
52,778.263,7.381,39.1
53,91.56,6.685,49.3
54,1316.647,12.23,45.8
55,468.773,27.531,42.1
56,627.661,7.624,18.6
57,1321.483,4.151,44.5
58,1446.612,20.697,23.8
59,1304.96,32.179,40.8
60,766.643,11.93,29.4
61,311.909,18.846,32.2
62,294.584,1.671,39.6
63,447.43,14.238,28.7
64,1310.67,30.004,18.9
65,304.654,8.415,49.9
66,1177.444,12.623,25.1
67,1014.981,26.814,48.1
68,519.079,26.05,40.3
69,729.964,30.071,25.8
70,1091.579,4.548,23.7
71,1369.859,9.662,42.6
72,903.581,26.428,30.1
73,513.757,8.227,46.1
74,909.267,29.853,46.7
75,206.326,14.686,21.6
76,62.09,-0.244,46
77,1185.48,27.358,29.2
78,926.089,24.826,30.4
79,859.563,7.736,20.9
80,403.38,25.746,36.4
81,1390.927,17.054,27.2
82,21.912,17.481,21.2
83,175.982,24.653,19.6
84,362.767,28.468,31.8
85,176.677,3.056,26
86,1119.376,5.269,47.4
87,570.668,28.875,47.4
88,444.363,6.824,33.6
89,153.513,17.555,19.6
90,19.071,26.869,27.8
91,898.233,14.705,28.3
92,97.68,25.112,49.3
93,1458.072,6.947,25.2
94,929.963,30.743,35.7
95,1035.603,21.704,26.6
96,815.752,10.045,26.2
97,125.462,6.233,49.8
98,675.208,19.832,38.9
99,1414.436,15.157,28.1
100,494.254,8.942,45.4
101,1343.648,12.248,29
102,819.616,18.262,37.4
103,370.994,-0.496,26.1
104,111.827,14.273,20.6
105,439.492,23.003,34.1
106,1297.368,7.546,34.3
107,1195.879,4.803,48.7
108,263.196,21.734,49.8
109,1235.646,12.277,21.7
110,774.772,28.266,27.7
111,1369.083,4.259,28.4
112,1357.882,27.31,47.3
113,1264.39,25.202,40.4
114,270.541,11.466,23.4
115,1075.503,21.978,26.4
116,1215.716,19.09,35.6
117,1280.229,16.471,31
118,39.915,16.86,31.6
119,535.777,3.723,22.3
120,391.988,23.896,31
121,604.914,18.325,25.8
122,14.531,13.249,34.3
123,976.634,14.647,40.3
124,1100.458,9.287,34.1
125,721.563,7.234,31.5
126,843.873,28.168,47.7
127,75.69,-0.285,34.7
128,1152.273,28.813,28.3
129,1042.079,27.332,30.2
130,1055.194,23.99,37.3
131,1287.67,29.804,49
132,379.268,5.44,36.5
133,1139.982,3.859,40.1
134,1079.044,12.394,34.8
135,250.502,20.278,19.6
136,1475.08,27.922,38.4
137,1442.568,7.78,43.1
138,1053.932,15.284,47.9
139,1460.136,15.156,44
140,652.772,5.033,28.7
141,192.779,25.427,49
142,182.12,16.08,31.4
143,375.598,21.424,18.4
144,288.14,11.743,19
145,944.612,19.607,45
146,313.26,7.152,35.7
147,1463.715,20.072,34
148,429.482,2.359,44.1
149,1144.862,31.481,22.7
150,753.918,17.775,28.3
151,757.846,11.292,35.2
152,4.642,10.606,32.7
