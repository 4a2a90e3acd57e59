id,x,y,height
1,1278.9,17.6,41.2
2,132.5,19.2,30
3,1216.1,16,29
4,533.9,17,41.3
5,946.1,20.8,36.7
6,446.6,18.7,34.9
7,281.7,18.2,18.4
8,748.8,18.2,40
9,1918.8,18.7,18.8
10,951.1,16.5,41.9
11,1787.3,15.5,42.7
12,586.4,16.1,32.5
13,837.5,16.7,26.4
14,867,19.1,23.2
15,1457.2,16.5,41.7
16,57.5,20.1,31.7
17,1868.3,19.8,45
18,1050.7,20.3,36.1
19,694.6,20.4,49.8
20,441.8,15.9,32.1
21,1315.1,16,36.7
22,1085.9,19.8,22.7
23,1504.6,18.5,41.8
24,527.4,15.2,40.1
25,1294.4,15.2,20.7
26,1396.9,19,24.7
27,522.9,17.5,18.7
28,600.1,16.4,19.3
29,155.5,19.2,37.7
30,570.5,18.9,42.7
31,1254.2,17.6,23.9
32,806.4,19.3,36.7
33,648,16.7,23.4
34,1333.5,19.7,25.8
35,1242.9,15.4,23.6
36,1185.7,17.2,31.6
37,110.2,18,33.2
38,458.4,18.8,25.2
39,706.8,15.6,45.7
40,1116.4,20.4,29
41,1552,19,19.5
42,1842.9,18,28.5
43,743.7,16.7,42.4
44,873.6,17.5,32.2
45,1374.6,18.5,25.5
46,1158,20.8,29.6
47,1711.1,20,32.7
48,1949.9,16.5,25.3
49,812.9,15.7,20.4
50,701.1,17.9,37
51,1754.2,18.4,34.9
52,4.9,15,34.2
53,526.6,21,44.4
54,1655.5,20.8,41.7
55,1308.7,19.1,46.7
56,830.5,16.1,23.5
57,1677.5,17.5,24.7
58,245.2,16.8,45.4
59,115.5,18.8,48.6
60,1076.9,19.3,19.2
61,914.6,19.2,22.6
62,559.7,18,44.6
63,1163.3,18.7,34.9
64,1984.8,19.7,20.7
65,1529,20.9,30.2
66,367.4,16.7,25.7
67,36,20.1,27
68,773.3,20.7,23.2
69,1880.5,16.7,48.8
70,615.6,18.1,19
71,1620.2,19.8,26.9
72,1522.7,19.9,42.8
73,205.6,20.6,28.9
74,291.7,15.3,47.8
75,725,15.8,46
76,303.4,16.2,36.8
77,274.1,20.5,19.5
78,1001.4,15.2,35.8
79,1684,15.3,45.2
80,476.3,20,32.5
81,1993.4,15.7,49
82,1533,15.9,39.1
83,676.8,15.1,35.2
84,1379.7,15.1,49.9
85,1238.3,20.9,28.1
86,1703.8,17.8,45.3
87,1358.5,17.9,47.5
88,1133.8,19.6,40.7
89,491.6,18.1,42
90,1898.7,18.1,34.7
91,85,17,43.3
92,888.6,15.3,46.4
93,258.4,16.1,48.3
94,1644.1,17.2,19.2
95,682.3,16.8,28.8
96,1446.9,19.3,31
97,7.8,19.4,41.5
98,1539.3,16.6,47.8
99,170.9,17.9,27.3
100,665.2,16.2,34.5
101,1836.7,21,49.4
102,1765.4,17.2,45.8
103,387.6,16,45.1
104,200.3,15.7,27.6
105,1795,16.2,30.1
106,1429,19.9,30.9
107,1820,15.3,18.4
108,80.2,19.2,31
109,189,17.1,43.4
110,730.8,19.1,23.7
111,1485.9,20.5,32
112,1730.4,20.1,35.4
113,1039.6,18.1,44.5
114,1478.3,17.2,29.7
115,426.2,19.4,19.2
116,503.7,18,18.6
117,1509.2,15.7,45.1
118,1390.9,17.3,32.7
119,1209,19.8,47.8
120,1273.5,16.5,34.2
121,1351.1,15.2,44.4
122,378.3,16.9,34.8
123,610.6,15.9,31.6
124,1109,18.6,35.8
125,962.5,18.1,24.2
126,1964.5,18,38.8
127,1614.7,15.5,34.6
128,1060.4,20.3,46.1
129,767,19,36.2
130,791,17.4,42.8
131,1670,20.8,43
132,1493.5,18.5,45.8
133,71.4,15.3,19
134,1905.6,18,42.5
135,801.3,16.9,21.6
136,346.2,16.5,42.5
137,434.2,19.4,20.8
138,226.2,16.8,43.8
139,1832.1,16.9,49.7
140,631.8,20.8,25.7
141,1328.1,16.7,41.3
142,1972.2,16.2,39.3
143,1743.9,16.1,27.7
144,985.9,17,20.2
145,1094.5,17.6,39.6
146,217.4,16.5,35.5
147,297.5,15.4,19.2
148,1718.5,20.8,26.3
149,1568.7,20,36.3
150,1417,19.7,21.1
151,137.7,15.1,24.6
152,1690.4,20.8,40.1
