id,x,y,height
1,196.9,1515.9,31.5
2,185.2,1022.5,31
3,195.7,606.6,33.3
4,191.7,1816.2,34.1
5,185.6,1511.6,37.8
6,185,1819.5,49.4
7,196.2,1804.3,27.9
8,194.6,1797.7,39.9
9,189.4,201.4,31.9
10,192.2,1826,48.9
11,189.5,1730.6,26.3
12,196.1,1097.4,18.4
13,194.4,797.6,44.4
14,193.4,2.3,33.8
15,197.4,487.8,28.4
16,197.4,382.1,36.2
17,184.8,1935.1,43.7
18,189,160.9,28.2
19,190.2,1865.7,21.5
20,191,1413.1,35.5
21,196.3,1080.6,48.8
22,192.1,1175.2,32.2
23,191.9,769.8,36.4
24,185.8,378.8,24
25,192.3,1313.3,33.2
26,181.8,1515.2,46.1
27,198.5,1684.9,46.7
28,185.5,1623.3,45.2
29,197.9,1179.6,48.4
30,191.6,901.1,39.1
31,199.9,1833.9,43.4
32,181.6,1225.6,33.6
33,192.6,1690.2,25.8
34,194.6,234.3,25.1
35,195.9,665.1,44.1
36,182,292.7,40.3
37,180.9,1147.7,47.1
38,190.7,1361.2,18.9
39,192.7,1212.7,36.4
40,187.8,740.3,49.4
41,180.7,43.3,48.8
42,183.7,247.8,24.7
43,196,1873.9,18.7
44,185.2,441.7,38.7
45,187,360.6,34.1
46,180.8,201.8,49.6
47,184,717.1,41.4
48,183.4,1345.3,48.9
49,181.2,1352.4,45.1
50,186.8,501.4,37.1
51,78.7,349.6,33.1
52,73,1138.2,34.3
53,55.4,714.3,44.8
54,44.7,1121.2,18.4
55,132,671.8,19.5
56,50,480.3,48.5
57,62.7,575.8,29.5
58,168.5,1267.5,37.9
59,127.4,776,31.3
60,115.8,3,24.2
61,59.5,478.8,38.4
62,67.4,1750.8,36.2
63,73.8,804.5,40.5
64,74.4,1324.4,19.5
65,79.3,518.5,23
66,93.9,974.5,36
67,134.5,1767.8,33.8
68,55.5,933.8,43.9
69,155.8,1624.8,24
70,177.9,1266.2,20.7
71,129.1,1973.6,30.9
72,120.8,632.4,24.8
73,127.7,4.7,44.3
74,94,195.6,21.8
75,115.6,1747.3,27
76,174.2,200.4,45.3
77,70.6,162.7,26.8
78,80.6,1584.7,45.6
79,23.7,1041.7,38.8
80,61.8,1743.7,26.9
81,3.3,81.3,39.8
82,99.4,1893,48
83,162,84,42
84,124.8,1310.7,40.8
85,160.7,1280.3,29.9
86,95.8,415.7,36.8
87,1.6,302,28.7
88,140.6,1437,28.8
89,110.5,82.4,23.2
90,174.8,579.1,30.6
91,97.6,586.8,33.3
92,42.7,96.5,23.7
93,93.1,141.7,30.9
94,58.5,829.4,21.2
95,161.7,948,44.9
96,173.8,687.3,33.3
97,124.5,853.1,27.7
98,130.8,1788.8,47.4
99,111.6,751.1,49.2
100,113.7,131.7,20.7
101,133.5,122.3,18.3
102,70.1,1038,32.4
103,87,1169.8,39.7
104,75.3,736.7,49.6
105,46.4,1554.2,31.8
106,63.8,127.7,45.6
107,125,1806,32.5
108,120.5,237.8,30.7
109,36.9,84.2,48.3
110,38.4,292.7,24.3
111,67.3,1092.8,22.8
112,176,1966,22.7
113,72.3,1359.9,46.1
114,88.2,1834.1,28.3
115,88.7,997.3,39.4
116,36,1219.5,25
117,60.6,1925.1,46.8
118,145.6,70.9,22.7
119,45.7,1568.3,45
120,103.8,1436.3,43.8
121,11.8,169.3,45.8
122,7,450.2,19.3
123,2.7,1687.9,28.6
124,28.6,297.6,39
125,172.4,1010,46.8
126,89.4,1147.7,39.7
127,143.3,1515.7,49.7
128,133,1811.6,24.6
129,95.3,1197.2,44.4
130,85.8,1582.1,30.4
131,104.4,1702.6,43.5
132,32.4,1013.7,26.1
133,11.7,1719.8,48.2
134,53.9,816.1,43.9
135,11.1,1282,22.1
136,51.1,1659.9,19.8
137,6.4,835.7,33.7
138,153.7,1434.4,39.6
139,26.9,1973.4,31.2
140,108.9,773.4,19.5
141,83.8,302.7,19
142,109.9,1259.9,21.4
143,97.7,693.3,30.3
144,138.2,980.6,46.2
145,108.6,934.4,38.2
146,60.1,248.6,39.8
147,110.7,1577.1,22.1
148,162.3,1598.7,47.3
149,155.3,1362,43.9
150,92.4,1571,24.1
151,139.2,889.2,42.2
152,81.1,1579.1,20.4
153,7.9,1868.6,33.6
154,160.4,1889.6,39.3
155,101.8,432,21
156,145.9,1777.5,42.9
157,124.3,840.2,27.8
158,20.2,851.9,36.1
159,164.3,1871.5,31.3
160,17.7,1547.6,41.5
