id,x,y,height
1,201.5,25.4,0
2,382.6,14.9,0
3,977.4,23.7,0
4,42.5,25.1,0
5,1143.4,0.1,0
6,1082.3,6.9,0
7,1352.1,0.9,0
8,812.1,28.2,0
9,324.9,12.7,0
10,332.5,13.1,0
11,349.6,6.9,0
12,689.4,8.7,0
13,1256.4,16.7,0
14,278.9,29.8,0
15,181.3,10,0
16,1066.8,28.1,0
17,1245.1,20.1,0
18,881.4,26.5,0
19,757.9,17.7,0
20,364.1,23.9,0
21,259.5,16.5,0
22,1011.7,11.2,0
23,762.6,23.4,0
24,589.9,14.7,0
25,65.2,21.1,0
26,889.8,11.8,0
27,753.4,29.5,0
28,348.3,15.4,0
29,866.7,13.8,0
30,822,28.7,0
31,1175.5,24.6,0
32,1110.8,24.3,0
33,842,12.8,0
34,1305,17.1,0
35,535.2,10.4,0
36,935.2,18.4,0
37,42,6.9,0
38,1197.7,23.9,0
39,382.9,25.3,0
40,124.9,0.5,0
41,1133.4,7.5,0
42,937.2,10.3,0
43,239.4,15.8,0
44,409.4,21.3,0
45,483,14.2,0
46,579.8,12.6,0
47,163.1,27,0
48,313.6,18.2,0
49,31.2,0.5,0
50,1056.9,20.3,0
51,330.9,29.3,0
52,774.9,6.7,0
53,88.2,9,0
54,1313.3,9.2,0
55,465.5,28.2,0
56,624.3,7.6,0
57,1318.1,1.1,0
58,1443.3,17.1,0
59,1301.7,29.2,0
60,763.3,11.3,0
61,308.6,20.2,0
62,291.2,3.1,0
63,444.1,15,0
64,1307.4,27,0
65,301.3,9.8,0
66,1174.1,10.2,0
67,1011.7,25.1,0
68,515.8,26.5,0
69,726.7,29.6,0
70,1088.2,2.5,0
71,1366.5,6.4,0
72,900.3,25.2,0
73,510.4,8.7,0
74,906,28.6,0
75,203,16.5,0
76,58.7,2.2,0
77,1182.2,24.9,0
78,922.8,23.5,0
79,856.2,6.7,0
80,400.1,26.7,0
81,1387.6,13.7,0
82,18.6,20.1,0
83,172.7,26.6,0
84,359.5,29.6,0
85,173.3,5,0
86,1116,3.1,0
87,567.4,29.1,0
88,441,7.6,0
89,150.2,19.6,0
90,15.8,29.5,0
91,894.9,13.5,0
92,94.4,27.4,0
93,1454.7,3.3,0
94,926.7,29.4,0
95,1032.3,19.9,0
96,812.4,9.2,0
97,122.1,8.4,0
98,671.9,19.6,0
99,1411.1,11.7,0
100,490.9,9.5,0
101,1340.3,9.1,0
102,816.3,17.4,0
103,367.6,0.6,0
104,108.5,16.5,0
105,436.2,23.8,0
106,1294,4.6,0
107,1192.5,2.3,0
108,259.9,23.3,0
109,1232.3,9.6,0
110,771.5,27.6,0
111,1365.7,1,0
112,1354.6,24.1,0
113,1261.1,22.4,0
114,267.2,13,0
115,1072.2,20,0
116,1212.4,16.5,0
117,1276.9,13.6,0
118,36.6,19.4,0
119,532.4,4.1,0
120,388.7,24.9,0
121,601.6,18.4,0
122,11.2,15.9,0
123,973.3,13.1,0
124,1097.1,7.2,0
125,718.2,6.8,0
126,840.6,27.2,0
127,72.3,2.1,0
128,1149,26.5,0
129,1038.8,25.5,0
130,1051.9,22.1,0
131,1284.4,26.9,0
132,375.9,6.5,0
133,1136.6,1.6,0
134,1075.7,10.4,0
135,247.2,21.9,0
136,1471.8,24.2,0
137,1439.2,4.2,0
138,1050.6,13.4,0
139,1456.8,11.5,0
140,649.4,4.9,0
141,189.5,27.3,0
142,178.8,18,0
143,372.3,22.5,0
144,284.8,13.2,0
145,941.3,18.2,0
146,309.9,8.5,0
147,1460.4,16.4,0
148,426.1,3.2,0
149,1141.6,29.2,0
150,750.6,17.2,0
151,754.5,10.7,0
152,1.3,13.3,0
