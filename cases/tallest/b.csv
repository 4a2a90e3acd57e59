id,x,y,height
1,681.92,17.061,47.9
2,701.827,15.548,37.1
3,280.33,13.908,38.5
4,1192.876,5.29,28
5,139.293,22.193,40.5
6,66.071,27.074,49.2
7,984.21,20.08,23.3
8,25.83,13.298,20.2
9,288.665,5.845,19.3
10,1266.92,18.413,38.8
11,753.006,20.471,32.9
12,420.466,29.02,50.2
13,1263.596,23.999,28.4
14,347.859,7.503,20.5
15,1152.737,14.315,45.4
16,583.069,28.53,45.4
17,4.173,3.603,47.4
18,708.265,29.776,31
19,112.916,16.678,43.2
20,408.085,1.666,28.9
21,1449.387,26.31,22.1
22,372.983,1.913,20.2
23,1198.865,7.816,36.2
24,674.469,5.928,41.7
25,199.814,17.457,22
26,634.466,6.454,26.9
27,1459.681,27.754,28
28,1330.66,9.391,30.9
29,1284.904,22.192,21.5
30,1487.358,10.175,26.6
31,1162.346,12.257,27.8
32,113.487,0.48,36.9
33,367.818,16.89,30.2
34,683.068,29.066,33.8
35,865.178,27.06,24.2
36,234.479,25.609,44.5
37,377.572,4.633,42
38,1413.961,9.355,48.7
39,1326.608,21.174,31.8
40,159.193,-0.82,49.1
41,360.905,19.96,26.5
42,1238.91,20.591,27.7
43,266.503,20.048,20.5
44,345.923,15.595,45.6
45,924.855,9.721,47.7
46,309.395,-0.865,26.9
47,267.749,9.554,36.6
48,200.751,9.061,46.8
49,1474,23.417,40.4
50,880.073,5.325,19.4
51,30.081,24.717,40.7
52,1447.584,4.201,38.7
53,726.698,22.356,28.5
54,1502.376,6.141,35.8
55,1108.772,29.123,41.9
56,1058.786,25.705,47.6
57,531.105,20.203,47.1
58,1310.033,15.501,43.6
59,1298.513,20.151,38.3
60,576.818,17.302,37.8
61,123.615,17.025,50.1
62,1322.992,24.858,30.7
63,1105.914,19.511,32.4
64,1260.977,5.287,42.3
65,48.021,15.495,33.7
66,1384.053,11.024,18.7
67,454.807,19.57,24.8
68,257.679,25.61,39.4
69,666.177,26.992,28.8
70,1002.164,7.658,32.1
71,1212.269,29.975,46.5
72,478.078,3.471,34.2
73,1258.877,28.278,41.1
74,1428.35,11.818,23.7
75,679.357,8.55,25.2
76,624.312,18.809,34.1
77,476.386,24.564,49.7
78,682.084,2.461,19.3
79,1312.582,4.212,41
80,859.251,10.334,43.6
81,32.082,1.525,32.9
82,40.391,22.362,25.9
83,214.692,-0.378,38.4
84,673.011,19.122,39.3
85,1030.064,7.78,33.5
86,271.396,-1.231,33.4
87,1074.666,7.374,27
88,521.904,20.463,35
89,924.992,24.021,30.9
90,1191.17,29.683,21.1
91,1402.192,25.104,22.5
92,1368.238,14.555,36.5
93,1419.726,17.38,39.1
94,310.602,20.341,44.5
95,965.697,22.999,25.1
96,1353.259,32.59,49.6
97,808.689,24.514,28.6
98,1368.275,28.956,29.5
99,127.541,11.042,35.9
100,45.894,21.786,20.3
101,505.792,23.092,22.8
102,226.33,13.773,41.5
103,1427.075,6.112,25.4
104,793.355,9.447,41.6
105,961.622,17.181,45.3
106,843.351,10.365,30.5
107,1271.17,29.832,25
108,1279.461,31.968,35.1
109,807.226,15.908,37.7
110,777.34,12.677,43.9
111,847.628,15.684,40.4
112,102.228,13.931,31.5
113,1438.565,31.262,26.9
114,713.077,4.197,32.2
115,1226.871,29.639,33.5
116,930.07,29.144,22.4
117,1172.286,3.1,24.5
118,486.449,10.108,38.1
119,160.603,19.886,22.2
120,769.06,8.141,24.6
121,798.835,13.871,30.3
122,242.971,4.445,38.5
123,1288.457,9.907,42
124,1219.07,29.705,28.4
125,330.466,28.727,46.7
126,204.267,5.377,41.6
127,392.584,1.898,44.9
128,635.691,23.759,22.3
129,607.504,20.536,18.9
130,304.708,19.115,47.5
131,1455.971,7.138,34.5
132,1140.523,17.362,40.2
133,286.888,0.637,21.7
134,59.527,14.145,34.8
135,856.473,5.422,24.2
136,1488.765,31.581,21.3
137,96.175,26.205,33.1
138,648.415,18.115,18.7
139,275.238,12.086,42
140,611.368,5.853,23.6
141,772.19,1.155,46.9
142,1205.896,23.647,45.8
143,947.438,13.519,37.5
144,759.664,30.1,44.1
145,390.677,26.29,42.1
146,1170.282,26.792,31.3
147,1348.072,29.568,40.5
148,1154.189,25.322,31.3
149,1087.381,4.13,29.2
150,706.692,0.669,29.7
151,351.473,27.119,39.6
152,510.009,19.311,36.5
153,1503.102,23.144,40.7
154,1145.861,31.685,19
155,388.344,10.98,19.9
156,296.548,9.879,21.5
157,379.578,26.142,35.9
158,764.966,29.623,36.5
159,1496.002,22.913,44.2
160,1142.283,3.669,48.1
161,243.236,12.547,23.7
162,746.613,18.843,20.2
163,793.414,18.647,30
164,431.91,18.87,36.2
165,447.494,-0.362,26.1
166,67.579,2.28,42.4
167,588.177,26.752,42.2
168,78.47,27.328,48.5
169,113.58,24.981,32
170,719.666,29.626,26.1
171,788.27,28.825,41.4
172,1228.309,20.745,22
173,939.731,15.086,24.8
174,81.43,13.441,22.3
175,667.606,20.198,32.9
176,396.52,16.515,31.7
177,1170.32,18.292,50.2
178,1432.29,25.535,25.9
179,174.081,24.845,43.4
180,410.606,19.677,36.4
181,890.809,20.172,42.4
182,1472.866,31.212,46.4
183,62.692,-0.641,27
184,641.112,18.783,21.6
185,815.883,3.045,21.1
186,1017.718,18.226,38.5
187,563.132,14.142,25
188,182.992,22.384,38.3
189,1156.461,8.731,31.9
190,556.709,19.314,50
191,491.423,15.93,42.2
192,1384.531,16.126,30.1
193,148.784,24.235,20.8
194,117.471,4.198,39.5
195,1090.799,22.845,27.4
196,217.751,8.935,41.5
197,552.979,3.198,41
198,857.171,28.626,48.4
199,1373.43,16.378,44
200,460.454,8.794,31.1
201,1405.27,30.217,26.2
202,545.847,10.667,29.9
203,596.744,11.489,24.5
204,848.988,24.89,35.6
205,1257.914,19.674,24
206,1141.674,28.667,27.3
207,36.632,12.945,35.7
208,980.086,25.662,20.3
209,823.489,24.479,21
210,1351.976,5.684,38.6
211,219.1,20.641,39.1
212,509.969,28.511,39.8
213,1084.697,23.218,47.6
214,619.186,24.787,39.6
215,1283.582,27.086,45
216,1336.262,31.816,38.8
217,789.1,22.028,44
218,635.739,12.659,23
219,1115.06,31.851,30.3
220,254.871,4.497,31.9
221,441.269,28.311,20.2
222,466.081,2.719,39
223,1167.265,7.778,20.3
225,280.169,5.008,25.8
226,1079.212,19.794,25.5
227,470.924,15.74,44.4
228,722.559,8.238,46.7
229,824.267,29.582,33.7
230,334.89,0.246,48.6
231,1205.438,14.045,35.2
232,1488.7,23.481,25.9
233,19.638,11.571,30.2
234,1198.495,23.915,37.7
235,958.661,31.268,26.8
236,805.273,5.299,43
237,5.293,21.908,45.4
238,1236.477,5.18,26.9
239,723.532,14.542,48.9
240,883.279,26.839,28
241,1187.334,14.966,47.6
242,315.926,14.964,35.1
243,239.589,23.331,28.3
244,1076.043,12.78,40.3
245,161.947,9.792,33.1
246,984.289,1.98,30.4
247,1068.359,9.047,36.4
248,690.492,0.598,50
249,450.652,9.352,30.9
250,497.371,27.856,36.3
251,1089.046,11.937,44.8
252,141.78,2.104,21.3
253,1019.798,22.935,24.1
254,892.48,3.879,25.6
255,770.608,20.048,42.8
256,1235.038,14.274,28.9
257,621.592,0.497,31.1
258,1053.061,31.38,43.6
259,993.611,19.921,18.9
260,499.85,9.766,39.1
261,767.289,24.333,44.7
262,920.57,6.102,42.8
263,1357.816,19.61,29.6
264,753.974,4.875,41.1
265,1483.518,19.258,41.2
266,1256.662,8.668,48.5
267,944.065,7.305,21
268,1049.047,11.763,48
269,189.271,27.311,22.6
270,399.877,26.33,50
271,436.179,26.089,26
272,273.368,28.078,48.4
273,990.95,10.809,39.8
274,1109.84,13.528,37.2
275,1209.086,3.061,24.7
276,582.92,16.929,23.9
277,783.058,8.602,36.5
278,501.411,18.773,19.5
279,1009.872,5.992,49
280,903.43,15.327,31.5
281,939.001,22.083,42.6
282,1130.926,16.82,50.1
283,616.837,12.977,36.4
284,1359.745,12.818,20
285,1091.672,29.049,41.7
286,899.593,23.811,28.1
287,190.04,11.515,34.4
288,598.487,1.497,40.5
289,357.187,0.944,47.5
290,1303.033,15.571,44.1
291,335.999,21.151,36.4
292,1358.474,6.213,43.7
293,369.257,7.896,28.7
294,1226.536,14.537,29.7
295,465.13,14.315,48.2
296,1469.224,17.896,24.9
297,446.275,26.933,47
298,296.588,23.68,29.6
299,1322.857,32.958,24.8
300,951.966,7.139,46.5
