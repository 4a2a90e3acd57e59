id,x,y,height
1,1282.231,19.364,41.5
2,135.832,16.962,30.3
3,1219.437,17.545,29.3
4,537.237,16.164,41.6
5,949.422,21.402,37
6,449.932,17.559,35.2
7,285.035,16.483,18.7
8,752.132,18.114,40.3
9,1922.123,22.698,19.1
10,954.437,17.12,42.2
11,1790.635,19.039,43
12,589.74,15.447,32.8
13,840.837,16.923,26.7
14,870.328,19.426,23.5
15,1460.534,18.886,42
16,60.829,17.601,32
17,1871.62,23.621,45.3
18,1054.023,21.268,36.4
19,697.925,20.124,50.1
20,445.142,14.742,32.4
21,1318.436,17.89,37
22,1089.224,20.89,23
23,1507.926,21.052,42.1
24,530.744,14.341,40.4
25,1297.739,17.018,21
26,1400.225,21.176,25
27,526.236,16.625,19
28,603.439,15.795,19.6
29,158.832,17.043,38
30,573.831,18.191,43
31,1257.531,19.278,24.2
32,809.728,19.415,37
33,651.338,16.262,23.7
34,1336.823,21.655,26.1
35,1246.239,17.038,23.9
36,1189.033,18.639,31.9
37,113.536,15.685,33.5
38,461.732,17.7,25.5
39,710.141,15.367,46
40,1119.722,21.597,29.3
41,1555.324,21.717,19.8
42,1846.226,21.733,28.8
43,747.037,16.596,42.7
44,876.934,17.849,32.5
45,1377.927,20.598,25.8
46,1161.32,22.142,29.9
47,1714.42,23.273,33
48,1953.231,20.606,25.6
49,816.24,15.837,20.7
50,704.433,17.647,37.3
51,1757.525,21.823,35.2
52,8.248,12.317,34.5
53,529.923,20.138,44.7
54,1658.817,23.879,42
55,1312.025,20.968,47
56,833.839,16.299,23.8
57,1680.829,20.655,25
58,248.54,14.956,45.7
59,118.834,16.503,48.9
60,1080.226,20.359,19.5
61,917.927,19.692,22.9
62,563.034,17.254,44.9
63,1166.628,20.061,35.2
64,1988.119,23.928,21
65,1532.318,23.537,30.5
66,370.739,15.282,26
67,39.33,17.526,27.3
68,776.623,20.699,23.5
69,1883.83,20.564,49.1
70,618.933,17.549,19.3
71,1623.521,22.755,27.2
72,1526.021,22.515,43.1
73,208.927,18.618,29.2
74,295.045,13.618,48.1
75,728.34,15.631,46.3
76,306.742,14.559,37.1
77,277.427,18.757,19.8
79,1687.336,18.478,45.5
80,479.627,18.962,32.8
81,1996.733,19.958,49.3
82,1536.335,18.551,39.4
83,680.143,14.762,35.5
84,1383.039,17.216,50.2
85,1241.62,22.522,28.4
86,1707.127,21.047,45.6
87,1361.829,19.942,47.8
88,1137.125,20.858,41
89,494.934,17.116,42.3
90,1902.025,22.028,35
91,88.34,14.597,43.6
92,891.941,15.702,46.7
93,261.742,14.302,48.6
94,1647.43,20.239,19.5
95,685.637,16.482,29.1
96,1450.224,21.651,31.3
97,11.132,16.727,41.8
98,1542.633,19.273,48.1
99,174.236,15.796,27.6
100,668.539,15.822,34.8
101,1840.016,24.711,49.7
102,1768.729,20.662,46.1
103,390.942,14.653,45.4
104,203.644,13.699,27.9
105,1798.333,19.766,30.4
106,1432.322,22.188,31.2
107,1823.336,18.953,18.7
108,83.532,16.78,31.3
109,192.339,15.06,43.7
110,734.129,18.951,24
111,1489.219,22.987,32.3
112,1733.719,23.44,35.7
113,1042.93,19.029,44.8
114,1481.631,19.66,30
115,429.53,18.188,19.5
116,507.034,17.058,18.9
117,1512.536,18.268,45.4
118,1394.231,19.455,33
119,1212.324,21.32,48.1
120,1276.835,18.245,34.5
121,1354.439,17.216,44.7
122,381.639,15.52,35.1
123,613.941,15.331,31.9
124,1112.328,19.771,36.1
125,965.831,18.76,24.5
126,1967.825,22.157,39.1
127,1618.036,18.436,34.9
128,1063.723,21.301,46.4
129,770.329,18.977,36.5
130,794.334,17.461,43.1
131,1673.317,23.929,43.3
132,1496.826,21.013,46.1
133,74.746,12.849,19.3
134,1908.926,21.952,42.8
135,804.636,16.997,21.9
136,349.54,15.008,42.8
137,437.53,18.216,21.1
138,229.54,14.889,44.1
139,1835.43,20.595,50
140,635.124,20.305,26
141,1331.434,18.636,41.6
142,1975.531,20.384,39.6
143,1747.233,19.487,28
144,989.235,17.741,20.5
145,1097.832,18.72,39.9
146,220.741,14.559,35.8
147,300.844,13.738,19.5
148,1721.817,24.099,26.6
149,1572.021,22.776,36.6
150,1420.323,21.946,21.4
151,141.046,12.881,24.9
152,1693.717,24,40.4
153,319.364,8.303,39.8
154,1631.085,4.382,49.3
155,1228.871,7.778,31.8
156,289.352,11.598,48.1
157,1045.985,3.339,41.4
158,1421.047,15.049,47.8
159,1628.457,12.473,46.6
160,771.394,0.281,28
161,1677.947,15.345,40.3
162,1451.788,3.156,21.9
163,1018.963,9.645,38.8
164,763.86,9.955,29.3
165,1724.953,13.809,43.9
166,1494.768,9.106,31.7
167,493.66,9.511,38.5
168,1468.742,16.415,45
169,1310.576,6.363,44
170,808.462,9.61,21.2
171,33.47,5.905,28.1
172,1483.752,13.767,45.5
173,52.866,7.073,31.5
174,467.262,9.119,35.8
175,592.159,10.055,27.3
176,1087.977,5.686,33
177,1388.173,7.334,20.1
178,1715.563,10.877,47.6
179,148.98,3.408,41.8
180,1265.644,15.406,35.8
181,1102.156,11.835,33.3
182,1840.571,8.713,26.8
183,850.659,10.558,49.8
184,1140.27,7.768,28.2
185,1804.787,4.088,45.8
186,1217.559,11.238,45.9
187,828.079,4.679,34.5
188,538.263,8.867,46.2
189,1365.847,14.856,46.1
190,1517.742,16.586,46.3
191,1678.372,8.247,34.4
192,405.687,1.804,34.2
193,1511.568,9.065,32.5
194,2001.364,10.974,43.2
195,997.277,5.669,34
196,958.054,12.032,24.4
197,366.558,10.068,36
198,1854.666,10.162,20
199,1208.746,14.808,47
200,1873.572,8.528,26.2
201,162.757,9.756,42.9
202,1915.045,16.473,47.1
203,1850.244,16.547,23.6
204,564.883,3.26,28.1
205,648.579,4.452,33
206,1841.552,14.116,24.5
207,1120.091,1.798,28.5
208,1065.266,8.807,24
209,433.26,9.601,43.1
210,1193.779,5.355,22.7
211,255.558,9.88,33.2
212,673.161,9.738,18.5
213,237.368,7.017,49.3
214,1444.562,10.831,34.8
215,14.565,7.339,41.9
216,1615.475,7.227,26.3
217,1971.172,8.869,21.5
218,949.854,12.004,35.2
219,603.489,1.495,40.8
220,742.152,12.279,22
221,1402.47,8.284,33.2
222,1443.543,16.227,46.3
223,1324.876,6.413,49.1
224,1419.889,2.945,33.8
225,799.964,8.881,22.8
226,1651.877,6.854,41.4
227,688.661,9.592,34.4
228,46.186,1.449,36.7
229,582.161,9.62,41.4
230,1285.749,14.076,35.3
231,979.461,10.307,46.6
232,1969.351,14.863,29.2
233,615.365,8.336,28.7
234,1831.747,15.682,36.6
235,1980.856,13.303,30.1
236,1288.99,2.488,32.8
237,152.257,9.92,20.2
238,134.868,6.759,22.9
239,602.065,8.29,19.9
240,684.094,0.276,46.9
241,1672.161,11.425,45.2
242,1390.552,13.342,21.8
243,1164.485,3.753,23.1
244,740.395,0.073,41
245,1758.777,7.027,31.6
246,275.571,6.05,41.3
247,788.261,9.74,30.6
248,844.59,1.636,36.9
249,1070.666,9.026,21.5
250,621.892,0.659,29.8
251,248.89,0.657,25.3
252,1119.671,7.597,47.6
253,958.172,7.033,19.5
254,1987.461,12.026,29.7
255,628.552,12.082,32.7
256,1606.556,12.696,40.3
257,695.558,10.516,29.4
258,228.568,6.986,46.4
259,1698.651,14.318,20.8
260,526.082,3.425,27.3
261,433.892,0.303,38.9
262,312.687,1.58,21.4
263,1959.872,8.629,19.3
264,1302.986,3.436,34.9
265,1892.085,4.993,47.4
266,1095.292,1.511,38.5
267,1985.339,18.218,43.9
268,164.487,1.162,41
269,75.494,-0.748,45
270,876.455,11.748,37.9
271,36.388,0.715,37.4
272,1804.053,13.786,23.8
273,70.665,7.535,45.9
274,738.272,6.665,24.3
275,328.161,9.034,37.1
276,916.576,5.688,28.2
277,1791.361,11.641,43.5
278,1543.989,3.078,44.9
279,558.261,9.337,32.3
280,771.266,8.48,33
281,901.965,8.837,35.7
282,1207.387,3.203,18.7
283,22.121,20.065,25.4
284,1650.476,35.75,33.4
285,1725.882,34.013,25.7
286,720.598,27.704,44
287,459.396,27.992,39.1
288,258.905,24.992,42.9
289,1226.885,32.371,40.3
290,1642.804,27.623,34
291,1315.768,37.281,26.3
292,1146.187,31.689,34.3
293,1887.297,30.176,27.5
294,1348.382,33.495,34.3
295,66.591,28.521,19.7
296,1566.503,27.756,44.5
297,1172.775,35.182,48.1
298,1494.205,27.004,34.5
299,104.209,23.552,49.1
300,1075.509,25.243,20
301,378,26.608,26
302,1669.106,27.115,38.2
303,123.79,29.02,49
304,1127.705,26.525,34.4
305,633.997,27.801,40
306,180.307,24.318,21.4
307,660.804,25.895,22.3
308,990.393,29.745,21.3
309,1477.972,36.547,30.5
310,1756.071,37.318,47.9
311,1225.467,37.466,28.4
312,578.872,34.909,24.1
313,1228.608,25.677,40.7
314,594.274,34.463,47.8
315,655.5,27.076,18.3
316,1809.006,27.503,24.5
317,571.315,22.783,31.3
318,704.987,30.949,40
319,1203.386,32.189,43.1
320,1259.897,28.886,50
321,753.287,31.018,23.9
322,481.103,25.868,27.9
323,1116.395,29.385,24.8
324,1573.797,29.482,34.8
325,625.481,32.372,38.8
326,1912.878,35.566,33.1
327,148.988,29.508,32.8
328,33.198,26.504,46
329,286.908,24.29,39.3
330,1733.09,31.938,44.8
331,226.407,24.279,47.7
332,1971.467,38.87,18.4
333,1395.175,35.558,47.5
334,1491.975,35.596,44.1
335,761.194,29.045,48.1
336,1164.483,32.753,33.1
337,1319.014,24.293,37.9
338,395.078,33.067,21.7
339,1158.376,34.732,27.8
340,588.6,26.843,34.4
341,1220.312,24.548,37.4
342,850.193,29.456,26.9
343,604.015,22.597,38.6
344,143.684,30.89,38.3
345,1339.59,31.264,49.8
346,475.692,29.049,44.1
347,1466.192,30.806,31.2
348,1413.506,26.622,25.2
349,1251.072,36.255,35.3
350,932.398,28.143,39.7
351,781.584,31.817,32.2
352,909.792,29.764,30.5
353,614.272,34.933,24
354,1631.899,28.985,35.3
355,1005.698,28.399,36.3
356,1074.89,30.74,21.1
357,679.602,26.461,26.8
358,1378.671,36.601,47.5
359,1873.685,33.529,27
360,211.487,30.027,32
361,1325.268,37.314,44.5
362,893.915,23.109,46
363,6.778,32.212,38.2
364,253.895,27.775,26.1
365,1059.992,30.188,49.1
366,272.276,33.339,31.4
367,1740.99,31.966,30.6
368,1950.584,33.897,23.5
369,255.019,20.978,32.8
370,1939.767,38.859,40.5
371,310.1,26.471,38.7
372,878.596,28.555,36.8
373,846.675,34.444,41.1
374,1330.877,34.834,45.9
375,1902.007,27.228,45.6
376,413.288,30.231,24.5
377,69.721,20.132,43.6
378,1802.072,37.179,40.1
379,886.275,34.582,43
380,500.68,32.536,44.2
381,487.893,28.791,46
382,105.78,31.858,34
383,1034.895,29.101,42.3
384,420.494,28.356,32.6
385,1631.182,33.982,28.1
386,1014.783,32.631,30.3
387,3.92,20.302,25.1
388,299.41,23.533,20.4
389,635.775,34.108,40.3
390,536.678,33.162,23.4
391,1136.394,29.755,49.4
392,1098.588,31.423,20.8
393,1615.811,25.729,26.8
394,1808.38,34.901,47.4
395,841.704,26.126,45.8
396,1273.596,29.334,19
397,1066.082,32.91,40.4
398,619.795,28.552,47.8
399,1454.505,27.065,22.1
400,952.184,32.312,48.5
401,129.616,21.541,49.2
402,1432.177,35.088,32.2
403,1824.581,34.657,42.2
404,281.112,22.97,19.3
405,1533.099,28.84,18.7
406,443.177,33.435,24
407,321.875,33.712,38
408,479.276,33.761,44.4
409,1590.279,34.739,24.6
410,1910.609,26.758,22.4
411,164.415,22.062,25.1
412,295.475,33.62,21.3
