id,x,y,height
1,195.007,1513.878,31.8
3,196.981,604.579,33.6
4,188.759,1814.158,34.4
5,183.722,1509.539,38.1
6,182.048,1817.435,49.7
7,193.301,1802.274,28.2
8,191.724,1795.668,40.2
9,192.096,199.36,32.2
10,189.225,1823.96,49.2
11,186.858,1728.551,26.6
12,195.668,1095.378,18.7
13,195.015,795.574,44.7
14,196.791,0.275,34.1
15,199.096,485.786,28.7
16,199.465,380.087,36.5
17,181.444,1933.033,44
18,191.837,158.859,28.5
19,187.086,1863.653,21.8
20,189.466,1411.058,35.8
21,195.927,1078.579,49.1
22,191.397,1173.163,32.5
23,192.612,767.765,36.7
24,187.877,376.746,24.3
25,191.115,1311.263,33.5
26,179.91,1513.125,46.4
27,196.017,1682.883,47
28,183.232,1621.238,45.5
29,197.181,1177.584,48.7
30,191.853,899.063,39.4
31,196.897,1831.887,43.7
32,180.721,1223.526,33.9
33,190.099,1688.162,26.1
34,197.181,232.278,25.4
35,196.977,663.08,44.4
36,184.377,290.634,40.6
37,180.293,1145.624,47.4
38,189.347,1359.157,19.2
39,191.866,1210.665,36.7
40,188.615,738.251,49.7
41,183.948,41.23,49.1
42,186.234,245.74,25
43,192.858,1871.873,19
44,187.057,439.644,39
45,189.14,358.551,34.4
46,183.494,199.73,49.9
47,184.896,715.038,41.7
48,182.103,1343.232,49.2
49,179.878,1350.324,45.4
50,188.449,499.349,37.4
161,207.78,891.419,40.3
162,204.381,1836.613,49.1
163,333.45,155.553,20.6
164,269.093,57.028,29.4
165,200.397,1946.6,44.5
166,211.761,1784.938,25
167,237.195,1345.624,48.3
168,227.248,12.481,30.1
169,205.576,1207.713,45.8
170,237.914,222.92,29.3
171,375.189,258.899,49.2
172,266.594,944.924,27.7
173,365.509,1914.876,38.6
174,231.266,1984.008,21.6
175,307.706,311.164,47
176,368.082,1607.383,28.4
177,243.329,1507.847,27.6
178,279.775,90.765,22.5
179,208.555,153.817,20.6
180,276.353,1099.86,42
181,227.751,842.488,38.7
182,217.393,887.652,30.1
183,373.894,114.294,31.4
184,274.615,1454.656,28.6
185,239.651,584.728,33.4
186,368.937,1591.586,27.2
187,299.994,1374.744,43.8
188,282.014,795.877,42.9
189,280.467,494.17,32.8
190,371.203,283.686,33.1
191,315.424,964.995,24.8
192,200.819,1395.998,38.1
193,204.714,595.106,42.9
194,313.492,1088.789,23.3
195,327.807,941.338,40
196,339.076,463.175,42.7
197,248.429,1966.167,22.2
198,362.415,79.654,26.5
199,294.938,1161.525,31
200,221.835,503.266,27.4
201,333.454,1815.963,37.4
202,206.168,1582.517,28.1
203,262.197,1058.61,26.3
204,368.056,325.675,31.6
205,253.369,1037.879,36.7
206,313.288,1061.188,31.4
207,315.582,805.195,43.2
208,343.658,582.991,30.2
209,316.202,312.494,40.6
210,269.172,1180.335,22.8
211,321.826,706.516,33.4
212,275.97,951.657,40.5
213,257.446,1302.295,20.2
214,253.596,1488.582,20
215,315.82,49.491,33.4
216,363.527,18.757,35.2
217,211.145,1732.236,40.3
218,332.827,1336.458,18.5
219,208.364,1239.823,50.3
220,355.913,1397.939,41.6
221,240.551,1501.337,27.5
222,220.981,919.865,28.9
223,362.059,869.057,32.6
224,327.939,1046.739,22.4
225,364.297,886.765,43.6
226,268.965,1611.937,30.8
227,243.229,390.54,48.4
228,309.45,97.969,30.7
229,246.508,167.45,24.3
230,211.044,1274.133,23.8
231,309.822,1223.377,40.9
232,294.613,567.12,46.4
233,264.999,914.819,38.5
234,290.621,1911.214,48.9
235,364.377,1866.771,36.9
236,287.783,1406.501,25.2
237,252.393,85.77,23.5
238,201.528,1307.3,22.8
239,340.647,1359.486,49.4
240,269.566,1841.04,32.8
241,265.084,202.915,46.6
242,344.643,644.395,32.9
243,263.097,55.907,19.7
244,269.535,417.432,35.1
245,237.391,401.319,39.8
246,334.118,622.958,45.8
247,248.297,686.059,41.1
248,206.777,1866.421,20.6
249,282.34,1447.483,19.8
250,342.564,1956.296,33
251,225.83,161.077,21.5
252,338.708,826.475,47.7
253,283.26,152.578,32
254,334.008,1657.164,19.6
255,234.078,978.111,22.4
256,353.974,1867.435,28.5
257,278.909,1112.369,27.4
258,300.294,400.739,27.8
259,279.777,1207.572,35.5
260,250.28,461.765,22.1
261,344.207,196.291,41.8
262,247.712,567.256,41.9
263,317.619,1482.206,34.8
264,357.448,242.137,38.9
265,221.251,1472.669,29.8
266,320.587,1405.416,39.4
267,238.991,1661.733,26
268,292.888,1347.619,25.8
269,315.296,572.092,23.8
270,345.637,1104.701,28.8
