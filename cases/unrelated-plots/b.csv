id,x,y,height
1,12.54,22.2,20.8
2,28.99,43.72,46.3
3,28.58,38.3,44.1
4,13.66,2.05,24.8
5,32.8,30.95,23.4
6,40.86,25.89,33.1
7,29.21,4.18,37.4
8,51.5,4.82,40.4
9,25.98,12.63,26.9
10,23.86,42.47,29.1
11,12.95,39.49,22.4
12,19.14,36.69,42.2
13,38.55,-2.27,42.6
14,44.68,41.96,31.9
15,18.53,6.4,41.5
16,45.94,2.98,35.1
17,48.71,24.45,31.8
18,9.85,33.6,31.2
19,19.35,27.89,48.5
20,18.75,44.51,20.4
21,5.79,0.08,20.9
22,26.23,24.72,49.1
23,18.34,-0.8,28.7
24,37.59,39.55,19.7
25,49.83,30.6,25
27,2044.71,20.46,46.2
28,2044.75,28.12,19.6
29,2014.66,4.78,42.1
30,2009.79,43.28,48.1
31,2048.44,9.31,25.4
32,2015.32,37.54,19.4
33,2007.73,23.63,43.5
34,2033.4,11.74,32.6
35,2031.27,4.85,29.8
36,2019.7,36.02,44
37,2008.61,18.1,40.5
38,2024.85,19.54,29.7
39,2039.23,48.11,35.3
40,2036.61,5.11,33.6
41,2022.34,7.8,26.1
42,2016.5,46.24,43.9
43,2039.09,12.11,43
44,2010.93,31.74,33.5
45,2043.12,4.26,39.4
46,2014.67,14.94,28.4
47,2026.9,10.48,46
48,2018.04,51.84,35.8
49,2025.88,50.5,21.8
50,2021.77,42.12,35.9
