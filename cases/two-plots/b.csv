id,x,y,height
1,26.14,15.93,22.7
2,46.43,-1.97,34.4
3,30.69,27.92,19.6
4,21.89,32.18,32.8
5,40.11,5.8,25.9
6,8.68,22.86,47.9
7,32.73,36.12,30.6
8,39.5,18.66,21.1
9,16.4,7.6,27.3
10,47.57,41.15,20.1
11,22.15,22.41,19.1
12,23.97,42.28,21.9
13,33.48,3.06,36.8
14,47.91,8.01,18.6
15,4.39,1.22,34.2
16,48.89,18.23,31
17,33.43,45.61,20
18,11.33,11.01,50.1
19,53.68,4.01,40.9
20,8.01,15.14,45.9
21,32.99,19.6,31.2
22,52.42,25.92,18.9
23,43.45,13.83,32.2
24,13.87,19.87,28.7
25,7.59,28.52,21.6
26,2042.36,5.68,43.3
27,2043.81,29.39,41
28,2015.6,40.91,31.9
29,2014.62,52.35,31.1
30,2021.51,47.39,30.1
31,2036.45,13.21,45.3
32,2016.44,6.46,49.5
33,2052.71,34.59,18.7
34,2006.3,14.8,30.7
35,2034.08,53.07,29.6
36,2010.52,32.12,22.7
37,2025.91,39.4,42.8
38,2041.35,48.47,34.1
39,2008.35,7.07,35.2
40,2007.27,43.63,25.4
42,2050.5,5.44,50.1
43,2035.61,31.28,27.9
44,2039.5,39.98,21.6
45,2037.82,27.52,34
46,2034.72,6.64,37.6
47,2006.19,21.59,33.3
48,2030.51,6.17,43.1
49,2003.77,51.88,37.2
50,2052.4,53.76,44.9
