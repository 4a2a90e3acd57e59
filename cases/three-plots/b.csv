id,x,y,height
1,31.71,18.95,36.8
2,13.95,37.88,44.7
3,36.48,5.54,35
4,19.86,9.89,48.8
5,52.71,-0.67,45.8
6,17.66,31.24,32.9
7,37.18,30.66,22.6
8,41.6,46.61,49.3
9,33.99,-0.68,18.4
10,9.79,44.89,28
11,21.23,42.62,28.4
12,6.53,26.09,45.3
13,11.47,8.05,31.5
14,44.52,30.18,35.4
15,46.59,5.18,36.5
16,21.85,27.59,21.9
17,51.21,18.84,31.6
18,9.03,19.91,23.6
19,35.98,38.26,43.2
20,27.09,14.9,32.2
21,3.66,32.82,28.9
22,19.44,0.89,32.6
23,14.92,23.17,47.4
24,28.85,27.76,20.3
25,23.91,18,37
27,2025.21,52.27,31.6
28,2005.12,4.55,35.4
29,2008.83,27.4,50.1
30,2025.15,29.01,32.6
31,2039.41,49.27,40.6
32,2024.31,36.39,47.4
33,2011.17,16.2,38.1
34,2037.89,36.37,37.1
35,2044.38,28.09,44.1
36,2051.09,26.21,45.8
37,2005.18,49.57,42.8
38,2051.34,53.19,27.4
39,2036.47,11.12,37.3
40,2049.56,14.35,29.5
41,2014.08,9.19,50.3
42,2016.76,22.78,38.4
43,2033.66,48.1,46.2
44,2024.78,8.99,20.1
45,2017.47,39.28,34.5
46,2028.78,17.28,32.4
47,2052.67,40.64,20.4
48,2045.56,46.59,18.8
49,2017.33,13.8,23.7
50,2007.67,43.6,48.2
51,905.89,2537.34,48.7
52,904.3,2528.59,32.4
53,943.33,2544.05,18.8
54,905.02,2543.19,36.7
55,920.9,2540.86,42.7
56,942.48,2516.55,19.8
57,929.25,2502.94,36.4
58,937.57,2520.25,37.5
59,902.95,2508.38,37.7
60,937.85,2550.64,19.3
61,941.03,2526.24,29.5
62,914.12,2529.54,29.4
63,929.68,2531.49,41.4
64,943.57,2509.35,44.7
65,922.66,2523.89,24.5
66,916.26,2507.98,48.1
67,923.27,2549.51,43.7
68,913.02,2519.51,19.9
69,896.84,2516.43,48.7
70,897.57,2509.17,38.7
71,942.22,2503.03,37.4
72,915.25,2538.32,33.3
73,933.01,2544.03,23.8
74,899.07,2548.4,22.1
75,899.65,2536.79,28.2
