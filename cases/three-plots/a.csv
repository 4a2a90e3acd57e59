id,x,y,height
1,28.6,21.4,36.5
2,10.3,40.7,44.4
3,32.7,8,34.7
4,16.4,12.5,48.5
5,49.8,2.2,45.5
6,14.2,33.7,32.6
7,34.3,33.1,22.3
8,38.4,49.1,49
9,30.7,2.2,18.1
10,6.7,47.1,27.7
11,18.3,44.9,28.1
12,3.2,29.2,45
13,7.8,11.2,31.2
14,40.9,32.9,35.1
15,42.8,7.5,36.2
16,18.7,30.1,21.6
17,47.4,21.7,31.3
18,6,22.8,23.3
19,32.4,41.1,42.9
20,24,17.4,31.9
21,0.3,35.6,28.6
22,16,4,32.3
23,12.1,26.3,47.1
24,26,30.1,20
25,20.1,21,36.7
26,2026.9,24.5,23.3
27,2022.1,48.4,31.3
28,2001.8,0.1,35.1
29,2005.4,22.7,49.8
30,2021.8,25.1,32.3
31,2036.3,44.9,40.3
32,2021.2,32.5,47.1
33,2007.7,11.9,37.8
34,2034.4,32.1,36.8
35,2041.5,23.9,43.8
36,2048.1,21.8,45.5
37,2002.3,45.7,42.5
38,2048.1,49.1,27.1
39,2033.5,7.1,37
40,2046,9.6,29.2
41,2010.4,4.8,50
42,2013.3,18.2,38.1
43,2030.5,43.7,45.9
44,2021.2,4.5,19.8
45,2014.1,34.8,34.2
46,2025.4,13.2,32.1
47,2049.6,36,20.1
48,2042.4,41.8,18.5
49,2014.1,9.3,23.4
50,2004.8,39.5,47.9
51,911,2537.2,48.4
52,909.6,2528.6,32.1
53,948.7,2543.5,18.5
54,910.1,2542.4,36.4
55,926.1,2540.5,42.4
56,947.7,2516.3,19.5
57,934.6,2502.5,36.1
58,943,2519.9,37.2
59,908.6,2507.9,37.4
60,943.2,2550,19
61,946,2525.6,29.2
62,919.9,2528.9,29.1
63,935.3,2530.5,41.1
64,949.3,2508.8,44.4
65,927.9,2522.9,24.2
66,921.6,2507.6,47.8
67,928.5,2548.7,43.4
68,918,2518.8,19.6
69,902.6,2515.5,48.4
70,902.5,2508.8,38.4
71,947.4,2502.1,37.1
72,920.3,2537.6,33
73,938.9,2543.9,23.5
74,904.7,2548,21.8
75,905.3,2536.1,27.9
