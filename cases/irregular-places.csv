x,y
24.3,42.6
32.2,46.2
47.5,13.9
10.8,60.2
25.6,24.1
69.7,38.2
60.2,38.6
48.3,19.0
48.1,62.1
41.4,54.5
55.5,45.5
28.1,11.9
53.1,62.7
33.7,58.0
36.7,66.1
62.7,15.8
18.2,23.0
47.6,28.1
40.4,33.1
61.4,69.5
64.3,44.1
52.8,22.7
15.3,58.0
34.6,19.1
27.6,56.1
53.1,29.9
40.3,69.9
21.8,34.5
28.8,67.5
63.8,32.7
11.5,12.4
12.1,44.8
68.3,57.2
