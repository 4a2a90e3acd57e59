id,x,y,height
1,678.6,16.8,47.6
6,62.8,29.5,48.9
12,417.2,29.9,49.9
17,0.8,6.3,47.1
38,1410.6,5.9,48.4
40,155.8,1.2,48.8
45,921.5,8.4,47.4
48,197.4,10.9,46.5
56,1055.5,23.8,47.3
57,527.8,20.6,46.8
61,120.3,19.2,49.8
71,1209,27.4,46.2
77,473.1,25.2,49.4
96,1350,29.4,49.3
125,327.2,30,46.4
130,301.4,20.5,47.2
141,768.8,0.5,46.6
160,1138.9,1.4,47.8
168,75.2,29.7,48.2
177,1167,15.9,49.9
182,1469.6,27.5,46.1
190,553.4,19.6,49.7
198,853.9,27.6,48.1
213,1081.4,21.2,47.3
224,688.1,17.5,47.1
228,719.2,7.8,46.4
230,331.5,1.5,48.3
239,720.2,14.1,48.6
241,1184,12.5,47.3
248,687.1,0.3,49.7
266,1253.3,5.9,48.2
268,1045.7,9.9,47.7
270,396.6,27.3,49.7
272,270.1,29.6,48.1
279,1006.5,4.3,48.7
282,1127.6,14.6,49.8
289,353.8,2.1,47.2
295,461.8,15,47.9
297,443,27.7,46.7
300,948.6,5.7,46.2
