id,x,y,height
b1_0,16.0,10.3,23.6
b1_1,15.8,16.0,18.7
b1_2,15.8,22.0,25.2
b1_3,15.8,27.8,21.4
b1_4,16.0,33.9,18.6
b1_5,16.2,40.0,27.3
b1_6,15.8,46.3,30.3
b2_0,21.8,9.9,28.4
b2_1,22.1,16.3,24.2
b2_2,22.2,22.1,22.5
b2_3,22.1,28.2,30.1
b2_4,22.0,34.1,18.8
b2_5,21.8,40.2,24.1
b2_6,21.8,46.0,28.1
b3_0,28.1,9.9,24.4
b3_1,28.0,16.2,25.6
b3_2,27.9,22.0,18.7
b3_3,27.7,28.1,32.1
b3_4,28.1,33.9,20.7
b3_5,28.0,40.3,29.1
b3_6,28.0,46.2,21.6
b4_0,34.0,10.3,26.4
b4_1,34.0,15.9,26.0
b4_2,34.3,21.7,29.3
b4_3,34.2,28.2,28.7
b4_4,34.2,34.0,26.2
b4_5,34.0,39.7,30.5
b4_6,34.0,45.8,25.4
b5_0,40.0,9.9,23.1
b5_1,40.0,16.1,26.9
b5_2,40.0,21.7,21.5
b5_3,39.8,28.1,30.4
b5_4,40.2,34.2,29.7
b5_5,39.9,40.2,27.7
b5_6,39.7,45.7,18.5
b6_0,46.2,9.8,19.8
b6_1,46.1,15.9,19.3
b6_2,45.8,22.0,20.7
b6_3,45.9,28.1,24.7
b6_4,45.9,34.0,18.6
b6_5,45.9,40.0,20.9
b6_6,45.8,46.2,25.4
b7_0,51.8,10.1,29.7
b7_1,51.7,15.7,20.4
b7_2,52.1,21.8,28.2
b7_3,52.1,28.0,21.4
b7_4,52.3,34.2,25.5
b7_5,51.8,40.1,23.8
b7_6,52.0,45.9,27.1
