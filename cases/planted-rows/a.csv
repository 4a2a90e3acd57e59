id,x,y,height
a0_0,9.8,10.2,28.7
a0_1,9.9,16.0,24.3
a0_2,10.1,22.2,19.3
a0_3,9.7,28.2,24.1
a0_4,10.2,33.7,24.2
a0_5,10.1,39.8,31.2
a0_6,10.2,45.7,18.4
a1_0,16.0,10.3,23.3
a1_1,15.8,16.0,18.4
a1_2,15.8,22.0,24.9
a1_3,15.8,27.8,21.1
a1_4,16.0,33.9,18.3
a1_5,16.2,40.0,27.0
a1_6,15.8,46.3,30.0
a2_0,21.8,9.9,28.1
a2_1,22.1,16.3,23.9
a2_2,22.2,22.1,22.2
a2_3,22.1,28.2,29.8
a2_4,22.0,34.1,18.5
a2_5,21.8,40.2,23.8
a2_6,21.8,46.0,27.8
a3_0,28.1,9.9,24.1
a3_1,28.0,16.2,25.3
a3_2,27.9,22.0,18.4
a3_3,27.7,28.1,31.8
a3_4,28.1,33.9,20.4
a3_5,28.0,40.3,28.8
a3_6,28.0,46.2,21.3
a4_0,34.0,10.3,26.1
a4_1,34.0,15.9,25.7
a4_2,34.3,21.7,29.0
a4_3,34.2,28.2,28.4
a4_4,34.2,34.0,25.9
a4_5,34.0,39.7,30.2
a4_6,34.0,45.8,25.1
a5_0,40.0,9.9,22.8
a5_1,40.0,16.1,26.6
a5_2,40.0,21.7,21.2
a5_3,39.8,28.1,30.1
a5_4,40.2,34.2,29.4
a5_5,39.9,40.2,27.4
a5_6,39.7,45.7,18.2
a6_0,46.2,9.8,19.5
a6_1,46.1,15.9,19.0
a6_2,45.8,22.0,20.4
a6_3,45.9,28.1,24.4
a6_4,45.9,34.0,18.3
a6_5,45.9,40.0,20.6
a6_6,45.8,46.2,25.1
