status,earlier_id,later_id,x,y,distance,earlier_height,later_height,height_change
matched,a1_0,b1_0,16.00,10.30,0.00,23.30,23.60,0.30
matched,a1_1,b1_1,15.80,16.00,0.00,18.40,18.70,0.30
matched,a1_2,b1_2,15.80,22.00,0.00,24.90,25.20,0.30
matched,a1_3,b1_3,15.80,27.80,0.00,21.10,21.40,0.30
matched,a1_4,b1_4,16.00,33.90,0.00,18.30,18.60,0.30
matched,a1_5,b1_5,16.20,40.00,0.00,27.00,27.30,0.30
matched,a1_6,b1_6,15.80,46.30,0.00,30.00,30.30,0.30
matched,a2_0,b2_0,21.80,9.90,0.00,28.10,28.40,0.30
matched,a2_1,b2_1,22.10,16.30,0.00,23.90,24.20,0.30
matched,a2_2,b2_2,22.20,22.10,0.00,22.20,22.50,0.30
matched,a2_3,b2_3,22.10,28.20,0.00,29.80,30.10,0.30
matched,a2_4,b2_4,22.00,34.10,0.00,18.50,18.80,0.30
matched,a2_5,b2_5,21.80,40.20,0.00,23.80,24.10,0.30
matched,a2_6,b2_6,21.80,46.00,0.00,27.80,28.10,0.30
matched,a3_0,b3_0,28.10,9.90,0.00,24.10,24.40,0.30
matched,a3_1,b3_1,28.00,16.20,0.00,25.30,25.60,0.30
matched,a3_2,b3_2,27.90,22.00,0.00,18.40,18.70,0.30
matched,a3_3,b3_3,27.70,28.10,0.00,31.80,32.10,0.30
matched,a3_4,b3_4,28.10,33.90,0.00,20.40,20.70,0.30
matched,a3_5,b3_5,28.00,40.30,0.00,28.80,29.10,0.30
matched,a3_6,b3_6,28.00,46.20,0.00,21.30,21.60,0.30
matched,a4_0,b4_0,34.00,10.30,0.00,26.10,26.40,0.30
matched,a4_1,b4_1,34.00,15.90,0.00,25.70,26.00,0.30
matched,a4_2,b4_2,34.30,21.70,0.00,29.00,29.30,0.30
matched,a4_3,b4_3,34.20,28.20,0.00,28.40,28.70,0.30
matched,a4_4,b4_4,34.20,34.00,0.00,25.90,26.20,0.30
matched,a4_5,b4_5,34.00,39.70,0.00,30.20,30.50,0.30
matched,a4_6,b4_6,34.00,45.80,0.00,25.10,25.40,0.30
matched,a5_0,b5_0,40.00,9.90,0.00,22.80,23.10,0.30
matched,a5_1,b5_1,40.00,16.10,0.00,26.60,26.90,0.30
matched,a5_2,b5_2,40.00,21.70,0.00,21.20,21.50,0.30
matched,a5_3,b5_3,39.80,28.10,0.00,30.10,30.40,0.30
matched,a5_4,b5_4,40.20,34.20,0.00,29.40,29.70,0.30
matched,a5_5,b5_5,39.90,40.20,0.00,27.40,27.70,0.30
matched,a5_6,b5_6,39.70,45.70,0.00,18.20,18.50,0.30
matched,a6_0,b6_0,46.20,9.80,0.00,19.50,19.80,0.30
matched,a6_1,b6_1,46.10,15.90,0.00,19.00,19.30,0.30
matched,a6_2,b6_2,45.80,22.00,0.00,20.40,20.70,0.30
matched,a6_3,b6_3,45.90,28.10,0.00,24.40,24.70,0.30
matched,a6_4,b6_4,45.90,34.00,0.00,18.30,18.60,0.30
matched,a6_5,b6_5,45.90,40.00,0.00,20.60,20.90,0.30
matched,a6_6,b6_6,45.80,46.20,0.00,25.10,25.40,0.30
outside,a0_0,,9.80,10.20,,28.70,,
outside,a0_1,,9.90,16.00,,24.30,,
outside,a0_2,,10.10,22.20,,19.30,,
outside,a0_3,,9.70,28.20,,24.10,,
outside,a0_4,,10.20,33.70,,24.20,,
outside,a0_5,,10.10,39.80,,31.20,,
outside,a0_6,,10.20,45.70,,18.40,,
outside,,b7_0,51.80,10.10,,,29.70,
outside,,b7_1,51.70,15.70,,,20.40,
outside,,b7_2,52.10,21.80,,,28.20,
outside,,b7_3,52.10,28.00,,,21.40,
outside,,b7_4,52.30,34.20,,,25.50,
outside,,b7_5,51.80,40.10,,,23.80,
outside,,b7_6,52.00,45.90,,,27.10,
