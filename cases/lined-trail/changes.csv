status,earlier_id,later_id,x,y,distance,earlier_height,later_height,height_change
matched,a1,b1,0.00,0.00,0.00,25.00,25.30,0.30
matched,a2,b2,41.00,0.00,0.00,32.00,32.30,0.30
matched,a3,b3,84.00,0.00,0.00,26.00,26.30,0.30
matched,a4,b4,129.00,0.00,0.00,33.00,33.30,0.30
matched,a5,b5,176.00,0.00,0.00,27.00,27.30,0.30
matched,a6,b6,225.00,0.00,0.00,34.00,34.30,0.30
matched,a7,b7,276.00,0.00,0.00,28.00,28.30,0.30
matched,a8,b8,329.00,0.00,0.00,35.00,35.30,0.30
matched,a9,b9,384.00,0.00,0.00,29.00,29.30,0.30
matched,a10,b10,441.00,0.00,0.00,36.00,36.30,0.30
matched,a11,b11,500.00,0.00,0.00,30.00,30.30,0.30
matched,a12,b12,561.00,0.00,0.00,37.00,37.30,0.30
outside,s1_1,,0.00,-7.00,,20.00,,
outside,s1_2,,0.00,8.00,,25.00,,
outside,s1_3,,5.00,-7.00,,30.00,,
outside,s1_4,,5.00,8.00,,35.00,,
outside,s1_5,,10.00,-7.00,,23.00,,
outside,s1_6,,10.00,8.00,,28.00,,
outside,s2_1,,41.00,-7.00,,23.00,,
outside,s2_2,,41.00,8.00,,28.00,,
outside,s2_3,,46.00,-7.00,,33.00,,
outside,s2_4,,46.00,8.00,,21.00,,
outside,s2_5,,51.00,-7.00,,26.00,,
outside,s2_6,,51.00,8.00,,31.00,,
outside,s3_1,,84.00,-7.00,,26.00,,
outside,s3_2,,84.00,8.00,,31.00,,
outside,s3_3,,89.00,-7.00,,36.00,,
outside,s3_4,,89.00,8.00,,24.00,,
outside,s3_5,,94.00,-7.00,,29.00,,
outside,s3_6,,94.00,8.00,,34.00,,
outside,s4_1,,129.00,-7.00,,29.00,,
outside,s4_2,,129.00,8.00,,34.00,,
outside,s4_3,,134.00,-7.00,,22.00,,
outside,s4_4,,134.00,8.00,,27.00,,
outside,s4_5,,139.00,-7.00,,32.00,,
outside,s4_6,,139.00,8.00,,20.00,,
outside,s5_1,,176.00,-7.00,,32.00,,
outside,s5_2,,176.00,8.00,,20.00,,
outside,s5_3,,181.00,-7.00,,25.00,,
outside,s5_4,,181.00,8.00,,30.00,,
outside,s5_5,,186.00,-7.00,,35.00,,
outside,s5_6,,186.00,8.00,,23.00,,
outside,s6_1,,225.00,-7.00,,35.00,,
outside,s6_2,,225.00,8.00,,23.00,,
outside,s6_3,,230.00,-7.00,,28.00,,
outside,s6_4,,230.00,8.00,,33.00,,
outside,s6_5,,235.00,-7.00,,21.00,,
outside,s6_6,,235.00,8.00,,26.00,,
outside,s7_1,,276.00,-7.00,,21.00,,
outside,s7_2,,276.00,8.00,,26.00,,
outside,s7_3,,281.00,-7.00,,31.00,,
outside,s7_4,,281.00,8.00,,36.00,,
outside,s7_5,,286.00,-7.00,,24.00,,
outside,s7_6,,286.00,8.00,,29.00,,
outside,s8_1,,329.00,-7.00,,24.00,,
outside,s8_2,,329.00,8.00,,29.00,,
outside,s8_3,,334.00,-7.00,,34.00,,
outside,s8_4,,334.00,8.00,,22.00,,
outside,s8_5,,339.00,-7.00,,27.00,,
outside,s8_6,,339.00,8.00,,32.00,,
outside,s9_1,,384.00,-7.00,,27.00,,
outside,s9_2,,384.00,8.00,,32.00,,
outside,s9_3,,389.00,-7.00,,20.00,,
outside,s9_4,,389.00,8.00,,25.00,,
outside,s9_5,,394.00,-7.00,,30.00,,
outside,s9_6,,394.00,8.00,,35.00,,
outside,s10_1,,441.00,-7.00,,30.00,,
outside,s10_2,,441.00,8.00,,35.00,,
outside,s10_3,,446.00,-7.00,,23.00,,
outside,s10_4,,446.00,8.00,,28.00,,
outside,s10_5,,451.00,-7.00,,33.00,,
outside,s10_6,,451.00,8.00,,21.00,,
outside,s11_1,,500.00,-7.00,,33.00,,
outside,s11_2,,500.00,8.00,,21.00,,
outside,s11_3,,505.00,-7.00,,26.00,,
outside,s11_4,,505.00,8.00,,31.00,,
outside,s11_5,,510.00,-7.00,,36.00,,
outside,s11_6,,510.00,8.00,,24.00,,
outside,s12_1,,561.00,-7.00,,36.00,,
outside,s12_2,,561.00,8.00,,24.00,,
outside,s12_3,,566.00,-7.00,,29.00,,
outside,s12_4,,566.00,8.00,,34.00,,
outside,s12_5,,571.00,-7.00,,22.00,,
outside,s12_6,,571.00,8.00,,27.00,,
