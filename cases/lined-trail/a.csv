id,x,y,height
a1,0,0,25
a2,41,0,32
a3,84,0,26
a4,129,0,33
a5,176,0,27
a6,225,0,34
a7,276,0,28
a8,329,0,35
a9,384,0,29
a10,441,0,36
a11,500,0,30
a12,561,0,37
s1_1,0,-7,20
s1_2,0,8,25
s1_3,5,-7,30
s1_4,5,8,35
s1_5,10,-7,23
s1_6,10,8,28
s2_1,41,-7,23
s2_2,41,8,28
s2_3,46,-7,33
s2_4,46,8,21
s2_5,51,-7,26
s2_6,51,8,31
s3_1,84,-7,26
s3_2,84,8,31
s3_3,89,-7,36
s3_4,89,8,24
s3_5,94,-7,29
s3_6,94,8,34
s4_1,129,-7,29
s4_2,129,8,34
s4_3,134,-7,22
s4_4,134,8,27
s4_5,139,-7,32
s4_6,139,8,20
s5_1,176,-7,32
s5_2,176,8,20
s5_3,181,-7,25
s5_4,181,8,30
s5_5,186,-7,35
s5_6,186,8,23
s6_1,225,-7,35
s6_2,225,8,23
s6_3,230,-7,28
s6_4,230,8,33
s6_5,235,-7,21
s6_6,235,8,26
s7_1,276,-7,21
s7_2,276,8,26
s7_3,281,-7,31
s7_4,281,8,36
s7_5,286,-7,24
s7_6,286,8,29
s8_1,329,-7,24
s8_2,329,8,29
s8_3,334,-7,34
s8_4,334,8,22
s8_5,339,-7,27
s8_6,339,8,32
s9_1,384,-7,27
s9_2,384,8,32
s9_3,389,-7,20
s9_4,389,8,25
s9_5,394,-7,30
s9_6,394,8,35
s10_1,441,-7,30
s10_2,441,8,35
s10_3,446,-7,23
s10_4,446,8,28
s10_5,451,-7,33
s10_6,451,8,21
s11_1,500,-7,33
s11_2,500,8,21
s11_3,505,-7,26
s11_4,505,8,31
s11_5,510,-7,36
s11_6,510,8,24
s12_1,561,-7,36
s12_2,561,8,24
s12_3,566,-7,29
s12_4,566,8,34
s12_5,571,-7,22
s12_6,571,8,27
