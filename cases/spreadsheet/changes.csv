status,earlier_id,later_id,x,y,distance,earlier_height,later_height,height_change
matched,a1,b1,809504.00,9712005.00,0.00,41.20,41.50,0.30
matched,"Plot 2, tag 7",b2,809528.00,9712003.00,0.00,35.00,35.30,0.30
matched,açaí 3,b3,809533.00,9712027.00,0.00,47.50,47.80,0.30
matched,a4,b4,809503.00,9712031.00,0.00,38.40,38.70,0.30
matched,a5,b5,809514.00,9712012.00,0.00,33.10,33.40,0.30
matched,a6,b6,809537.00,9712014.00,0.00,29.40,29.70,0.30
matched,a7,b7,809509.00,9712021.00,0.00,44.30,44.60,0.30
matched,a8,b8,809518.00,9712036.00,0.00,31.70,32.00,0.30
matched,a9,b9,809536.00,9712037.00,0.00,27.60,27.90,0.30
matched,a10,b10,809517.00,9712004.00,0.00,36.80,37.10,0.30
matched,a11,b11,809522.00,9712022.00,0.00,29.80,30.10,0.30
matched,a12,b12,809526.00,9712013.00,0.00,34.60,34.90,0.30
