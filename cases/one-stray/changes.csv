status,earlier_id,later_id,x,y,distance,earlier_height,later_height,height_change
matched,a1,b1,4.00,5.00,1.70,41.20,41.50,0.30
matched,a2,b2,28.00,3.00,1.70,35.00,35.30,0.30
matched,a3,b3,33.00,27.00,1.70,47.50,47.80,0.30
matched,a4,b4,3.00,31.00,1.70,38.40,38.70,0.30
matched,a5,b5,14.00,12.00,1.70,33.10,33.40,0.30
matched,a6,b6,37.00,14.00,1.70,29.40,29.70,0.30
matched,a7,b7,9.00,21.00,1.70,44.30,44.60,0.30
matched,a8,b8,18.00,36.00,1.70,31.70,32.00,0.30
matched,a9,b9,36.00,37.00,1.70,27.60,27.90,0.30
matched,a10,b10,17.00,4.00,1.70,36.80,37.10,0.30
matched,a11,b11,22.00,22.00,1.70,29.80,30.10,0.30
matched,a12,b12,26.00,13.00,1.70,34.60,34.90,0.30
