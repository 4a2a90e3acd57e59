status,earlier_id,later_id,x,y,distance,earlier_height,later_height,height_change
matched,a1,b2,0.00,0.00,0.07,41.20,41.50,0.30
matched,a2,b4,28.00,3.00,0.28,35.00,35.60,0.60
matched,a3,b1,31.00,26.00,0.10,47.50,47.80,0.30
matched,a4,b5,2.00,30.00,0.13,38.40,38.80,0.40
matched,a5,b3,14.00,12.00,0.21,33.10,31.90,-1.20
fallen,a6,,20.00,19.00,,29.80,,
appeared,,b6,8.95,20.95,,,24.30,
outside,a7,,-15.00,14.00,,36.60,,
