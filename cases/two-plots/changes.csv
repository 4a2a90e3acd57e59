status,earlier_id,later_id,x,y,distance,earlier_height,later_height,height_change
matched,1,1,23.20,18.70,0.38,22.40,22.70,0.30
matched,2,2,43.30,0.30,0.36,34.10,34.40,0.30
matched,3,3,27.70,30.80,0.38,19.30,19.60,0.30
matched,4,4,19.00,35.20,0.52,32.50,32.80,0.30
matched,5,5,36.30,7.90,0.67,25.60,25.90,0.30
matched,6,6,5.50,25.30,0.26,47.60,47.90,0.30
matched,7,7,29.50,38.70,0.02,30.30,30.60,0.30
matched,8,8,36.30,21.10,0.16,20.80,21.10,0.30
matched,9,9,13.30,10.50,0.33,27.00,27.30,0.30
matched,10,10,44.30,44.00,0.31,19.80,20.10,0.30
matched,11,11,18.90,24.60,0.44,18.80,19.10,0.30
matched,12,12,21.20,45.30,0.58,21.60,21.90,0.30
matched,13,13,29.80,6.10,0.56,36.50,36.80,0.30
matched,14,14,44.80,10.20,0.41,18.30,18.60,0.30
matched,15,15,0.90,4.20,0.32,33.90,34.20,0.30
matched,16,16,46.00,21.00,0.46,30.70,31.00,0.30
matched,17,17,30.40,47.90,0.34,19.70,20.00,0.30
matched,18,18,7.50,13.40,0.59,49.80,50.10,0.30
matched,19,19,49.90,6.10,0.62,40.60,40.90,0.30
matched,20,20,4.30,17.40,0.59,45.60,45.90,0.30
matched,21,21,29.20,22.60,0.65,30.90,31.20,0.30
matched,22,22,49.30,28.70,0.29,18.60,18.90,0.30
matched,23,23,40.00,16.40,0.15,31.90,32.20,0.30
matched,24,24,10.70,22.20,0.35,28.40,28.70,0.30
matched,25,25,4.40,31.50,0.30,21.30,21.60,0.30
matched,26,26,2039.20,1.30,0.18,43.00,43.30,0.30
matched,27,27,2040.40,24.90,0.18,40.70,41.00,0.30
matched,28,28,2012.40,36.90,0.28,31.60,31.90,0.30
matched,29,29,2011.50,48.20,0.15,30.80,31.10,0.30
matched,30,30,2018.60,43.00,0.30,29.80,30.10,0.30
matched,31,31,2033.40,8.60,0.36,45.00,45.30,0.30
matched,32,32,2012.90,2.50,0.39,49.20,49.50,0.30
matched,33,33,2049.30,30.30,0.21,18.40,18.70,0.30
matched,34,34,2003.00,10.40,0.15,30.40,30.70,0.30
matched,35,35,2030.60,48.30,0.52,29.30,29.60,0.30
matched,36,36,2007.00,28.10,0.37,22.40,22.70,0.30
matched,37,37,2022.60,35.20,0.15,42.50,42.80,0.30
matched,38,38,2038.60,44.00,0.45,33.80,34.10,0.30
matched,39,39,2005.00,2.40,0.41,34.90,35.20,0.30
matched,40,40,2004.20,39.00,0.40,25.10,25.40,0.30
matched,42,42,2047.10,1.40,0.37,49.80,50.10,0.30
matched,43,43,2032.10,27.10,0.31,27.60,27.90,0.30
matched,44,44,2036.20,36.00,0.40,21.30,21.60,0.30
matched,45,45,2035.00,22.70,0.64,33.70,34.00,0.30
matched,46,46,2031.80,2.60,0.52,37.30,37.60,0.30
matched,47,47,2003.20,17.70,0.47,33.00,33.30,0.30
matched,48,48,2026.80,1.30,0.65,42.80,43.10,0.30
matched,49,49,2000.40,47.70,0.20,36.90,37.20,0.30
matched,50,50,2048.80,49.30,0.43,44.60,44.90,0.30
fallen,41,,2022.80,28.00,,30.40,,
