status,earlier_id,later_id,x,y,distance,earlier_height,later_height,height_change
matched,1,1,28.60,21.40,0.26,36.50,36.80,0.30
matched,2,2,10.30,40.70,0.43,44.40,44.70,0.30
matched,3,3,32.70,8.00,0.44,34.70,35.00,0.30
matched,4,4,16.40,12.50,0.12,48.50,48.80,0.30
matched,5,5,49.80,2.20,0.58,45.50,45.80,0.30
matched,6,6,14.20,33.70,0.27,32.60,32.90,0.30
matched,7,7,34.30,33.10,0.42,22.30,22.60,0.30
matched,8,8,38.40,49.10,0.09,49.00,49.30,0.30
matched,9,9,30.70,2.20,0.29,18.10,18.40,0.30
matched,10,10,6.70,47.10,0.49,27.70,28.00,0.30
matched,11,11,18.30,44.90,0.47,28.10,28.40,0.30
matched,12,12,3.20,29.20,0.42,45.00,45.30,0.30
matched,13,13,7.80,11.20,0.57,31.20,31.50,0.30
matched,14,14,40.90,32.90,0.38,35.10,35.40,0.30
matched,15,15,42.80,7.50,0.49,36.20,36.50,0.30
matched,16,16,18.70,30.10,0.19,21.60,21.90,0.30
matched,17,17,47.40,21.70,0.59,31.30,31.60,0.30
matched,18,18,6.00,22.80,0.35,23.30,23.60,0.30
matched,19,19,32.40,41.10,0.41,42.90,43.20,0.30
matched,20,20,24.00,17.40,0.27,31.90,32.20,0.30
matched,21,21,0.30,35.60,0.12,28.60,28.90,0.30
matched,22,22,16.00,4.00,0.46,32.30,32.60,0.30
matched,23,23,12.10,26.30,0.67,47.10,47.40,0.30
matched,24,24,26.00,30.10,0.52,20.00,20.30,0.30
matched,25,25,20.10,21.00,0.61,36.70,37.00,0.30
matched,27,27,2022.10,48.40,0.45,31.30,31.60,0.30
matched,28,28,2001.80,0.10,0.22,35.10,35.40,0.30
matched,29,29,2005.40,22.70,0.47,49.80,50.10,0.30
matched,30,30,2021.80,25.10,0.40,32.30,32.60,0.30
matched,31,31,2036.30,44.90,0.11,40.30,40.60,0.30
matched,32,32,2021.20,32.50,0.44,47.10,47.40,0.30
matched,33,33,2007.70,11.90,0.14,37.80,38.10,0.30
matched,34,34,2034.40,32.10,0.24,36.80,37.10,0.30
matched,35,35,2041.50,23.90,0.45,43.80,44.10,0.30
matched,36,36,2048.10,21.80,0.31,45.50,45.80,0.30
matched,37,37,2002.30,45.70,0.50,42.50,42.80,0.30
matched,38,38,2048.10,49.10,0.31,27.10,27.40,0.30
matched,39,39,2033.50,7.10,0.50,37.00,37.30,0.30
matched,40,40,2046.00,9.60,0.42,29.20,29.50,0.30
matched,41,41,2010.40,4.80,0.34,50.00,50.30,0.30
matched,42,42,2013.30,18.20,0.34,38.10,38.40,0.30
matched,43,43,2030.50,43.70,0.09,45.90,46.20,0.30
matched,44,44,2021.20,4.50,0.29,19.80,20.10,0.30
matched,45,45,2014.10,34.80,0.23,34.20,34.50,0.30
matched,46,46,2025.40,13.20,0.24,32.10,32.40,0.30
matched,47,47,2049.60,36.00,0.30,20.10,20.40,0.30
matched,48,48,2042.40,41.80,0.42,18.50,18.80,0.30
matched,49,49,2014.10,9.30,0.25,23.40,23.70,0.30
matched,50,50,2004.80,39.50,0.40,47.90,48.20,0.30
matched,51,51,911.00,2537.20,0.43,48.40,48.70,0.30
matched,52,52,909.60,2528.60,0.45,32.10,32.40,0.30
matched,53,53,948.70,2543.50,0.07,18.50,18.80,0.30
matched,54,54,910.10,2542.40,0.50,36.40,36.70,0.30
matched,55,55,926.10,2540.50,0.26,42.40,42.70,0.30
matched,56,56,947.70,2516.30,0.34,19.50,19.80,0.30
matched,57,57,934.60,2502.50,0.10,36.10,36.40,0.30
matched,58,58,943.00,2519.90,0.21,37.20,37.50,0.30
matched,59,59,908.60,2507.90,0.34,37.40,37.70,0.30
matched,60,60,943.20,2550.00,0.14,19.00,19.30,0.30
matched,61,61,946.00,2525.60,0.42,29.20,29.50,0.30
matched,62,62,919.90,2528.90,0.43,29.10,29.40,0.30
matched,63,63,935.30,2530.50,0.52,41.10,41.40,0.30
matched,64,64,949.30,2508.80,0.41,44.40,44.70,0.30
matched,65,65,927.90,2522.90,0.51,24.20,24.50,0.30
matched,66,66,921.60,2507.60,0.10,47.80,48.10,0.30
matched,67,67,928.50,2548.70,0.39,43.40,43.70,0.30
matched,68,68,918.00,2518.80,0.45,19.60,19.90,0.30
matched,69,69,902.60,2515.50,0.67,48.40,48.70,0.30
matched,70,70,902.50,2508.80,0.39,38.40,38.70,0.30
matched,71,71,947.40,2502.10,0.38,37.10,37.40,0.30
matched,72,72,920.30,2537.60,0.45,33.00,33.30,0.30
matched,73,73,938.90,2543.90,0.60,23.50,23.80,0.30
matched,74,74,904.70,2548.00,0.18,21.80,22.10,0.30
matched,75,75,905.30,2536.10,0.36,27.90,28.20,0.30
fallen,26,,2026.90,24.50,,23.30,,
