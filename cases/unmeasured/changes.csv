status,earlier_id,later_id,x,y,distance,earlier_height,later_height,height_change
matched,1,1,201.50,25.40,0.00,0.00,42.70,42.70
matched,2,2,382.60,14.90,0.00,0.00,32.70,32.70
matched,3,3,977.40,23.70,0.00,0.00,21.30,21.30
matched,4,4,42.50,25.10,0.00,0.00,32.10,32.10
matched,5,5,1143.40,0.10,0.00,0.00,32.60,32.60
matched,6,6,1082.30,6.90,0.00,0.00,48.50,48.50
matched,7,7,1352.10,0.90,0.00,0.00,19.10,19.10
matched,8,8,812.10,28.20,0.00,0.00,30.50,30.50
matched,9,9,324.90,12.70,0.00,0.00,19.20,19.20
matched,10,10,332.50,13.10,0.00,0.00,34.20,34.20
matched,11,11,349.60,6.90,0.00,0.00,25.30,25.30
matched,13,13,1256.40,16.70,0.00,0.00,38.90,38.90
matched,14,14,278.90,29.80,0.00,0.00,45.80,45.80
matched,15,15,181.30,10.00,0.00,0.00,41.40,41.40
matched,16,16,1066.80,28.10,0.00,0.00,31.80,31.80
matched,17,17,1245.10,20.10,0.00,0.00,28.00,28.00
matched,18,18,881.40,26.50,0.00,0.00,45.40,45.40
matched,19,19,757.90,17.70,0.00,0.00,19.40,19.40
matched,20,20,364.10,23.90,0.00,0.00,31.60,31.60
matched,21,21,259.50,16.50,0.00,0.00,40.80,40.80
matched,22,22,1011.70,11.20,0.00,0.00,32.30,32.30
matched,23,23,762.60,23.40,0.00,0.00,35.00,35.00
matched,24,24,589.90,14.70,0.00,0.00,19.20,19.20
matched,25,25,65.20,21.10,0.00,0.00,49.80,49.80
matched,26,26,889.80,11.80,0.00,0.00,23.80,23.80
matched,27,27,753.40,29.50,0.00,0.00,43.00,43.00
matched,28,28,348.30,15.40,0.00,0.00,48.80,48.80
matched,29,29,866.70,13.80,0.00,0.00,26.90,26.90
matched,30,30,822.00,28.70,0.00,0.00,18.50,18.50
matched,31,31,1175.50,24.60,0.00,0.00,46.70,46.70
matched,32,32,1110.80,24.30,0.00,0.00,34.90,34.90
matched,33,33,842.00,12.80,0.00,0.00,20.10,20.10
matched,34,34,1305.00,17.10,0.00,0.00,24.70,24.70
matched,35,35,535.20,10.40,0.00,0.00,35.50,35.50
matched,36,36,935.20,18.40,0.00,0.00,33.00,33.00
matched,37,37,42.00,6.90,0.00,0.00,24.00,24.00
matched,38,38,1197.70,23.90,0.00,0.00,44.40,44.40
matched,39,39,382.90,25.30,0.00,0.00,39.80,39.80
matched,40,40,124.90,0.50,0.00,0.00,18.80,18.80
matched,41,41,1133.40,7.50,0.00,0.00,21.80,21.80
matched,42,42,937.20,10.30,0.00,0.00,20.50,20.50
matched,43,43,239.40,15.80,0.00,0.00,23.70,23.70
matched,44,44,409.40,21.30,0.00,0.00,32.90,32.90
matched,45,45,483.00,14.20,0.00,0.00,19.10,19.10
matched,46,46,579.80,12.60,0.00,0.00,24.30,24.30
matched,47,47,163.10,27.00,0.00,0.00,34.60,34.60
matched,48,48,313.60,18.20,0.00,0.00,44.40,44.40
matched,49,49,31.20,0.50,0.00,0.00,23.00,23.00
matched,50,50,1056.90,20.30,0.00,0.00,35.70,35.70
matched,51,51,330.90,29.30,0.00,0.00,43.80,43.80
matched,52,52,774.90,6.70,0.00,0.00,39.10,39.10
matched,53,53,88.20,9.00,0.00,0.00,49.30,49.30
matched,54,54,1313.30,9.20,0.00,0.00,45.80,45.80
matched,55,55,465.50,28.20,0.00,0.00,42.10,42.10
matched,56,56,624.30,7.60,0.00,0.00,18.60,18.60
matched,57,57,1318.10,1.10,0.00,0.00,44.50,44.50
matched,58,58,1443.30,17.10,0.00,0.00,23.80,23.80
matched,59,59,1301.70,29.20,0.00,0.00,40.80,40.80
matched,60,60,763.30,11.30,0.00,0.00,29.40,29.40
matched,61,61,308.60,20.20,0.00,0.00,32.20,32.20
matched,62,62,291.20,3.10,0.00,0.00,39.60,39.60
matched,63,63,444.10,15.00,0.00,0.00,28.70,28.70
matched,64,64,1307.40,27.00,0.00,0.00,18.90,18.90
matched,65,65,301.30,9.80,0.00,0.00,49.90,49.90
matched,66,66,1174.10,10.20,0.00,0.00,25.10,25.10
matched,67,67,1011.70,25.10,0.00,0.00,48.10,48.10
matched,68,68,515.80,26.50,0.00,0.00,40.30,40.30
matched,69,69,726.70,29.60,0.00,0.00,25.80,25.80
matched,70,70,1088.20,2.50,0.00,0.00,23.70,23.70
matched,71,71,1366.50,6.40,0.00,0.00,42.60,42.60
matched,72,72,900.30,25.20,0.00,0.00,30.10,30.10
matched,73,73,510.40,8.70,0.00,0.00,46.10,46.10
matched,74,74,906.00,28.60,0.00,0.00,46.70,46.70
matched,75,75,203.00,16.50,0.00,0.00,21.60,21.60
matched,76,76,58.70,2.20,0.00,0.00,46.00,46.00
matched,77,77,1182.20,24.90,0.00,0.00,29.20,29.20
matched,78,78,922.80,23.50,0.00,0.00,30.40,30.40
matched,79,79,856.20,6.70,0.00,0.00,20.90,20.90
matched,80,80,400.10,26.70,0.00,0.00,36.40,36.40
matched,81,81,1387.60,13.70,0.00,0.00,27.20,27.20
matched,82,82,18.60,20.10,0.00,0.00,21.20,21.20
matched,83,83,172.70,26.60,0.00,0.00,19.60,19.60
matched,84,84,359.50,29.60,0.00,0.00,31.80,31.80
matched,85,85,173.30,5.00,0.00,0.00,26.00,26.00
matched,86,86,1116.00,3.10,0.00,0.00,47.40,47.40
matched,87,87,567.40,29.10,0.00,0.00,47.40,47.40
matched,88,88,441.00,7.60,0.00,0.00,33.60,33.60
matched,89,89,150.20,19.60,0.00,0.00,19.60,19.60
matched,90,90,15.80,29.50,0.00,0.00,27.80,27.80
matched,91,91,894.90,13.50,0.00,0.00,28.30,28.30
matched,92,92,94.40,27.40,0.00,0.00,49.30,49.30
matched,93,93,1454.70,3.30,0.00,0.00,25.20,25.20
matched,94,94,926.70,29.40,0.00,0.00,35.70,35.70
matched,95,95,1032.30,19.90,0.00,0.00,26.60,26.60
matched,96,96,812.40,9.20,0.00,0.00,26.20,26.20
matched,97,97,122.10,8.40,0.00,0.00,49.80,49.80
matched,98,98,671.90,19.60,0.00,0.00,38.90,38.90
matched,99,99,1411.10,11.70,0.00,0.00,28.10,28.10
matched,100,100,490.90,9.50,0.00,0.00,45.40,45.40
matched,101,101,1340.30,9.10,0.00,0.00,29.00,29.00
matched,102,102,816.30,17.40,0.00,0.00,37.40,37.40
matched,103,103,367.60,0.60,0.00,0.00,26.10,26.10
matched,104,104,108.50,16.50,0.00,0.00,20.60,20.60
matched,105,105,436.20,23.80,0.00,0.00,34.10,34.10
matched,106,106,1294.00,4.60,0.00,0.00,34.30,34.30
matched,107,107,1192.50,2.30,0.00,0.00,48.70,48.70
matched,108,108,259.90,23.30,0.00,0.00,49.80,49.80
matched,109,109,1232.30,9.60,0.00,0.00,21.70,21.70
matched,110,110,771.50,27.60,0.00,0.00,27.70,27.70
matched,111,111,1365.70,1.00,0.00,0.00,28.40,28.40
matched,112,112,1354.60,24.10,0.00,0.00,47.30,47.30
matched,113,113,1261.10,22.40,0.00,0.00,40.40,40.40
matched,114,114,267.20,13.00,0.00,0.00,23.40,23.40
matched,115,115,1072.20,20.00,0.00,0.00,26.40,26.40
matched,116,116,1212.40,16.50,0.00,0.00,35.60,35.60
matched,117,117,1276.90,13.60,0.00,0.00,31.00,31.00
matched,118,118,36.60,19.40,0.00,0.00,31.60,31.60
matched,119,119,532.40,4.10,0.00,0.00,22.30,22.30
matched,120,120,388.70,24.90,0.00,0.00,31.00,31.00
matched,121,121,601.60,18.40,0.00,0.00,25.80,25.80
matched,122,122,11.20,15.90,0.00,0.00,34.30,34.30
matched,123,123,973.30,13.10,0.00,0.00,40.30,40.30
matched,124,124,1097.10,7.20,0.00,0.00,34.10,34.10
matched,125,125,718.20,6.80,0.00,0.00,31.50,31.50
matched,126,126,840.60,27.20,0.00,0.00,47.70,47.70
matched,127,127,72.30,2.10,0.00,0.00,34.70,34.70
matched,128,128,1149.00,26.50,0.00,0.00,28.30,28.30
matched,129,129,1038.80,25.50,0.00,0.00,30.20,30.20
matched,130,130,1051.90,22.10,0.00,0.00,37.30,37.30
matched,131,131,1284.40,26.90,0.00,0.00,49.00,49.00
matched,132,132,375.90,6.50,0.00,0.00,36.50,36.50
matched,133,133,1136.60,1.60,0.00,0.00,40.10,40.10
matched,134,134,1075.70,10.40,0.00,0.00,34.80,34.80
matched,135,135,247.20,21.90,0.00,0.00,19.60,19.60
matched,136,136,1471.80,24.20,0.00,0.00,38.40,38.40
matched,137,137,1439.20,4.20,0.00,0.00,43.10,43.10
matched,138,138,1050.60,13.40,0.00,0.00,47.90,47.90
matched,139,139,1456.80,11.50,0.00,0.00,44.00,44.00
matched,140,140,649.40,4.90,0.00,0.00,28.70,28.70
matched,141,141,189.50,27.30,0.00,0.00,49.00,49.00
matched,142,142,178.80,18.00,0.00,0.00,31.40,31.40
matched,143,143,372.30,22.50,0.00,0.00,18.40,18.40
matched,144,144,284.80,13.20,0.00,0.00,19.00,19.00
matched,145,145,941.30,18.20,0.00,0.00,45.00,45.00
matched,146,146,309.90,8.50,0.00,0.00,35.70,35.70
matched,147,147,1460.40,16.40,0.00,0.00,34.00,34.00
matched,148,148,426.10,3.20,0.00,0.00,44.10,44.10
matched,149,149,1141.60,29.20,0.00,0.00,22.70,22.70
matched,150,150,750.60,17.20,0.00,0.00,28.30,28.30
matched,151,151,754.50,10.70,0.00,0.00,35.20,35.20
matched,152,152,1.30,13.30,0.00,0.00,32.70,32.70
fallen,12,,689.40,8.70,,0.00,,
