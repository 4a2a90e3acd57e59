status,earlier_id,later_id,x,y,distance,earlier_height,later_height,height_change
matched,1,1,1278.90,17.60,0.00,41.20,41.50,0.30
matched,2,2,132.50,19.20,0.00,30.00,30.30,0.30
matched,3,3,1216.10,16.00,0.00,29.00,29.30,0.30
matched,4,4,533.90,17.00,0.00,41.30,41.60,0.30
matched,5,5,946.10,20.80,0.00,36.70,37.00,0.30
matched,6,6,446.60,18.70,0.00,34.90,35.20,0.30
matched,7,7,281.70,18.20,0.00,18.40,18.70,0.30
matched,8,8,748.80,18.20,0.00,40.00,40.30,0.30
matched,9,9,1918.80,18.70,0.00,18.80,19.10,0.30
matched,10,10,951.10,16.50,0.00,41.90,42.20,0.30
matched,11,11,1787.30,15.50,0.00,42.70,43.00,0.30
matched,12,12,586.40,16.10,0.00,32.50,32.80,0.30
matched,13,13,837.50,16.70,0.00,26.40,26.70,0.30
matched,14,14,867.00,19.10,0.00,23.20,23.50,0.30
matched,15,15,1457.20,16.50,0.00,41.70,42.00,0.30
matched,16,16,57.50,20.10,0.00,31.70,32.00,0.30
matched,17,17,1868.30,19.80,0.00,45.00,45.30,0.30
matched,18,18,1050.70,20.30,0.00,36.10,36.40,0.30
matched,19,19,694.60,20.40,0.00,49.80,50.10,0.30
matched,20,20,441.80,15.90,0.00,32.10,32.40,0.30
matched,21,21,1315.10,16.00,0.00,36.70,37.00,0.30
matched,22,22,1085.90,19.80,0.00,22.70,23.00,0.30
matched,23,23,1504.60,18.50,0.00,41.80,42.10,0.30
matched,24,24,527.40,15.20,0.00,40.10,40.40,0.30
matched,25,25,1294.40,15.20,0.00,20.70,21.00,0.30
matched,26,26,1396.90,19.00,0.00,24.70,25.00,0.30
matched,27,27,522.90,17.50,0.00,18.70,19.00,0.30
matched,28,28,600.10,16.40,0.00,19.30,19.60,0.30
matched,29,29,155.50,19.20,0.00,37.70,38.00,0.30
matched,30,30,570.50,18.90,0.00,42.70,43.00,0.30
matched,31,31,1254.20,17.60,0.00,23.90,24.20,0.30
matched,32,32,806.40,19.30,0.00,36.70,37.00,0.30
matched,33,33,648.00,16.70,0.00,23.40,23.70,0.30
matched,34,34,1333.50,19.70,0.00,25.80,26.10,0.30
matched,35,35,1242.90,15.40,0.00,23.60,23.90,0.30
matched,36,36,1185.70,17.20,0.00,31.60,31.90,0.30
matched,37,37,110.20,18.00,0.00,33.20,33.50,0.30
matched,38,38,458.40,18.80,0.00,25.20,25.50,0.30
matched,39,39,706.80,15.60,0.00,45.70,46.00,0.30
matched,40,40,1116.40,20.40,0.00,29.00,29.30,0.30
matched,41,41,1552.00,19.00,0.00,19.50,19.80,0.30
matched,42,42,1842.90,18.00,0.00,28.50,28.80,0.30
matched,43,43,743.70,16.70,0.00,42.40,42.70,0.30
matched,44,44,873.60,17.50,0.00,32.20,32.50,0.30
matched,45,45,1374.60,18.50,0.00,25.50,25.80,0.30
matched,46,46,1158.00,20.80,0.00,29.60,29.90,0.30
matched,47,47,1711.10,20.00,0.00,32.70,33.00,0.30
matched,48,48,1949.90,16.50,0.00,25.30,25.60,0.30
matched,49,49,812.90,15.70,0.00,20.40,20.70,0.30
matched,50,50,701.10,17.90,0.00,37.00,37.30,0.30
matched,51,51,1754.20,18.40,0.00,34.90,35.20,0.30
matched,52,52,4.90,15.00,0.00,34.20,34.50,0.30
matched,53,53,526.60,21.00,0.00,44.40,44.70,0.30
matched,54,54,1655.50,20.80,0.00,41.70,42.00,0.30
matched,55,55,1308.70,19.10,0.00,46.70,47.00,0.30
matched,56,56,830.50,16.10,0.00,23.50,23.80,0.30
matched,57,57,1677.50,17.50,0.00,24.70,25.00,0.30
matched,58,58,245.20,16.80,0.00,45.40,45.70,0.30
matched,59,59,115.50,18.80,0.00,48.60,48.90,0.30
matched,60,60,1076.90,19.30,0.00,19.20,19.50,0.30
matched,61,61,914.60,19.20,0.00,22.60,22.90,0.30
matched,62,62,559.70,18.00,0.00,44.60,44.90,0.30
matched,63,63,1163.30,18.70,0.00,34.90,35.20,0.30
matched,64,64,1984.80,19.70,0.00,20.70,21.00,0.30
matched,65,65,1529.00,20.90,0.00,30.20,30.50,0.30
matched,66,66,367.40,16.70,0.00,25.70,26.00,0.30
matched,67,67,36.00,20.10,0.00,27.00,27.30,0.30
matched,68,68,773.30,20.70,0.00,23.20,23.50,0.30
matched,69,69,1880.50,16.70,0.00,48.80,49.10,0.30
matched,70,70,615.60,18.10,0.00,19.00,19.30,0.30
matched,71,71,1620.20,19.80,0.00,26.90,27.20,0.30
matched,72,72,1522.70,19.90,0.00,42.80,43.10,0.30
matched,73,73,205.60,20.60,0.00,28.90,29.20,0.30
matched,74,74,291.70,15.30,0.00,47.80,48.10,0.30
matched,75,75,725.00,15.80,0.00,46.00,46.30,0.30
matched,76,76,303.40,16.20,0.00,36.80,37.10,0.30
matched,77,77,274.10,20.50,0.00,19.50,19.80,0.30
matched,79,79,1684.00,15.30,0.00,45.20,45.50,0.30
matched,80,80,476.30,20.00,0.00,32.50,32.80,0.30
matched,81,81,1993.40,15.70,0.00,49.00,49.30,0.30
matched,82,82,1533.00,15.90,0.00,39.10,39.40,0.30
matched,83,83,676.80,15.10,0.00,35.20,35.50,0.30
matched,84,84,1379.70,15.10,0.00,49.90,50.20,0.30
matched,85,85,1238.30,20.90,0.00,28.10,28.40,0.30
matched,86,86,1703.80,17.80,0.00,45.30,45.60,0.30
matched,87,87,1358.50,17.90,0.00,47.50,47.80,0.30
matched,88,88,1133.80,19.60,0.00,40.70,41.00,0.30
matched,89,89,491.60,18.10,0.00,42.00,42.30,0.30
matched,90,90,1898.70,18.10,0.00,34.70,35.00,0.30
matched,91,91,85.00,17.00,0.00,43.30,43.60,0.30
matched,92,92,888.60,15.30,0.00,46.40,46.70,0.30
matched,93,93,258.40,16.10,0.00,48.30,48.60,0.30
matched,94,94,1644.10,17.20,0.00,19.20,19.50,0.30
matched,95,95,682.30,16.80,0.00,28.80,29.10,0.30
matched,96,96,1446.90,19.30,0.00,31.00,31.30,0.30
matched,97,97,7.80,19.40,0.00,41.50,41.80,0.30
matched,98,98,1539.30,16.60,0.00,47.80,48.10,0.30
matched,99,99,170.90,17.90,0.00,27.30,27.60,0.30
matched,100,100,665.20,16.20,0.00,34.50,34.80,0.30
matched,101,101,1836.70,21.00,0.00,49.40,49.70,0.30
matched,102,102,1765.40,17.20,0.00,45.80,46.10,0.30
matched,103,103,387.60,16.00,0.00,45.10,45.40,0.30
matched,104,104,200.30,15.70,0.00,27.60,27.90,0.30
matched,105,105,1795.00,16.20,0.00,30.10,30.40,0.30
matched,106,106,1429.00,19.90,0.00,30.90,31.20,0.30
matched,107,107,1820.00,15.30,0.00,18.40,18.70,0.30
matched,108,108,80.20,19.20,0.00,31.00,31.30,0.30
matched,109,109,189.00,17.10,0.00,43.40,43.70,0.30
matched,110,110,730.80,19.10,0.00,23.70,24.00,0.30
matched,111,111,1485.90,20.50,0.00,32.00,32.30,0.30
matched,112,112,1730.40,20.10,0.00,35.40,35.70,0.30
matched,113,113,1039.60,18.10,0.00,44.50,44.80,0.30
matched,114,114,1478.30,17.20,0.00,29.70,30.00,0.30
matched,115,115,426.20,19.40,0.00,19.20,19.50,0.30
matched,116,116,503.70,18.00,0.00,18.60,18.90,0.30
matched,117,117,1509.20,15.70,0.00,45.10,45.40,0.30
matched,118,118,1390.90,17.30,0.00,32.70,33.00,0.30
matched,119,119,1209.00,19.80,0.00,47.80,48.10,0.30
matched,120,120,1273.50,16.50,0.00,34.20,34.50,0.30
matched,121,121,1351.10,15.20,0.00,44.40,44.70,0.30
matched,122,122,378.30,16.90,0.00,34.80,35.10,0.30
matched,123,123,610.60,15.90,0.00,31.60,31.90,0.30
matched,124,124,1109.00,18.60,0.00,35.80,36.10,0.30
matched,125,125,962.50,18.10,0.00,24.20,24.50,0.30
matched,126,126,1964.50,18.00,0.00,38.80,39.10,0.30
matched,127,127,1614.70,15.50,0.00,34.60,34.90,0.30
matched,128,128,1060.40,20.30,0.00,46.10,46.40,0.30
matched,129,129,767.00,19.00,0.00,36.20,36.50,0.30
matched,130,130,791.00,17.40,0.00,42.80,43.10,0.30
matched,131,131,1670.00,20.80,0.00,43.00,43.30,0.30
matched,132,132,1493.50,18.50,0.00,45.80,46.10,0.30
matched,133,133,71.40,15.30,0.00,19.00,19.30,0.30
matched,134,134,1905.60,18.00,0.00,42.50,42.80,0.30
matched,135,135,801.30,16.90,0.00,21.60,21.90,0.30
matched,136,136,346.20,16.50,0.00,42.50,42.80,0.30
matched,137,137,434.20,19.40,0.00,20.80,21.10,0.30
matched,138,138,226.20,16.80,0.00,43.80,44.10,0.30
matched,139,139,1832.10,16.90,0.00,49.70,50.00,0.30
matched,140,140,631.80,20.80,0.00,25.70,26.00,0.30
matched,141,141,1328.10,16.70,0.00,41.30,41.60,0.30
matched,142,142,1972.20,16.20,0.00,39.30,39.60,0.30
matched,143,143,1743.90,16.10,0.00,27.70,28.00,0.30
matched,144,144,985.90,17.00,0.00,20.20,20.50,0.30
matched,145,145,1094.50,17.60,0.00,39.60,39.90,0.30
matched,146,146,217.40,16.50,0.00,35.50,35.80,0.30
matched,147,147,297.50,15.40,0.00,19.20,19.50,0.30
matched,148,148,1718.50,20.80,0.00,26.30,26.60,0.30
matched,149,149,1568.70,20.00,0.00,36.30,36.60,0.30
matched,150,150,1417.00,19.70,0.00,21.10,21.40,0.30
matched,151,151,137.70,15.10,0.00,24.60,24.90,0.30
matched,152,152,1690.40,20.80,0.00,40.10,40.40,0.30
fallen,78,,1001.40,15.20,,35.80,,
outside,,153,316.00,9.90,,,39.80,
outside,,154,1627.70,1.40,,,49.30,
outside,,155,1225.50,6.20,,,31.80,
outside,,156,286.00,13.30,,,48.10,
outside,,157,1042.60,2.40,,,41.40,
outside,,158,1417.70,12.80,,,47.80,
outside,,159,1625.10,9.50,,,46.60,
outside,,160,768.00,0.30,,,28.00,
outside,,161,1674.60,12.20,,,40.30,
outside,,162,1448.40,0.80,,,21.90,
outside,,163,1015.60,8.80,,,38.80,
outside,,164,760.50,10.00,,,29.30,
outside,,165,1721.60,10.50,,,43.90,
outside,,166,1491.40,6.60,,,31.70,
outside,,167,490.30,10.50,,,38.50,
outside,,168,1465.40,14.00,,,45.00,
outside,,169,1307.20,4.50,,,44.00,
outside,,170,805.10,9.50,,,21.20,
outside,,171,30.10,8.50,,,28.10,
outside,,172,1480.40,11.30,,,45.50,
outside,,173,49.50,9.60,,,31.50,
outside,,174,463.90,10.20,,,35.80,
outside,,175,588.80,10.70,,,27.30,
outside,,176,1084.60,4.60,,,33.00,
outside,,177,1384.80,5.20,,,20.10,
outside,,178,1712.20,7.60,,,47.60,
outside,,179,145.60,5.60,,,41.80,
outside,,180,1262.30,13.70,,,35.80,
outside,,181,1098.80,10.70,,,33.30,
outside,,182,1837.20,5.00,,,26.80,
outside,,183,847.30,10.30,,,49.80,
outside,,184,1136.90,6.50,,,28.20,
outside,,185,1801.40,0.50,,,45.80,
outside,,186,1214.20,9.70,,,45.90,
outside,,187,824.70,4.50,,,34.50,
outside,,188,534.90,9.70,,,46.20,
outside,,189,1362.50,12.80,,,46.10,
outside,,190,1514.40,14.00,,,46.30,
outside,,191,1675.00,5.10,,,34.40,
outside,,192,402.30,3.10,,,34.20,
outside,,193,1508.20,6.50,,,32.50,
outside,,194,1998.00,6.70,,,43.20,
outside,,195,993.90,4.90,,,34.00,
outside,,196,954.70,11.40,,,24.40,
outside,,197,363.20,11.50,,,36.00,
outside,,198,1851.30,6.40,,,20.00,
outside,,199,1205.40,13.30,,,47.00,
outside,,200,1870.20,4.70,,,26.20,
outside,,201,159.40,11.90,,,42.90,
outside,,202,1911.70,12.50,,,47.10,
outside,,203,1846.90,12.80,,,23.60,
outside,,204,561.50,4.00,,,28.10,
outside,,205,645.20,4.90,,,33.00,
outside,,206,1838.20,10.40,,,24.50,
outside,,207,1116.70,0.60,,,28.50,
outside,,208,1061.90,7.80,,,24.00,
outside,,209,429.90,10.80,,,43.10,
outside,,210,1190.40,3.90,,,22.70,
outside,,211,252.20,11.70,,,33.20,
outside,,212,669.80,10.10,,,18.50,
outside,,213,234.00,8.90,,,49.30,
outside,,214,1441.20,8.50,,,34.80,
outside,,215,11.20,10.00,,,41.90,
outside,,216,1612.10,4.30,,,26.30,
outside,,217,1967.80,4.70,,,21.50,
outside,,218,946.50,11.40,,,35.20,
outside,,219,600.10,2.10,,,40.80,
outside,,220,738.80,12.40,,,22.00,
outside,,221,1399.10,6.10,,,33.20,
outside,,222,1440.20,13.90,,,46.30,
outside,,223,1321.50,4.50,,,49.10,
outside,,224,1416.50,0.70,,,33.80,
outside,,225,796.60,8.80,,,22.80,
outside,,226,1648.50,3.80,,,41.40,
outside,,227,685.30,9.90,,,34.40,
outside,,228,42.80,4.00,,,36.70,
outside,,229,578.80,10.30,,,41.40,
outside,,230,1282.40,12.30,,,35.30,
outside,,231,976.10,9.60,,,46.60,
outside,,232,1966.00,10.70,,,29.20,
outside,,233,612.00,8.90,,,28.70,
outside,,234,1828.40,12.00,,,36.60,
outside,,235,1977.50,9.10,,,30.10,
outside,,236,1285.60,0.70,,,32.80,
outside,,237,148.90,12.10,,,20.20,
outside,,238,131.50,9.00,,,22.90,
outside,,239,598.70,8.90,,,19.90,
outside,,240,680.70,0.60,,,46.90,
outside,,241,1668.80,8.30,,,45.20,
outside,,242,1387.20,11.20,,,21.80,
outside,,243,1161.10,2.40,,,23.10,
outside,,244,737.00,0.20,,,41.00,
outside,,245,1755.40,3.60,,,31.60,
outside,,246,272.20,7.80,,,41.30,
outside,,247,784.90,9.70,,,30.60,
outside,,248,841.20,1.40,,,36.90,
outside,,249,1067.30,8.00,,,21.50,
outside,,250,618.50,1.20,,,29.80,
outside,,251,245.50,2.50,,,25.30,
outside,,252,1116.30,6.40,,,47.60,
outside,,253,954.80,6.40,,,19.50,
outside,,254,1984.10,7.80,,,29.70,
outside,,255,625.20,12.60,,,32.70,
outside,,256,1603.20,9.80,,,40.30,
outside,,257,692.20,10.80,,,29.40,
outside,,258,225.20,8.90,,,46.40,
outside,,259,1695.30,11.10,,,20.80,
outside,,260,522.70,4.30,,,27.30,
outside,,261,430.50,1.50,,,38.90,
outside,,262,309.30,3.20,,,21.40,
outside,,263,1956.50,4.50,,,19.30,
outside,,264,1299.60,1.60,,,34.90,
outside,,265,1888.70,1.10,,,47.40,
outside,,266,1091.90,0.40,,,38.50,
outside,,267,1982.00,14.00,,,43.90,
outside,,268,161.10,3.30,,,41.00,
outside,,269,72.10,1.70,,,45.00,
outside,,270,873.10,11.40,,,37.90,
outside,,271,33.00,3.30,,,37.40,
outside,,272,1800.70,10.20,,,23.80,
outside,,273,67.30,10.00,,,45.90,
outside,,274,734.90,6.80,,,24.30,
outside,,275,324.80,10.60,,,37.10,
outside,,276,913.20,5.20,,,28.20,
outside,,277,1788.00,8.10,,,43.50,
outside,,278,1540.60,0.40,,,44.90,
outside,,279,554.90,10.10,,,32.30,
outside,,280,767.90,8.50,,,33.00,
outside,,281,898.60,8.40,,,35.70,
outside,,282,1204.00,1.70,,,18.70,
outside,,283,18.80,22.70,,,25.40,
outside,,284,1647.20,32.70,,,33.40,
outside,,285,1722.60,30.70,,,25.70,
outside,,286,717.30,27.90,,,44.00,
outside,,287,456.10,29.10,,,39.10,
outside,,288,255.60,26.80,,,42.90,
outside,,289,1223.60,30.80,,,40.30,
outside,,290,1639.50,24.60,,,34.00,
outside,,291,1312.50,35.40,,,26.30,
outside,,292,1142.90,30.40,,,34.30,
outside,,293,1884.00,26.30,,,27.50,
outside,,294,1345.10,31.50,,,34.30,
outside,,295,63.30,31.00,,,19.70,
outside,,296,1563.20,25.00,,,44.50,
outside,,297,1169.50,33.80,,,48.10,
outside,,298,1490.90,24.50,,,34.50,
outside,,299,100.90,25.90,,,49.10,
outside,,300,1072.20,24.20,,,20.00,
outside,,301,374.70,28.00,,,26.00,
outside,,302,1665.80,24.00,,,38.20,
outside,,303,120.50,31.30,,,49.00,
outside,,304,1124.40,25.30,,,34.40,
outside,,305,630.70,28.30,,,40.00,
outside,,306,177.00,26.40,,,21.40,
outside,,307,657.50,26.30,,,22.30,
outside,,308,987.10,29.00,,,21.30,
outside,,309,1474.70,34.10,,,30.50,
outside,,310,1752.80,33.90,,,47.90,
outside,,311,1222.20,35.90,,,28.40,
outside,,312,575.60,35.60,,,24.10,
outside,,313,1225.30,24.10,,,40.70,
outside,,314,591.00,35.10,,,47.80,
outside,,315,652.20,27.50,,,18.30,
outside,,316,1805.70,23.90,,,24.50,
outside,,317,568.00,23.50,,,31.30,
outside,,318,701.70,31.20,,,40.00,
outside,,319,1200.10,30.70,,,43.10,
outside,,320,1256.60,27.20,,,50.00,
outside,,321,750.00,31.10,,,23.90,
outside,,322,477.80,26.90,,,27.90,
outside,,323,1113.10,28.20,,,24.80,
outside,,324,1570.50,26.70,,,34.80,
outside,,325,622.20,32.90,,,38.80,
outside,,326,1909.60,31.60,,,33.10,
outside,,327,145.70,31.70,,,32.80,
outside,,328,29.90,29.10,,,46.00,
outside,,329,283.60,26.00,,,39.30,
outside,,330,1729.80,28.60,,,44.80,
outside,,331,223.10,26.20,,,47.70,
outside,,332,1968.20,34.70,,,18.40,
outside,,333,1391.90,33.40,,,47.50,
outside,,334,1488.70,33.10,,,44.10,
outside,,335,757.90,29.10,,,48.10,
outside,,336,1161.20,31.40,,,33.10,
outside,,337,1315.70,22.40,,,37.90,
outside,,338,391.80,34.40,,,21.70,
outside,,339,1155.10,33.40,,,27.80,
outside,,340,585.30,27.50,,,34.40,
outside,,341,1217.00,23.00,,,37.40,
outside,,342,846.90,29.20,,,26.90,
outside,,343,600.70,23.20,,,38.60,
outside,,344,140.40,33.10,,,38.30,
outside,,345,1336.30,29.30,,,49.80,
outside,,346,472.40,30.10,,,44.10,
outside,,347,1462.90,28.40,,,31.20,
outside,,348,1410.20,24.40,,,25.20,
outside,,349,1247.80,34.60,,,35.30,
outside,,350,929.10,27.60,,,39.70,
outside,,351,778.30,31.80,,,32.20,
outside,,352,906.50,29.30,,,30.50,
outside,,353,611.00,35.50,,,24.00,
outside,,354,1628.60,26.00,,,35.30,
outside,,355,1002.40,27.60,,,36.30,
outside,,356,1071.60,29.70,,,21.10,
outside,,357,676.30,26.80,,,26.80,
outside,,358,1375.40,34.50,,,47.50,
outside,,359,1870.40,29.70,,,27.00,
outside,,360,208.20,32.00,,,32.00,
outside,,361,1322.00,35.40,,,44.50,
outside,,362,890.60,22.70,,,46.00,
outside,,363,3.50,34.90,,,38.20,
outside,,364,250.60,29.60,,,26.10,
outside,,365,1056.70,29.20,,,49.10,
outside,,366,269.00,35.10,,,31.40,
outside,,367,1737.70,28.60,,,30.60,
outside,,368,1947.30,29.80,,,23.50,
outside,,369,251.70,22.80,,,32.80,
outside,,370,1936.50,34.80,,,40.50,
outside,,371,306.80,28.10,,,38.70,
outside,,372,875.30,28.20,,,36.80,
outside,,373,843.40,34.20,,,41.10,
outside,,374,1327.60,32.90,,,45.90,
outside,,375,1898.70,23.30,,,45.60,
outside,,376,410.00,31.50,,,24.50,
outside,,377,66.40,22.60,,,43.60,
outside,,378,1798.80,33.60,,,40.10,
outside,,379,883.00,34.20,,,43.00,
outside,,380,497.40,33.50,,,44.20,
outside,,381,484.60,29.80,,,46.00,
outside,,382,102.50,34.20,,,34.00,
outside,,383,1031.60,28.20,,,42.30,
outside,,384,417.20,29.60,,,32.60,
outside,,385,1627.90,31.00,,,28.10,
outside,,386,1011.50,31.80,,,30.30,
outside,,387,0.60,23.00,,,25.10,
outside,,388,296.10,25.20,,,20.40,
outside,,389,632.50,34.60,,,40.30,
outside,,390,533.40,34.00,,,23.40,
outside,,391,1133.10,28.50,,,49.40,
outside,,392,1095.30,30.30,,,20.80,
outside,,393,1612.50,22.80,,,26.80,
outside,,394,1805.10,31.30,,,47.40,
outside,,395,838.40,25.90,,,45.80,
outside,,396,1270.30,27.60,,,19.00,
outside,,397,1062.80,31.90,,,40.40,
outside,,398,616.50,29.10,,,47.80,
outside,,399,1451.20,24.70,,,22.10,
outside,,400,948.90,31.70,,,48.50,
outside,,401,126.30,23.80,,,49.20,
outside,,402,1428.90,32.80,,,32.20,
outside,,403,1821.30,31.00,,,42.20,
outside,,404,277.80,24.70,,,19.30,
outside,,405,1529.80,26.20,,,18.70,
outside,,406,439.90,34.60,,,24.00,
outside,,407,318.60,35.30,,,38.00,
outside,,408,476.00,34.80,,,44.40,
outside,,409,1587.00,31.90,,,24.60,
outside,,410,1907.30,22.80,,,22.40,
outside,,411,161.10,24.20,,,25.10,
outside,,412,292.20,35.30,,,21.30,
