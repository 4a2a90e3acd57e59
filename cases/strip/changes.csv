status,earlier_id,later_id,x,y,distance,earlier_height,later_height,height_change
matched,1,1,196.90,1515.90,0.00,31.50,31.80,0.30
matched,3,3,195.70,606.60,0.00,33.30,33.60,0.30
matched,4,4,191.70,1816.20,0.00,34.10,34.40,0.30
matched,5,5,185.60,1511.60,0.00,37.80,38.10,0.30
matched,6,6,185.00,1819.50,0.00,49.40,49.70,0.30
matched,7,7,196.20,1804.30,0.00,27.90,28.20,0.30
matched,8,8,194.60,1797.70,0.00,39.90,40.20,0.30
matched,9,9,189.40,201.40,0.00,31.90,32.20,0.30
matched,10,10,192.20,1826.00,0.00,48.90,49.20,0.30
matched,11,11,189.50,1730.60,0.00,26.30,26.60,0.30
matched,12,12,196.10,1097.40,0.00,18.40,18.70,0.30
matched,13,13,194.40,797.60,0.00,44.40,44.70,0.30
matched,14,14,193.40,2.30,0.00,33.80,34.10,0.30
matched,15,15,197.40,487.80,0.00,28.40,28.70,0.30
matched,16,16,197.40,382.10,0.00,36.20,36.50,0.30
matched,17,17,184.80,1935.10,0.00,43.70,44.00,0.30
matched,18,18,189.00,160.90,0.00,28.20,28.50,0.30
matched,19,19,190.20,1865.70,0.00,21.50,21.80,0.30
matched,20,20,191.00,1413.10,0.00,35.50,35.80,0.30
matched,21,21,196.30,1080.60,0.00,48.80,49.10,0.30
matched,22,22,192.10,1175.20,0.00,32.20,32.50,0.30
matched,23,23,191.90,769.80,0.00,36.40,36.70,0.30
matched,24,24,185.80,378.80,0.00,24.00,24.30,0.30
matched,25,25,192.30,1313.30,0.00,33.20,33.50,0.30
matched,26,26,181.80,1515.20,0.00,46.10,46.40,0.30
matched,27,27,198.50,1684.90,0.00,46.70,47.00,0.30
matched,28,28,185.50,1623.30,0.00,45.20,45.50,0.30
matched,29,29,197.90,1179.60,0.00,48.40,48.70,0.30
matched,30,30,191.60,901.10,0.00,39.10,39.40,0.30
matched,31,31,199.90,1833.90,0.00,43.40,43.70,0.30
matched,32,32,181.60,1225.60,0.00,33.60,33.90,0.30
matched,33,33,192.60,1690.20,0.00,25.80,26.10,0.30
matched,34,34,194.60,234.30,0.00,25.10,25.40,0.30
matched,35,35,195.90,665.10,0.00,44.10,44.40,0.30
matched,36,36,182.00,292.70,0.00,40.30,40.60,0.30
matched,37,37,180.90,1147.70,0.00,47.10,47.40,0.30
matched,38,38,190.70,1361.20,0.00,18.90,19.20,0.30
matched,39,39,192.70,1212.70,0.00,36.40,36.70,0.30
matched,40,40,187.80,740.30,0.00,49.40,49.70,0.30
matched,41,41,180.70,43.30,0.00,48.80,49.10,0.30
matched,42,42,183.70,247.80,0.00,24.70,25.00,0.30
matched,43,43,196.00,1873.90,0.00,18.70,19.00,0.30
matched,44,44,185.20,441.70,0.00,38.70,39.00,0.30
matched,45,45,187.00,360.60,0.00,34.10,34.40,0.30
matched,46,46,180.80,201.80,0.00,49.60,49.90,0.30
matched,47,47,184.00,717.10,0.00,41.40,41.70,0.30
matched,48,48,183.40,1345.30,0.00,48.90,49.20,0.30
matched,49,49,181.20,1352.40,0.00,45.10,45.40,0.30
matched,50,50,186.80,501.40,0.00,37.10,37.40,0.30
fallen,2,,185.20,1022.50,,31.00,,
outside,51,,78.70,349.60,,33.10,,
outside,52,,73.00,1138.20,,34.30,,
outside,53,,55.40,714.30,,44.80,,
outside,54,,44.70,1121.20,,18.40,,
outside,55,,132.00,671.80,,19.50,,
outside,56,,50.00,480.30,,48.50,,
outside,57,,62.70,575.80,,29.50,,
outside,58,,168.50,1267.50,,37.90,,
outside,59,,127.40,776.00,,31.30,,
outside,60,,115.80,3.00,,24.20,,
outside,61,,59.50,478.80,,38.40,,
outside,62,,67.40,1750.80,,36.20,,
outside,63,,73.80,804.50,,40.50,,
outside,64,,74.40,1324.40,,19.50,,
outside,65,,79.30,518.50,,23.00,,
outside,66,,93.90,974.50,,36.00,,
outside,67,,134.50,1767.80,,33.80,,
outside,68,,55.50,933.80,,43.90,,
outside,69,,155.80,1624.80,,24.00,,
outside,70,,177.90,1266.20,,20.70,,
outside,71,,129.10,1973.60,,30.90,,
outside,72,,120.80,632.40,,24.80,,
outside,73,,127.70,4.70,,44.30,,
outside,74,,94.00,195.60,,21.80,,
outside,75,,115.60,1747.30,,27.00,,
outside,76,,174.20,200.40,,45.30,,
outside,77,,70.60,162.70,,26.80,,
outside,78,,80.60,1584.70,,45.60,,
outside,79,,23.70,1041.70,,38.80,,
outside,80,,61.80,1743.70,,26.90,,
outside,81,,3.30,81.30,,39.80,,
outside,82,,99.40,1893.00,,48.00,,
outside,83,,162.00,84.00,,42.00,,
outside,84,,124.80,1310.70,,40.80,,
outside,85,,160.70,1280.30,,29.90,,
outside,86,,95.80,415.70,,36.80,,
outside,87,,1.60,302.00,,28.70,,
outside,88,,140.60,1437.00,,28.80,,
outside,89,,110.50,82.40,,23.20,,
outside,90,,174.80,579.10,,30.60,,
outside,91,,97.60,586.80,,33.30,,
outside,92,,42.70,96.50,,23.70,,
outside,93,,93.10,141.70,,30.90,,
outside,94,,58.50,829.40,,21.20,,
outside,95,,161.70,948.00,,44.90,,
outside,96,,173.80,687.30,,33.30,,
outside,97,,124.50,853.10,,27.70,,
outside,98,,130.80,1788.80,,47.40,,
outside,99,,111.60,751.10,,49.20,,
outside,100,,113.70,131.70,,20.70,,
outside,101,,133.50,122.30,,18.30,,
outside,102,,70.10,1038.00,,32.40,,
outside,103,,87.00,1169.80,,39.70,,
outside,104,,75.30,736.70,,49.60,,
outside,105,,46.40,1554.20,,31.80,,
outside,106,,63.80,127.70,,45.60,,
outside,107,,125.00,1806.00,,32.50,,
outside,108,,120.50,237.80,,30.70,,
outside,109,,36.90,84.20,,48.30,,
outside,110,,38.40,292.70,,24.30,,
outside,111,,67.30,1092.80,,22.80,,
outside,112,,176.00,1966.00,,22.70,,
outside,113,,72.30,1359.90,,46.10,,
outside,114,,88.20,1834.10,,28.30,,
outside,115,,88.70,997.30,,39.40,,
outside,116,,36.00,1219.50,,25.00,,
outside,117,,60.60,1925.10,,46.80,,
outside,118,,145.60,70.90,,22.70,,
outside,119,,45.70,1568.30,,45.00,,
outside,120,,103.80,1436.30,,43.80,,
outside,121,,11.80,169.30,,45.80,,
outside,122,,7.00,450.20,,19.30,,
outside,123,,2.70,1687.90,,28.60,,
outside,124,,28.60,297.60,,39.00,,
outside,125,,172.40,1010.00,,46.80,,
outside,126,,89.40,1147.70,,39.70,,
outside,127,,143.30,1515.70,,49.70,,
outside,128,,133.00,1811.60,,24.60,,
outside,129,,95.30,1197.20,,44.40,,
outside,130,,85.80,1582.10,,30.40,,
outside,131,,104.40,1702.60,,43.50,,
outside,132,,32.40,1013.70,,26.10,,
outside,133,,11.70,1719.80,,48.20,,
outside,134,,53.90,816.10,,43.90,,
outside,135,,11.10,1282.00,,22.10,,
outside,136,,51.10,1659.90,,19.80,,
outside,137,,6.40,835.70,,33.70,,
outside,138,,153.70,1434.40,,39.60,,
outside,139,,26.90,1973.40,,31.20,,
outside,140,,108.90,773.40,,19.50,,
outside,141,,83.80,302.70,,19.00,,
outside,142,,109.90,1259.90,,21.40,,
outside,143,,97.70,693.30,,30.30,,
outside,144,,138.20,980.60,,46.20,,
outside,145,,108.60,934.40,,38.20,,
outside,146,,60.10,248.60,,39.80,,
outside,147,,110.70,1577.10,,22.10,,
outside,148,,162.30,1598.70,,47.30,,
outside,149,,155.30,1362.00,,43.90,,
outside,150,,92.40,1571.00,,24.10,,
outside,151,,139.20,889.20,,42.20,,
outside,152,,81.10,1579.10,,20.40,,
outside,153,,7.90,1868.60,,33.60,,
outside,154,,160.40,1889.60,,39.30,,
outside,155,,101.80,432.00,,21.00,,
outside,156,,145.90,1777.50,,42.90,,
outside,157,,124.30,840.20,,27.80,,
outside,158,,20.20,851.90,,36.10,,
outside,159,,164.30,1871.50,,31.30,,
outside,160,,17.70,1547.60,,41.50,,
outside,,161,207.50,893.40,,,40.30,
outside,,162,207.40,1838.60,,,49.10,
outside,,163,330.60,157.10,,,20.60,
outside,,164,265.90,58.80,,,29.40,
outside,,165,203.80,1948.60,,,44.50,
outside,,166,214.60,1786.90,,,25.00,
outside,,167,238.50,1347.50,,,48.30,
outside,,168,223.90,14.40,,,30.10,
outside,,169,206.40,1209.70,,,45.80,
outside,,170,235.30,224.80,,,29.30,
outside,,171,372.70,260.30,,,49.20,
outside,,172,266.50,946.70,,,27.70,
outside,,173,368.80,1916.30,,,38.60,
outside,,174,234.80,1985.90,,,21.60,
outside,,175,305.40,312.80,,,47.00,
outside,,176,370.30,1608.80,,,28.40,
outside,,177,245.20,1509.70,,,27.60,
outside,,178,276.70,92.50,,,22.50,
outside,,179,205.70,155.80,,,20.60,
outside,,180,276.80,1101.60,,,42.00,
outside,,181,227.30,844.40,,,38.70,
outside,,182,217.10,889.60,,,30.10,
outside,,183,370.90,115.70,,,31.40,
outside,,184,276.30,1456.40,,,28.60,
outside,,185,238.30,586.60,,,33.40,
outside,,186,371.10,1593.00,,,27.20,
outside,,187,301.40,1376.40,,,43.80,
outside,,188,281.40,797.60,,,42.90,
outside,,189,278.80,495.90,,,32.80,
outside,,190,368.80,285.10,,,33.10,
outside,,191,315.40,966.60,,,24.80,
outside,,192,202.30,1398.00,,,38.10,
outside,,193,203.40,597.10,,,42.90,
outside,,194,313.90,1090.40,,,23.30,
outside,,195,327.70,942.90,,,40.00,
outside,,196,337.30,464.70,,,42.70,
outside,,197,251.90,1968.00,,,22.20,
outside,,198,359.30,81.10,,,26.50,
outside,,199,295.60,1163.20,,,31.00,
outside,,200,220.20,505.20,,,27.40,
outside,,201,336.40,1817.50,,,37.40,
outside,,202,208.30,1584.50,,,28.10,
outside,,203,262.50,1060.40,,,26.30,
outside,,204,365.80,327.10,,,31.60,
outside,,205,253.60,1039.70,,,36.70,
outside,,206,313.60,1062.80,,,31.40,
outside,,207,315.00,806.80,,,43.20,
outside,,208,342.30,584.50,,,30.20,
outside,,209,313.90,314.10,,,40.60,
outside,,210,269.90,1182.10,,,22.80,
outside,,211,320.90,708.10,,,33.40,
outside,,212,275.90,953.40,,,40.50,
outside,,213,258.60,1304.10,,,20.20,
outside,,214,255.40,1490.40,,,20.00,
outside,,215,312.60,51.10,,,33.40,
outside,,216,360.20,20.20,,,35.20,
outside,,217,213.80,1734.20,,,40.30,
outside,,218,334.10,1338.00,,,18.50,
outside,,219,209.30,1241.80,,,50.30,
outside,,220,357.40,1399.40,,,41.60,
outside,,221,242.40,1503.20,,,27.50,
outside,,222,220.80,921.80,,,28.90,
outside,,223,361.70,870.50,,,32.60,
outside,,224,328.20,1048.30,,,22.40,
outside,,225,364.00,888.20,,,43.60,
outside,,226,271.20,1613.70,,,30.80,
outside,,227,241.20,392.40,,,48.40,
outside,,228,306.40,99.60,,,30.70,
outside,,229,243.70,169.30,,,24.30,
outside,,230,212.10,1276.10,,,23.80,
outside,,231,310.70,1225.00,,,40.90,
outside,,232,293.20,568.80,,,46.40,
outside,,233,264.80,916.60,,,38.50,
outside,,234,293.90,1912.90,,,48.90,
outside,,235,367.50,1868.20,,,36.90,
outside,,236,289.30,1408.20,,,25.20,
outside,,237,249.30,87.60,,,23.50,
outside,,238,202.70,1309.30,,,22.80,
outside,,239,342.00,1361.00,,,49.40,
outside,,240,272.60,1842.80,,,32.80,
outside,,241,262.40,204.70,,,46.60,
outside,,242,343.50,645.90,,,32.90,
outside,,243,259.90,57.70,,,19.70,
outside,,244,267.60,419.20,,,35.10,
outside,,245,235.40,403.20,,,39.80,
outside,,246,332.90,624.50,,,45.80,
outside,,247,247.30,687.90,,,41.10,
outside,,248,209.90,1868.40,,,20.60,
outside,,249,284.00,1449.20,,,19.80,
outside,,250,346.00,1957.80,,,33.00,
outside,,251,223.00,163.00,,,21.50,
outside,,252,338.20,828.00,,,47.70,
outside,,253,280.40,154.30,,,32.00,
outside,,254,336.40,1658.70,,,19.60,
outside,,255,234.10,980.00,,,22.40,
outside,,256,357.10,1868.90,,,28.50,
outside,,257,279.40,1114.10,,,27.40,
outside,,258,298.30,402.40,,,27.80,
outside,,259,280.60,1209.30,,,35.50,
outside,,260,248.50,463.60,,,22.10,
outside,,261,341.50,197.80,,,41.80,
outside,,262,246.30,569.10,,,41.90,
outside,,263,319.40,1483.80,,,34.80,
outside,,264,354.90,243.60,,,38.90,
outside,,265,223.00,1474.60,,,29.80,
outside,,266,322.10,1407.00,,,39.40,
outside,,267,241.40,1663.60,,,26.00,
outside,,268,294.20,1349.30,,,25.80,
outside,,269,313.90,573.70,,,23.80,
outside,,270,346.10,1106.20,,,28.80,
