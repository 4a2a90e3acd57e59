status,earlier_id,later_id,x,y,distance,earlier_height,later_height,height_change
matched,1,1,678.60,16.80,0.00,47.60,47.90,0.30
matched,6,6,62.80,29.50,0.00,48.90,49.20,0.30
matched,12,12,417.20,29.90,0.00,49.90,50.20,0.30
matched,17,17,0.80,6.30,0.00,47.10,47.40,0.30
matched,38,38,1410.60,5.90,0.00,48.40,48.70,0.30
matched,40,40,155.80,1.20,0.00,48.80,49.10,0.30
matched,45,45,921.50,8.40,0.00,47.40,47.70,0.30
matched,48,48,197.40,10.90,0.00,46.50,46.80,0.30
matched,56,56,1055.50,23.80,0.00,47.30,47.60,0.30
matched,57,57,527.80,20.60,0.00,46.80,47.10,0.30
matched,61,61,120.30,19.20,0.00,49.80,50.10,0.30
matched,71,71,1209.00,27.40,0.00,46.20,46.50,0.30
matched,77,77,473.10,25.20,0.00,49.40,49.70,0.30
matched,96,96,1350.00,29.40,0.00,49.30,49.60,0.30
matched,125,125,327.20,30.00,0.00,46.40,46.70,0.30
matched,130,130,301.40,20.50,0.00,47.20,47.50,0.30
matched,141,141,768.80,0.50,0.00,46.60,46.90,0.30
matched,160,160,1138.90,1.40,0.00,47.80,48.10,0.30
matched,168,168,75.20,29.70,0.00,48.20,48.50,0.30
matched,177,177,1167.00,15.90,0.00,49.90,50.20,0.30
matched,182,182,1469.60,27.50,0.00,46.10,46.40,0.30
matched,190,190,553.40,19.60,0.00,49.70,50.00,0.30
matched,198,198,853.90,27.60,0.00,48.10,48.40,0.30
matched,213,213,1081.40,21.20,0.00,47.30,47.60,0.30
matched,228,228,719.20,7.80,0.00,46.40,46.70,0.30
matched,230,230,331.50,1.50,0.00,48.30,48.60,0.30
matched,239,239,720.20,14.10,0.00,48.60,48.90,0.30
matched,241,241,1184.00,12.50,0.00,47.30,47.60,0.30
matched,248,248,687.10,0.30,0.00,49.70,50.00,0.30
matched,266,266,1253.30,5.90,0.00,48.20,48.50,0.30
matched,268,268,1045.70,9.90,0.00,47.70,48.00,0.30
matched,270,270,396.60,27.30,0.00,49.70,50.00,0.30
matched,272,272,270.10,29.60,0.00,48.10,48.40,0.30
matched,279,279,1006.50,4.30,0.00,48.70,49.00,0.30
matched,282,282,1127.60,14.60,0.00,49.80,50.10,0.30
matched,289,289,353.80,2.10,0.00,47.20,47.50,0.30
matched,295,295,461.80,15.00,0.00,47.90,48.20,0.30
matched,297,297,443.00,27.70,0.00,46.70,47.00,0.30
matched,300,300,948.60,5.70,0.00,46.20,46.50,0.30
fallen,224,,688.10,17.50,,47.10,,
appeared,,15,1149.40,12.00,,,45.40,
appeared,,31,1159.00,9.90,,,27.80,
outside,,2,698.50,15.20,,,37.10,
outside,,3,277.00,15.40,,,38.50,
outside,,4,1189.50,2.80,,,28.00,
outside,,5,136.00,24.30,,,40.50,
outside,,7,980.90,18.50,,,23.30,
outside,,8,22.50,15.90,,,20.20,
outside,,9,285.30,7.30,,,19.30,
outside,,10,1263.60,15.60,,,38.80,
outside,,11,749.70,19.90,,,32.90,
outside,,13,1260.30,21.20,,,28.40,
outside,,14,344.50,8.70,,,20.50,
outside,,16,579.80,28.70,,,45.40,
outside,,18,705.00,29.40,,,31.00,
outside,,19,109.60,18.90,,,43.20,
outside,,20,404.70,2.60,,,28.90,
outside,,21,1446.10,22.70,,,22.10,
outside,,22,369.60,3.00,,,20.20,
outside,,23,1195.50,5.30,,,36.20,
outside,,24,671.10,5.70,,,41.70,
outside,,25,196.50,19.30,,,22.00,
outside,,26,631.10,6.40,,,26.90,
outside,,27,1456.40,24.10,,,28.00,
outside,,28,1327.30,6.30,,,30.90,
outside,,29,1281.60,19.30,,,21.50,
outside,,30,1484.00,6.40,,,26.60,
outside,,32,110.10,2.70,,,36.90,
outside,,33,364.50,18.00,,,30.20,
outside,,34,679.80,28.80,,,33.80,
outside,,35,861.90,26.00,,,24.20,
outside,,36,231.20,27.30,,,44.50,
outside,,37,374.20,5.70,,,42.00,
outside,,39,1323.30,18.10,,,31.80,
outside,,41,357.60,21.10,,,26.50,
outside,,42,1235.60,17.90,,,27.70,
outside,,43,263.20,21.60,,,20.50,
outside,,44,342.60,16.80,,,45.60,
outside,,46,306.00,0.50,,,26.90,
outside,,47,264.40,11.10,,,36.60,
outside,,49,1470.70,19.70,,,40.40,
outside,,50,876.70,4.20,,,19.40,
outside,,51,26.80,27.30,,,40.70,
outside,,52,1444.20,0.60,,,38.70,
outside,,53,723.40,21.90,,,28.50,
outside,,54,1499.00,2.30,,,35.80,
outside,,55,1105.50,27.00,,,41.90,
outside,,58,1306.70,12.50,,,43.60,
outside,,59,1295.20,17.20,,,38.30,
outside,,60,573.50,17.50,,,37.80,
outside,,62,1319.70,21.80,,,30.70,
outside,,63,1102.60,17.40,,,32.40,
outside,,64,1257.60,2.50,,,42.30,
outside,,65,44.70,18.00,,,33.70,
outside,,66,1380.70,7.70,,,18.70,
outside,,67,451.50,20.30,,,24.80,
outside,,68,254.40,27.20,,,39.40,
outside,,69,662.90,26.80,,,28.80,
outside,,70,998.80,6.00,,,32.10,
outside,,72,474.70,4.10,,,34.20,
outside,,73,1255.60,25.50,,,41.10,
outside,,74,1425.00,8.30,,,23.70,
outside,,75,676.00,8.30,,,25.20,
outside,,76,621.00,18.80,,,34.10,
outside,,78,678.70,2.20,,,19.30,
outside,,79,1309.20,1.20,,,41.00,
outside,,80,855.90,9.30,,,43.60,
outside,,81,28.70,4.10,,,32.90,
outside,,82,37.10,24.90,,,25.90,
outside,,83,211.30,1.40,,,38.40,
outside,,84,669.70,18.90,,,39.30,
outside,,85,1026.70,6.00,,,33.50,
outside,,86,268.00,0.30,,,33.40,
outside,,87,1071.30,5.40,,,27.00,
outside,,88,518.60,20.90,,,35.00,
outside,,89,921.70,22.70,,,30.90,
outside,,90,1187.90,27.20,,,21.10,
outside,,91,1398.90,21.70,,,22.50,
outside,,92,1364.90,11.30,,,36.50,
outside,,93,1416.40,13.90,,,39.10,
outside,,94,307.30,21.70,,,44.50,
outside,,95,962.40,21.50,,,25.10,
outside,,97,805.40,23.70,,,28.60,
outside,,98,1365.00,25.70,,,29.50,
outside,,99,124.20,13.20,,,35.90,
outside,,100,42.60,24.30,,,20.30,
outside,,101,502.50,23.60,,,22.80,
outside,,102,223.00,15.50,,,41.50,
outside,,103,1423.70,2.60,,,25.40,
outside,,104,790.00,8.70,,,41.60,
outside,,105,958.30,15.70,,,45.30,
outside,,106,840.00,9.40,,,30.50,
outside,,107,1267.90,27.00,,,25.00,
outside,,108,1276.20,29.10,,,35.10,
outside,,109,803.90,15.10,,,37.70,
outside,,110,774.00,12.00,,,43.90,
outside,,111,844.30,14.70,,,40.40,
outside,,112,98.90,16.20,,,31.50,
outside,,113,1435.30,27.70,,,26.90,
outside,,114,709.70,3.80,,,32.20,
outside,,115,1223.60,27.00,,,33.50,
outside,,116,926.80,27.80,,,22.40,
outside,,117,1168.90,0.70,,,24.50,
outside,,118,483.10,10.70,,,38.10,
outside,,119,157.30,21.90,,,22.20,
outside,,120,765.70,7.50,,,24.60,
outside,,121,795.50,13.10,,,30.30,
outside,,122,239.60,6.10,,,38.50,
outside,,123,1285.10,7.00,,,42.00,
outside,,124,1215.80,27.10,,,28.40,
outside,,126,200.90,7.20,,,41.60,
outside,,127,389.20,2.90,,,44.90,
outside,,128,632.40,23.70,,,22.30,
outside,,129,604.20,20.60,,,18.90,
outside,,131,1452.60,3.50,,,34.50,
outside,,132,1137.20,15.10,,,40.20,
outside,,133,283.50,2.10,,,21.70,
outside,,134,56.20,16.60,,,34.80,
outside,,135,853.10,4.40,,,24.20,
outside,,136,1485.50,27.80,,,21.30,
outside,,137,92.90,28.50,,,33.10,
outside,,138,645.10,18.00,,,18.70,
outside,,139,271.90,13.60,,,42.00,
outside,,140,608.00,5.90,,,23.60,
outside,,142,1202.60,21.10,,,45.80,
outside,,143,944.10,12.10,,,37.50,
outside,,144,756.40,29.50,,,44.10,
outside,,145,387.40,27.30,,,42.10,
outside,,146,1167.00,24.40,,,31.30,
outside,,147,1344.80,26.40,,,40.50,
outside,,148,1150.90,23.00,,,31.30,
outside,,149,1084.00,2.10,,,29.20,
outside,,150,703.30,0.30,,,29.70,
outside,,151,348.20,28.30,,,39.60,
outside,,152,506.70,19.80,,,36.50,
outside,,153,1499.80,19.30,,,40.70,
outside,,154,1142.60,29.40,,,19.00,
outside,,155,385.00,12.00,,,19.90,
outside,,156,293.20,11.30,,,21.50,
outside,,157,376.30,27.20,,,35.90,
outside,,158,761.70,29.00,,,36.50,
outside,,159,1492.70,19.10,,,44.20,
outside,,161,239.90,14.20,,,23.70,
outside,,162,743.30,18.30,,,20.20,
outside,,163,790.10,17.90,,,30.00,
outside,,164,428.60,19.70,,,36.20,
outside,,165,444.10,0.40,,,26.10,
outside,,166,64.20,4.70,,,42.40,
outside,,167,584.90,26.90,,,42.20,
outside,,169,110.30,27.20,,,32.00,
outside,,170,716.40,29.20,,,26.10,
outside,,171,785.00,28.10,,,41.40,
outside,,172,1225.00,18.10,,,22.00,
outside,,173,936.40,13.70,,,24.80,
outside,,174,78.10,15.80,,,22.30,
outside,,175,664.30,20.00,,,32.90,
outside,,176,393.20,17.50,,,31.70,
outside,,178,1429.00,22.00,,,25.90,
outside,,179,170.80,26.80,,,43.40,
outside,,180,407.30,20.60,,,36.40,
outside,,181,887.50,19.00,,,42.40,
outside,,183,59.30,1.80,,,27.00,
outside,,184,637.80,18.70,,,21.60,
outside,,185,812.50,2.20,,,21.10,
outside,,186,1014.40,16.50,,,38.50,
outside,,187,559.80,14.40,,,25.00,
outside,,188,179.70,24.30,,,38.30,
outside,,189,1153.10,6.40,,,31.90,
outside,,191,488.10,16.50,,,42.20,
outside,,192,1381.20,12.80,,,30.10,
outside,,193,145.50,26.30,,,20.80,
outside,,194,114.10,6.40,,,39.50,
outside,,195,1087.50,20.80,,,27.40,
outside,,196,214.40,10.70,,,41.50,
outside,,197,549.60,3.50,,,41.00,
outside,,199,1370.10,13.10,,,44.00,
outside,,200,457.10,9.50,,,31.10,
outside,,201,1402.00,26.80,,,26.20,
outside,,202,542.50,11.00,,,29.90,
outside,,203,593.40,11.60,,,24.50,
outside,,204,845.70,23.90,,,35.60,
outside,,205,1254.60,16.90,,,24.00,
outside,,206,1138.40,26.40,,,27.30,
outside,,207,33.30,15.50,,,35.70,
outside,,208,976.80,24.10,,,20.30,
outside,,209,820.20,23.60,,,21.00,
outside,,210,1348.60,2.50,,,38.60,
outside,,211,215.80,22.40,,,39.10,
outside,,212,506.70,29.00,,,39.80,
outside,,214,615.90,24.80,,,39.60,
outside,,215,1280.30,24.20,,,45.00,
outside,,216,1333.00,28.70,,,38.80,
outside,,217,785.80,21.30,,,44.00,
outside,,218,632.40,12.60,,,23.00,
outside,,219,1111.80,29.70,,,30.30,
outside,,220,251.50,6.10,,,31.90,
outside,,221,438.00,29.10,,,20.20,
outside,,222,462.70,3.40,,,39.00,
outside,,223,1163.90,5.40,,,20.30,
outside,,225,276.80,6.50,,,25.80,
outside,,226,1075.90,17.80,,,25.50,
outside,,227,467.60,16.40,,,44.40,
outside,,229,821.00,28.70,,,33.70,
outside,,231,1202.10,11.50,,,35.20,
outside,,232,1485.40,19.70,,,25.90,
outside,,233,16.30,14.20,,,30.20,
outside,,234,1195.20,21.40,,,37.70,
outside,,235,955.40,29.80,,,26.80,
outside,,236,801.90,4.50,,,43.00,
outside,,237,2.00,24.60,,,45.40,
outside,,238,1233.10,2.50,,,26.90,
outside,,240,880.00,25.70,,,28.00,
outside,,242,312.60,16.30,,,35.10,
outside,,243,236.30,25.00,,,28.30,
outside,,244,1072.70,10.80,,,40.30,
outside,,245,158.60,11.80,,,33.10,
outside,,246,980.90,0.40,,,30.40,
outside,,247,1065.00,7.10,,,36.40,
outside,,249,447.30,10.10,,,30.90,
outside,,250,494.10,28.40,,,36.30,
outside,,251,1085.70,9.90,,,44.80,
outside,,252,138.40,4.20,,,21.30,
outside,,253,1016.50,21.20,,,24.10,
outside,,254,889.10,2.70,,,25.60,
outside,,255,767.30,19.40,,,42.80,
outside,,256,1231.70,11.60,,,28.90,
outside,,257,618.20,0.50,,,31.10,
outside,,258,1049.80,29.50,,,43.60,
outside,,259,990.30,18.30,,,18.90,
outside,,260,496.50,10.30,,,39.10,
outside,,261,764.00,23.70,,,44.70,
outside,,262,917.20,4.80,,,42.80,
outside,,263,1354.50,16.40,,,29.60,
outside,,264,750.60,4.30,,,41.10,
outside,,265,1480.20,15.50,,,41.20,
outside,,267,940.70,5.90,,,21.00,
outside,,269,186.00,29.20,,,22.60,
outside,,271,432.90,26.90,,,26.00,
outside,,273,987.60,9.20,,,39.80,
outside,,274,1106.50,11.40,,,37.20,
outside,,275,1205.70,0.50,,,24.70,
outside,,276,579.60,17.10,,,23.90,
outside,,277,779.70,7.90,,,36.50,
outside,,278,498.10,19.30,,,19.50,
outside,,280,900.10,14.10,,,31.50,
outside,,281,935.70,20.70,,,42.60,
outside,,283,613.50,13.00,,,36.40,
outside,,284,1356.40,9.60,,,20.00,
outside,,285,1088.40,27.00,,,41.70,
outside,,286,896.30,22.60,,,28.10,
outside,,287,186.70,13.40,,,34.40,
outside,,288,595.10,1.60,,,40.50,
outside,,290,1299.70,12.60,,,44.10,
outside,,291,332.70,22.40,,,36.40,
outside,,292,1355.10,3.00,,,43.70,
outside,,293,365.90,9.00,,,28.70,
outside,,294,1223.20,11.90,,,29.70,
outside,,296,1465.90,14.20,,,24.90,
outside,,298,293.30,25.10,,,29.60,
outside,,299,1319.60,29.90,,,24.80,
