{"most_ankle":24,"last_frame":90,"room":{"seat":{"left":600,"top":450,"is_present":true},"step":{"left":1400,"top":170,"is_present":false},"rail":{"left":1250,"top":950,"is_present":false}},"keys":[[0,2,[[1230,650],[1275,720],[930,545],[1210,80],[1240,80]]],[6,11,[[1335,647],[1379,717],[930,545],[1210,80],[1240,80]]],[30,20,[[1650,760],[1695,830],[930,545],[1210,80],[1240,80]]],[44,9,[[1569,729],[1614,798],[969,545],[1210,80],[1240,80]]],[64,3,[[1456,648],[1501,718],[969,545],[1210,80],[1240,80]]],[66,0,[[1700,1010],[1745,1080],[1240,907],[1210,80],[1240,80]]],[68,0,[[1664,1067],[1737,1067],[1240,907],[1210,80],[1240,80]]],[84,0,[[1270,775],[1400,795],[1240,907],[1210,80],[1240,80]]]],"clips":[["hips","seat",330,0,30],["near_foot","floor",1210,0,90],["far_foot","floor",1240,0,90],["hips","seat",369,38,90]]}
{"most_ankle":28,"last_frame":120,"room":{"seat":{"left":300,"top":450,"is_present":false},"step":{"left":1063,"top":50,"is_present":true},"rail":{"left":913,"top":889,"is_present":true}},"keys":[[0,0,[[1000,775],[1130,795],[970,907],[940,80],[970,80]]],[8,1,[[1216,847],[1239,824],[972,907],[940,80],[970,80]]],[30,4,[[863,644],[1130,795],[980,906],[1020,330],[970,80]]],[44,8,[[863,644],[1130,795],[1040,900],[1163,130],[970,80]]],[70,24,[[863,644],[1130,795],[1200,870],[1163,130],[940,190]]],[92,10,[[863,644],[1130,795],[1310,1070],[1163,130],[1010,440]]],[112,0,[[1223,814],[1490,965],[1330,1077],[1163,130],[1244,130]]]],"clips":[["near_hand","rail",390,18,120],["near_foot","floor",940,0,16],["near_foot","step",100,44,59],["far_foot","floor",970,0,50],["far_foot","step",181,112,120]]}
{"most_ankle":4,"last_frame":80,"room":{"seat":{"left":300,"top":450,"is_present":false},"step":{"left":1400,"top":170,"is_present":false},"rail":{"left":1299,"top":1017,"is_present":true}},"keys":[[0,0,[[1109,812],[1190,795],[1030,907],[1000,80],[1030,80]]],[40,38,[[1699,1037],[1695,1070],[820,640],[1000,80],[1030,80]]],[52,30,[[1449,1042],[1714,1067],[865,698],[1000,80],[1030,80]]],[80,0,[[1060,775],[1190,795],[1030,907],[1000,80],[1030,80]]]],"clips":[["near_foot","floor",1000,0,80],["far_foot","floor",1030,0,80],["near_hand","rail",150,0,57]]}
{"most_ankle":28,"last_frame":80,"room":{"seat":{"left":300,"top":450,"is_present":false},"step":{"left":1400,"top":170,"is_present":false},"rail":{"left":1250,"top":950,"is_present":false}},"keys":[[0,0,[[1210,775],[1340,795],[1180,907],[1283,80],[1180,80]]],[9,0,[[1330,838],[1340,795],[1180,907],[1283,80],[1180,80]]],[41,2,[[1148,760],[1260,772],[1083,884],[1283,80],[1180,80]]],[51,2,[[1227,775],[1357,795],[1180,907],[1283,80],[1180,80]]]],"clips":[["near_foot","floor",1283,0,80],["far_foot","floor",1180,0,80]]}
{"most_ankle":10,"last_frame":90,"room":{"seat":{"left":600,"top":450,"is_present":true},"step":{"left":1400,"top":170,"is_present":false},"rail":{"left":1250,"top":950,"is_present":false}},"keys":[[0,2,[[1230,650],[1275,720],[930,545],[1210,80],[1240,80]]],[2,-1,[[1207,651],[1252,721],[930,545],[1210,80],[1240,80]]],[30,20,[[1650,760],[1695,830],[930,545],[1210,80],[1240,80]]],[66,0,[[1700,1010],[1745,1080],[1240,907],[1210,80],[1240,80]]],[82,0,[[1431,694],[1559,717],[1384,824],[1210,80],[1240,80]]],[84,0,[[1270,775],[1400,795],[1240,907],[1210,80],[1240,80]]],[86,8,[[1338,770],[1468,790],[1240,907],[1210,80],[1240,80]]]],"clips":[["hips","seat",330,0,30],["near_foot","floor",1210,0,90],["far_foot","floor",1240,0,90]]}
{"most_ankle":11,"last_frame":120,"room":{"seat":{"left":300,"top":450,"is_present":false},"step":{"left":1200,"top":170,"is_present":true},"rail":{"left":1050,"top":1020,"is_present":true}},"keys":[[0,0,[[1000,775],[1130,795],[970,907],[940,80],[970,80]]],[30,4,[[1118,775],[1202,814],[980,906],[1020,330],[970,80]]],[44,8,[[1118,775],[1130,795],[1040,900],[1397,250],[970,80]]],[60,19,[[1558,1045],[1129,782],[1147,880],[1397,250],[914,99]]],[70,24,[[1118,775],[1130,795],[1200,870],[1397,250],[940,190]]],[82,-1,[[1558,1045],[1009,895],[1262,984],[1397,250],[980,332]]],[92,10,[[1118,775],[1130,795],[1310,1070],[1397,250],[1010,440]]],[112,0,[[1478,945],[1490,965],[1330,1077],[1397,250],[1330,250]]]],"clips":[["near_hand","rail",508,18,120],["near_foot","floor",940,0,16],["near_foot","step",197,44,120],["far_foot","floor",970,0,50],["far_foot","step",130,112,120]]}
{"most_ankle":31,"last_frame":80,"room":{"seat":{"left":300,"top":450,"is_present":false},"step":{"left":1400,"top":170,"is_present":false},"rail":{"left":1250,"top":980,"is_present":true}},"keys":[[0,0,[[966,775],[1190,795],[1030,907],[1000,80],[1030,80]]],[40,38,[[1556,1000],[1695,1070],[820,640],[1000,80],[1030,80]]],[80,0,[[966,775],[1190,795],[1030,907],[1000,80],[1030,80]]]],"clips":[["near_foot","floor",1000,0,21],["far_foot","floor",1030,0,2],["near_hand","rail",56,0,80]]}
{"most_ankle":28,"last_frame":80,"room":{"seat":{"left":300,"top":450,"is_present":false},"step":{"left":1400,"top":170,"is_present":false},"rail":{"left":1250,"top":950,"is_present":false}},"keys":[[0,0,[[1210,775],[1340,795],[1180,907],[1150,80],[1325,80]]]],"clips":[["near_foot","floor",1150,0,80],["far_foot","floor",1325,0,80]]}
{"most_ankle":33,"last_frame":90,"room":{"seat":{"left":600,"top":450,"is_present":true},"step":{"left":1400,"top":170,"is_present":false},"rail":{"left":1250,"top":950,"is_present":false}},"keys":[[0,2,[[1230,650],[1275,720],[930,545],[1339,80],[1297,80]]],[30,20,[[1650,760],[1695,830],[930,545],[1339,80],[1297,80]]],[46,12,[[1753,987],[1724,937],[1059,696],[1339,80],[1297,80]]],[66,0,[[1700,1010],[1745,1080],[1240,907],[1339,80],[1297,80]]],[84,0,[[1270,775],[1400,795],[1240,907],[1339,80],[1297,80]]]],"clips":[["hips","seat",330,0,30],["near_foot","floor",1339,0,90],["far_foot","floor",1297,0,90]]}
{"most_ankle":0,"last_frame":120,"room":{"seat":{"left":300,"top":450,"is_present":false},"step":{"left":1200,"top":170,"is_present":true},"rail":{"left":1050,"top":1020,"is_present":true}},"keys":[[0,0,[[1000,775],[1130,795],[970,907],[940,80],[970,80]]],[6,0,[[1265,788],[1231,786],[1076,898],[940,80],[970,80]]],[30,4,[[1094,775],[1130,795],[980,906],[1020,330],[970,80]]],[44,8,[[1094,775],[1130,795],[1040,900],[1300,250],[970,80]]],[70,24,[[1094,775],[1130,795],[1200,870],[1300,250],[940,190]]],[82,16,[[1534,1045],[1047,862],[1156,970],[1300,250],[980,332]]],[92,10,[[1094,775],[1130,795],[1310,1070],[1300,250],[1010,440]]],[112,0,[[1454,945],[1490,965],[1330,1077],[1300,250],[1330,250]]]],"clips":[["near_hand","rail",484,18,120],["near_foot","floor",940,0,16],["near_foot","step",100,44,120],["far_foot","floor",970,0,50],["far_foot","step",130,112,120]]}
{"most_ankle":39,"last_frame":80,"room":{"seat":{"left":300,"top":450,"is_present":false},"step":{"left":1400,"top":170,"is_present":false},"rail":{"left":1266,"top":1089,"is_present":true}},"keys":[[0,0,[[1076,884],[1190,795],[1030,907],[1000,80],[1128,80]]],[40,38,[[1650,1000],[1695,1070],[820,640],[1000,80],[1128,80]]],[68,8,[[1356,821],[1378,815],[985,849],[1000,80],[1128,80]]],[69,10,[[1369,816],[1393,812],[986,850],[1000,80],[1128,80]]],[80,0,[[1060,775],[1190,795],[1030,907],[1000,80],[1128,80]]]],"clips":[["near_foot","floor",1000,0,80],["far_foot","floor",1128,0,80],["near_hand","rail",150,0,32]]}
{"most_ankle":9,"last_frame":80,"room":{"seat":{"left":300,"top":450,"is_present":false},"step":{"left":1400,"top":170,"is_present":false},"rail":{"left":1250,"top":950,"is_present":false}},"keys":[[0,0,[[1210,775],[1340,795],[1180,907],[1150,80],[1052,80]]],[7,-4,[[1176,774],[1306,794],[1180,907],[1150,80],[1052,80]]]],"clips":[["near_foot","floor",1150,0,80],["far_foot","floor",1052,0,80]]}
{"most_ankle":12,"last_frame":90,"room":{"seat":{"left":600,"top":450,"is_present":true},"step":{"left":1400,"top":170,"is_present":false},"rail":{"left":1250,"top":950,"is_present":false}},"keys":[[0,2,[[1230,650],[1275,720],[930,545],[1210,80],[1257,80]]],[13,-20,[[1156,653],[1201,722],[930,545],[1210,80],[1257,80]]],[30,20,[[1650,760],[1695,830],[930,545],[1210,80],[1257,80]]],[62,1,[[1559,879],[1604,949],[1086,772],[1210,80],[1257,80]]],[66,0,[[1700,1010],[1745,1080],[1240,907],[1210,80],[1257,80]]],[68,0,[[1575,943],[1737,1067],[1240,907],[1210,80],[1257,80]]],[84,0,[[1270,775],[1400,795],[1240,907],[1210,80],[1240,80]]]],"clips":[["hips","seat",330,0,30],["near_foot","floor",1210,0,90],["far_foot","floor",1257,0,72]]}
{"most_ankle":9,"last_frame":120,"room":{"seat":{"left":300,"top":450,"is_present":false},"step":{"left":1032,"top":89,"is_present":true},"rail":{"left":882,"top":939,"is_present":true}},"keys":[[0,0,[[1000,775],[1130,795],[970,907],[940,80],[970,80]]],[30,4,[[832,694],[1130,795],[980,906],[1020,330],[970,80]]],[44,8,[[832,694],[1130,795],[1040,900],[1132,169],[970,80]]],[59,18,[[1272,964],[1127,782],[1138,882],[1132,169],[874,96]]],[70,24,[[832,694],[1130,795],[1200,870],[1132,169],[940,190]]],[82,34,[[1272,964],[1292,811],[1262,984],[1132,169],[980,332]]],[92,10,[[832,694],[1130,795],[1310,1070],[1132,169],[1010,440]]],[112,0,[[1192,864],[1490,965],[1330,1077],[1132,169],[1162,169]]]],"clips":[["near_hand","rail",390,18,120],["near_foot","floor",940,0,16],["near_foot","step",100,44,120],["far_foot","floor",970,0,50],["far_foot","step",130,112,120]]}
{"most_ankle":29,"last_frame":80,"room":{"seat":{"left":300,"top":450,"is_present":false},"step":{"left":1400,"top":170,"is_present":false},"rail":{"left":1280,"top":1075,"is_present":true}},"keys":[[0,0,[[1090,870],[1190,795],[1030,907],[1100,80],[1163,80]]],[40,38,[[1680,1095],[1695,1070],[820,640],[1100,80],[1163,80]]],[80,0,[[1090,870],[1220,890],[1030,907],[1100,80],[1163,80]]]],"clips":[["near_foot","floor",1100,0,80],["far_foot","floor",1163,0,80],["near_hand","rail",150,0,80],["far_hand","rail",447,47,80]]}
{"most_ankle":27,"last_frame":80,"room":{"seat":{"left":300,"top":450,"is_present":false},"step":{"left":1400,"top":170,"is_present":false},"rail":{"left":1250,"top":950,"is_present":false}},"keys":[[0,0,[[1210,775],[1340,795],[1180,907],[1150,80],[1185,80]]],[8,-1,[[1291,779],[1331,795],[1180,907],[1150,80],[1185,80]]],[39,-11,[[1117,766],[1247,786],[1180,907],[1150,80],[1185,80]]]],"clips":[["near_foot","floor",1150,0,80],["far_foot","floor",1185,0,80]]}
{"most_ankle":37,"last_frame":90,"room":{"seat":{"left":693,"top":315,"is_present":true},"step":{"left":1400,"top":170,"is_present":false},"rail":{"left":1250,"top":950,"is_present":false}},"keys":[[0,2,[[1323,515],[1368,585],[1023,410],[1297,80],[1105,80]]],[30,20,[[1743,625],[1788,695],[1023,410],[1297,80],[1105,80]]],[66,0,[[1700,1010],[1745,1080],[1240,907],[1297,80],[1105,80]]],[69,0,[[1677,982],[1726,997],[1240,907],[1297,80],[1106,89]]],[84,0,[[1270,775],[1400,795],[1240,907],[1297,80],[1105,80]]],[89,0,[[1123,738],[1253,758],[1093,870],[1297,80],[1106,89]]]],"clips":[["hips","seat",330,0,30],["near_foot","floor",1297,0,90],["far_foot","floor",1105,0,90]]}
{"most_ankle":26,"last_frame":120,"room":{"seat":{"left":300,"top":450,"is_present":false},"step":{"left":1200,"top":170,"is_present":true},"rail":{"left":1050,"top":1020,"is_present":true}},"keys":[[0,0,[[1000,775],[1130,795],[970,907],[940,80],[970,80]]],[4,4,[[1181,796],[1161,794],[971,907],[940,80],[970,80]]],[10,1,[[1397,924],[1130,795],[973,907],[940,80],[970,80]]],[30,4,[[1000,775],[1130,795],[980,906],[1020,330],[970,80]]],[44,8,[[1000,775],[1130,795],[1040,900],[1300,250],[970,80]]],[70,24,[[1000,775],[1130,795],[1200,870],[1300,250],[940,190]]],[83,15,[[1440,1045],[1159,887],[1270,997],[1300,250],[1125,399]]],[92,10,[[1000,775],[1130,795],[1310,1070],[1300,250],[1010,440]]],[112,0,[[1360,945],[1490,965],[1330,1077],[1300,250],[1330,250]]]],"clips":[["near_hand","rail",390,18,120],["near_foot","floor",940,0,16],["near_foot","step",100,44,120],["far_foot","floor",970,0,50],["far_foot","step",130,112,120],["far_foot","step",40,105,111],["hips","step",130,115,120]]}
{"most_ankle":27,"last_frame":80,"room":{"seat":{"left":300,"top":450,"is_present":false},"step":{"left":1400,"top":170,"is_present":false},"rail":{"left":1500,"top":928,"is_present":true}},"keys":[[0,0,[[1310,723],[1190,795],[1030,907],[1000,80],[1030,80]]],[40,38,[[1900,948],[1695,1070],[820,640],[1000,80],[1030,80]]],[80,0,[[1310,723],[1190,795],[1030,907],[1000,80],[1030,80]]]],"clips":[["near_foot","floor",1000,0,80],["far_foot","floor",1030,0,80],["near_hand","rail",150,0,34]]}
{"most_ankle":31,"last_frame":80,"room":{"seat":{"left":300,"top":450,"is_present":false},"step":{"left":1400,"top":170,"is_present":false},"rail":{"left":1250,"top":950,"is_present":false}},"keys":[[0,0,[[1210,775],[1340,795],[1180,907],[1119,80],[1180,80]]],[10,-11,[[1105,786],[1247,786],[1180,907],[1119,80],[1180,80]]],[23,-20,[[1013,795],[1172,765],[1180,907],[1119,80],[1180,80]]],[39,0,[[1167,855],[1340,795],[1180,907],[1119,80],[1180,80]]]],"clips":[["near_foot","floor",1119,0,80],["far_foot","floor",1180,0,80]]}
{"most_ankle":29,"last_frame":90,"room":{"seat":{"left":494,"top":562,"is_present":true},"step":{"left":1400,"top":170,"is_present":false},"rail":{"left":1250,"top":950,"is_present":false}},"keys":[[0,2,[[1124,762],[1169,832],[824,657],[1065,80],[1377,80]]],[30,20,[[1544,872],[1589,942],[824,657],[1065,80],[1377,80]]],[66,0,[[1700,1010],[1745,1080],[1240,907],[1065,80],[1377,80]]],[84,0,[[1270,775],[1400,795],[1240,907],[1065,80],[1377,80]]]],"clips":[["hips","seat",330,0,30],["near_foot","floor",1065,0,90],["far_foot","floor",1377,0,90]]}
{"most_ankle":1,"last_frame":120,"room":{"seat":{"left":300,"top":450,"is_present":false},"step":{"left":1367,"top":113,"is_present":true},"rail":{"left":1217,"top":963,"is_present":true}},"keys":[[0,0,[[1000,775],[1130,795],[970,907],[940,80],[970,80]]],[30,4,[[1167,718],[1130,795],[980,906],[1020,330],[970,80]]],[44,8,[[1167,718],[1130,795],[1040,900],[1467,193],[970,80]]],[70,24,[[1167,718],[1130,795],[1200,870],[1467,193],[940,190]]],[92,10,[[1167,718],[1130,795],[1310,1070],[1467,193],[1010,440]]],[112,0,[[1527,888],[1490,965],[1330,1077],[1467,193],[1497,193]]],[114,35,[[1607,988],[1771,876],[1330,1077],[1467,193],[1497,193]]]],"clips":[["near_hand","rail",390,18,120],["near_foot","floor",940,0,16],["near_foot","step",100,44,120],["far_foot","floor",970,0,50],["far_foot","step",130,112,120]]}
{"most_ankle":40,"last_frame":80,"room":{"seat":{"left":300,"top":450,"is_present":false},"step":{"left":1400,"top":170,"is_present":false},"rail":{"left":1243,"top":1035,"is_present":true}},"keys":[[0,0,[[1053,830],[1190,795],[1030,907],[1000,80],[1030,80]]],[9,-19,[[1374,1070],[1140,758],[1022,844],[1000,80],[1030,80]]],[10,-20,[[1393,1060],[1111,778],[997,865],[1000,80],[1030,80]]],[40,38,[[1643,1055],[1695,1070],[820,640],[1000,80],[1030,80]]],[80,0,[[1053,830],[1183,850],[1030,907],[1000,80],[1030,80]]]],"clips":[["near_foot","floor",1000,0,80],["far_foot","floor",1030,0,80],["near_hand","rail",150,0,80],["far_hand","rail",449,46,80]]}
{"most_ankle":17,"last_frame":80,"room":{"seat":{"left":300,"top":450,"is_present":false},"step":{"left":1400,"top":170,"is_present":false},"rail":{"left":1250,"top":950,"is_present":false}},"keys":[[0,0,[[1210,775],[1340,795],[1180,907],[1150,80],[1180,80]]],[32,0,[[1210,775],[1243,771],[1180,907],[1150,80],[1180,80]]]],"clips":[["near_foot","floor",1150,0,15],["far_foot","floor",1180,0,80],["near_foot","floor",1150,44,80]]}
{"most_ankle":35,"last_frame":90,"room":{"seat":{"left":576,"top":596,"is_present":true},"step":{"left":1400,"top":170,"is_present":false},"rail":{"left":1250,"top":950,"is_present":false}},"keys":[[0,2,[[1206,796],[1251,866],[906,691],[1210,80],[1240,80]]],[8,5,[[1142,800],[1325,874],[906,691],[1210,80],[1240,80]]],[9,-2,[[1084,802],[1267,876],[906,691],[1210,80],[1240,80]]],[30,20,[[1650,760],[1695,830],[930,545],[1210,80],[1240,80]]],[66,0,[[1700,1010],[1745,1080],[1240,907],[1210,80],[1240,80]]],[84,0,[[1270,775],[1400,795],[1240,907],[1210,80],[1240,80]]]],"clips":[["hips","seat",330,0,29],["near_foot","floor",1210,0,73],["far_foot","floor",1240,0,90]]}
{"most_ankle":36,"last_frame":120,"room":{"seat":{"left":300,"top":450,"is_present":false},"step":{"left":1372,"top":50,"is_present":true},"rail":{"left":1222,"top":879,"is_present":true}},"keys":[[0,0,[[1000,775],[1130,795],[970,907],[940,80],[970,80]]],[6,3,[[1143,784],[1152,794],[971,907],[940,80],[970,80]]],[30,4,[[1172,634],[1130,795],[980,906],[1020,330],[970,80]]],[36,6,[[1612,904],[1014,762],[1004,904],[1130,299],[970,80]]],[44,8,[[1172,634],[1130,795],[1040,900],[1472,130],[970,80]]],[55,14,[[1612,904],[1260,735],[1102,888],[1472,130],[965,97]]],[70,24,[[1172,634],[1130,795],[1200,870],[1472,130],[940,190]]],[92,10,[[1172,634],[1130,795],[1310,1070],[1472,130],[1010,440]]],[112,0,[[1532,804],[1490,965],[1330,1077],[1472,130],[1502,130]]]],"clips":[["near_hand","rail",390,18,120],["near_foot","floor",940,0,16],["near_foot","step",100,44,120],["far_foot","floor",970,0,50],["far_foot","step",130,112,120]]}
{"most_ankle":9,"last_frame":80,"room":{"seat":{"left":300,"top":450,"is_present":false},"step":{"left":1400,"top":170,"is_present":false},"rail":{"left":1250,"top":980,"is_present":true}},"keys":[[0,0,[[1011,775],[1190,795],[1030,907],[1000,80],[1030,80]]],[39,38,[[1351,1005],[1601,925],[820,640],[1000,80],[1030,80]]],[40,38,[[1601,1000],[1695,1070],[820,640],[1000,80],[1030,80]]],[78,0,[[1351,1005],[1194,795],[1028,905],[1000,80],[1055,127]]],[80,0,[[1011,775],[1190,795],[1030,907],[1000,80],[1030,80]]]],"clips":[["near_foot","floor",1000,0,80],["far_foot","floor",1030,0,67],["near_hand","rail",101,0,80],["far_foot","floor",1047,74,80]]}
{"most_ankle":12,"last_frame":80,"room":{"seat":{"left":300,"top":450,"is_present":false},"step":{"left":1400,"top":170,"is_present":false},"rail":{"left":1250,"top":950,"is_present":false}},"keys":[[0,0,[[1210,775],[1340,795],[1180,907],[905,80],[1180,80]]],[14,22,[[1394,171],[1524,191],[1180,339],[898,23],[1180,21]]]],"clips":[["near_foot","floor",905,0,80],["far_foot","floor",1180,0,80],["hips","floor",1164,22,80]]}
{"most_ankle":8,"last_frame":90,"room":{"seat":{"left":600,"top":450,"is_present":true},"step":{"left":1400,"top":170,"is_present":false},"rail":{"left":1250,"top":950,"is_present":false}},"keys":[[0,2,[[1230,650],[1275,720],[930,545],[1368,80],[1240,80]]],[30,20,[[1650,760],[1695,830],[930,545],[1368,80],[1240,80]]],[38,7,[[1729,843],[1774,912],[1133,634],[1368,80],[1240,80]]],[48,-12,[[1494,885],[1539,955],[1085,726],[1368,80],[1240,80]]],[66,0,[[1700,1010],[1745,1080],[1240,907],[1368,80],[1240,80]]],[84,0,[[1270,775],[1400,795],[1240,907],[1368,80],[1240,80]]]],"clips":[["hips","seat",330,0,30],["near_foot","floor",1368,0,90],["far_foot","floor",1240,0,90]]}
{"most_ankle":29,"last_frame":120,"room":{"seat":{"left":300,"top":450,"is_present":false},"step":{"left":1236,"top":227,"is_present":true},"rail":{"left":1086,"top":1077,"is_present":true}},"keys":[[0,0,[[1000,775],[1130,795],[970,907],[940,80],[970,80]]],[30,4,[[1036,832],[1130,795],[980,906],[1020,330],[970,80]]],[42,8,[[1476,1102],[1264,669],[1169,775],[1318,308],[970,80]]],[44,8,[[1036,832],[1130,795],[1040,900],[1336,307],[970,80]]],[70,24,[[1036,832],[1130,795],[1200,870],[1336,307],[940,190]]],[81,17,[[1476,1102],[1081,896],[1255,970],[1336,307],[975,315]]],[92,10,[[1036,832],[1130,795],[1310,1070],[1336,307],[1010,440]]],[93,-9,[[1476,1102],[1028,959],[1310,1070],[1336,307],[1013,439]]],[112,0,[[1396,1002],[1490,965],[1330,1077],[1336,307],[1366,307]]]],"clips":[["near_hand","rail",390,18,120],["near_foot","floor",940,0,16],["near_foot","step",100,44,120],["far_foot","floor",970,0,50],["far_foot","step",130,112,120]]}
{"most_ankle":3,"last_frame":80,"room":{"seat":{"left":300,"top":450,"is_present":false},"step":{"left":1400,"top":170,"is_present":false},"rail":{"left":1250,"top":980,"is_present":true}},"keys":[[0,0,[[1060,775],[1190,795],[1030,907],[1000,80],[944,80]]],[40,38,[[1650,1000],[1695,1070],[820,640],[1000,80],[944,80]]],[59,20,[[1400,1005],[1442,1048],[917,763],[1000,80],[944,80]]],[80,0,[[1060,775],[1190,795],[1030,907],[1000,80],[944,80]]]],"clips":[["far_foot","floor",944,0,80],["near_hand","rail",150,0,80]]}
{"most_ankle":29,"last_frame":80,"room":{"seat":{"left":300,"top":450,"is_present":false},"step":{"left":1400,"top":170,"is_present":false},"rail":{"left":1250,"top":950,"is_present":false}},"keys":[[0,0,[[1210,775],[1340,795],[1180,907],[1237,80],[1105,80]]],[52,0,[[1225,697],[1355,717],[1195,829],[1237,80],[1105,80]]],[60,26,[[1440,647],[1570,667],[1195,829],[1237,80],[1105,80]]]],"clips":[["near_foot","floor",1237,0,80],["far_foot","floor",1105,0,80]]}
{"most_ankle":25,"last_frame":90,"room":{"seat":{"left":600,"top":450,"is_present":true},"step":{"left":1400,"top":170,"is_present":false},"rail":{"left":1250,"top":950,"is_present":false}},"keys":[[0,2,[[1230,650],[1275,720],[930,545],[1210,80],[1270,80]]],[10,7,[[1345,664],[1327,647],[930,545],[1210,80],[1270,80]]],[30,20,[[1650,760],[1695,830],[930,545],[1210,80],[1270,80]]],[39,-1,[[1510,823],[1040,475],[978,602],[1210,80],[1270,80]]],[66,0,[[1700,1010],[1745,1080],[1240,907],[1210,80],[1270,80]]],[84,0,[[1270,775],[1400,795],[1240,907],[1210,80],[1270,80]]]],"clips":[["hips","seat",330,0,30],["near_foot","floor",1210,0,35],["far_foot","floor",1270,0,90],["far_hand","seat",440,34,90]]}
{"most_ankle":13,"last_frame":120,"room":{"seat":{"left":300,"top":450,"is_present":false},"step":{"left":1322,"top":300,"is_present":true},"rail":{"left":1172,"top":1166,"is_present":true}},"keys":[[0,0,[[1000,775],[1130,795],[970,907],[940,80],[970,80]]],[30,4,[[1258,921],[1130,795],[980,906],[1020,330],[970,80]]],[44,8,[[1258,921],[1130,795],[1040,900],[1422,380],[970,80]]],[60,-17,[[982,864],[826,788],[1147,880],[1422,380],[955,135]]],[70,24,[[1258,921],[1130,795],[1200,870],[1422,380],[940,190]]],[92,10,[[1258,921],[1130,795],[1310,1070],[1422,380],[1010,440]]],[112,0,[[1618,1091],[1612,1095],[1452,1207],[1422,380],[1452,380]]]],"clips":[["near_hand","rail",526,18,22],["near_foot","floor",940,0,16],["near_foot","step",100,44,120],["far_foot","floor",970,0,50],["far_foot","step",130,112,120],["hips","step",127,107,120]]}
{"most_ankle":29,"last_frame":80,"room":{"seat":{"left":300,"top":450,"is_present":false},"step":{"left":1400,"top":170,"is_present":false},"rail":{"left":1342,"top":1035,"is_present":true}},"keys":[[0,0,[[1152,830],[1190,795],[1030,907],[1000,80],[1017,80]]],[9,-3,[[1492,1060],[1239,804],[1003,873],[1000,80],[1017,80]]],[40,38,[[1742,1055],[1695,1070],[820,640],[1000,80],[1017,80]]],[80,0,[[1152,830],[1190,795],[1030,907],[1000,80],[1030,80]]]],"clips":[["near_foot","floor",1000,0,80],["far_foot","floor",1017,0,64],["near_hand","rail",150,0,80]]}
{"most_ankle":13,"last_frame":80,"room":{"seat":{"left":300,"top":450,"is_present":false},"step":{"left":1400,"top":170,"is_present":false},"rail":{"left":1250,"top":950,"is_present":false}},"keys":[[0,0,[[1210,775],[1340,795],[1180,907],[1150,80],[1180,80]]],[7,12,[[1312,764],[1325,768],[1180,907],[1150,80],[1180,80]]],[16,30,[[1455,709],[1585,729],[1180,907],[1150,80],[1180,80]]]],"clips":[["near_foot","floor",1150,0,80],["far_foot","floor",1180,0,80]]}
{"most_ankle":27,"last_frame":90,"room":{"seat":{"left":450,"top":396,"is_present":true},"step":{"left":1400,"top":170,"is_present":false},"rail":{"left":1250,"top":950,"is_present":false}},"keys":[[0,2,[[1080,596],[1125,666],[780,491],[1340,80],[1240,80]]],[30,20,[[1500,706],[1545,776],[780,491],[1340,80],[1240,80]]],[60,1,[[1692,1013],[1737,1082],[1215,900],[1340,80],[1240,80]]],[66,0,[[1700,1010],[1745,1080],[1240,907],[1340,80],[1240,80]]],[84,0,[[1270,775],[1400,795],[1240,907],[1340,80],[1240,80]]]],"clips":[["hips","seat",330,0,30],["near_foot","floor",1340,0,90],["far_foot","floor",1240,0,90]]}
{"most_ankle":4,"last_frame":120,"room":{"seat":{"left":300,"top":450,"is_present":false},"step":{"left":1200,"top":170,"is_present":true},"rail":{"left":1050,"top":1020,"is_present":true}},"keys":[[0,0,[[1000,775],[1130,795],[970,907],[940,80],[970,80]]],[4,-20,[[897,759],[960,765],[970,907],[940,80],[970,80]]],[30,4,[[1000,775],[1130,795],[980,906],[1020,330],[970,80]]],[35,5,[[1440,1045],[1056,935],[997,904],[1102,307],[970,80]]],[44,8,[[1000,775],[1130,795],[1040,900],[1300,250],[970,80]]],[70,24,[[1000,775],[1130,795],[1200,870],[1300,250],[940,190]]],[91,10,[[1440,1045],[1185,959],[1309,1069],[1404,257],[1010,438]]],[92,10,[[1000,775],[1130,795],[1310,1070],[1300,250],[1010,440]]],[112,0,[[1360,945],[1490,965],[1330,1077],[1300,250],[1330,250]]]],"clips":[["near_hand","rail",390,18,102],["near_foot","floor",940,0,16],["near_foot","step",100,44,62],["far_foot","floor",970,0,50],["far_foot","step",130,112,120]]}
{"most_ankle":3,"last_frame":80,"room":{"seat":{"left":300,"top":450,"is_present":false},"step":{"left":1400,"top":170,"is_present":false},"rail":{"left":1180,"top":1028,"is_present":true}},"keys":[[0,0,[[990,823],[1190,795],[1030,907],[858,80],[1030,80]]],[40,38,[[1580,1048],[1695,1070],[820,640],[858,80],[1030,80]]],[80,0,[[990,823],[1190,795],[1030,907],[858,80],[1030,80]]]],"clips":[["near_foot","floor",858,0,80],["far_foot","floor",1030,0,80],["near_hand","rail",150,0,80],["hips","floor",902,57,80]]}
{"most_ankle":1,"last_frame":80,"room":{"seat":{"left":300,"top":450,"is_present":false},"step":{"left":1400,"top":170,"is_present":false},"rail":{"left":1250,"top":950,"is_present":false}},"keys":[[0,0,[[1210,775],[1340,795],[1180,907],[1127,80],[1103,80]]],[39,8,[[1278,770],[1408,790],[1180,907],[1127,80],[1103,80]]],[77,8,[[1350,903],[1408,790],[1180,907],[1127,80],[1103,80]]]],"clips":[["near_foot","floor",1127,0,80],["far_foot","floor",1103,0,80]]}
{"most_ankle":2,"last_frame":90,"room":{"seat":{"left":600,"top":450,"is_present":true},"step":{"left":1400,"top":170,"is_present":false},"rail":{"left":1250,"top":950,"is_present":false}},"keys":[[0,2,[[1230,650],[1275,720],[930,545],[1210,80],[1240,80]]],[4,3,[[1163,636],[1297,721],[930,545],[1210,80],[1240,80]]],[30,20,[[1650,760],[1695,830],[930,545],[1210,80],[1240,80]]],[31,20,[[1622,850],[1040,475],[902,636],[1210,80],[1240,80]]],[66,0,[[1700,1010],[1745,1080],[1240,907],[1210,80],[1240,80]]],[84,0,[[1270,775],[1400,795],[1240,907],[1210,80],[1240,80]]]],"clips":[["hips","seat",330,0,30],["near_foot","floor",1210,0,90],["far_foot","floor",1240,0,49],["far_hand","seat",440,9,90]]}
{"most_ankle":29,"last_frame":120,"room":{"seat":{"left":300,"top":450,"is_present":false},"step":{"left":1200,"top":170,"is_present":true},"rail":{"left":1050,"top":1020,"is_present":true}},"keys":[[0,0,[[1000,775],[1130,795],[970,907],[940,80],[970,80]]],[30,4,[[1000,775],[1130,795],[980,906],[1020,330],[970,80]]],[37,6,[[1440,1045],[1057,762],[1010,903],[1160,290],[970,80]]],[44,8,[[1000,775],[1130,795],[1040,900],[1300,250],[970,80]]],[70,24,[[1000,775],[1130,795],[1200,870],[1300,250],[940,190]]],[92,10,[[1000,775],[1130,795],[1310,1070],[1300,250],[1010,440]]],[112,0,[[1360,945],[1490,965],[1330,1077],[1300,250],[1330,250]]]],"clips":[["near_hand","rail",390,18,120],["near_foot","floor",940,0,11],["near_foot","step",100,44,89],["far_foot","floor",970,0,50],["far_foot","step",130,112,120],["far_hand","rail",267,101,120]]}
{"most_ankle":3,"last_frame":80,"room":{"seat":{"left":300,"top":450,"is_present":false},"step":{"left":1400,"top":170,"is_present":false},"rail":{"left":1281,"top":924,"is_present":true}},"keys":[[0,0,[[1091,719],[1190,795],[1030,907],[1128,80],[1055,80]]],[40,38,[[1681,944],[1695,1070],[820,640],[1128,80],[1055,80]]],[80,0,[[1091,719],[1190,795],[1030,907],[1128,80],[1055,80]]]],"clips":[["near_foot","floor",1128,0,80],["far_foot","floor",1055,0,80],["near_hand","rail",150,0,80]]}
{"most_ankle":23,"last_frame":80,"room":{"seat":{"left":300,"top":450,"is_present":false},"step":{"left":1400,"top":170,"is_present":false},"rail":{"left":1250,"top":950,"is_present":false}},"keys":[[0,0,[[1210,775],[1340,795],[1180,907],[1150,80],[1180,80]]],[14,0,[[1278,792],[1340,795],[1180,907],[1150,80],[1180,80]]],[62,33,[[1461,690],[1607,716],[1180,907],[1150,80],[1180,80]]]],"clips":[["near_foot","floor",1150,0,76],["far_foot","floor",1180,0,80],["near_hand","floor",1210,65,80]]}
{"most_ankle":33,"last_frame":90,"room":{"seat":{"left":600,"top":450,"is_present":true},"step":{"left":1400,"top":170,"is_present":false},"rail":{"left":1250,"top":950,"is_present":false}},"keys":[[0,2,[[1230,650],[1275,720],[930,545],[1274,80],[1191,80]]],[18,-2,[[1375,719],[1419,788],[930,545],[1274,80],[1191,80]]],[30,20,[[1650,760],[1695,830],[930,545],[1274,80],[1191,80]]],[48,10,[[1681,889],[1731,923],[1085,726],[1274,80],[1191,80]]],[66,0,[[1700,1010],[1745,1080],[1240,907],[1274,80],[1191,80]]],[71,0,[[1554,940],[1616,1009],[1157,907],[1274,80],[1191,80]]],[84,0,[[1270,775],[1400,795],[1240,907],[1274,80],[1191,80]]]],"clips":[["hips","seat",330,0,30],["near_foot","floor",1274,0,90],["far_foot","floor",1191,0,90]]}
{"most_ankle":5,"last_frame":120,"room":{"seat":{"left":300,"top":450,"is_present":false},"step":{"left":1038,"top":50,"is_present":true},"rail":{"left":888,"top":762,"is_present":true}},"keys":[[0,0,[[1037,771],[1130,795],[970,907],[940,80],[970,80]]],[30,4,[[838,517],[1130,795],[980,906],[1020,330],[970,80]]],[44,8,[[838,517],[1130,795],[1040,900],[1138,130],[970,80]]],[49,10,[[1278,787],[1084,768],[1006,875],[1138,130],[970,80]]],[70,24,[[838,517],[1130,795],[1200,870],[1138,130],[940,190]]],[92,10,[[838,517],[1130,795],[1310,1070],[1138,130],[1010,440]]],[112,0,[[1198,687],[1490,965],[1330,1077],[1138,130],[1168,130]]]],"clips":[["near_hand","rail",390,18,120],["near_foot","floor",940,0,16],["near_foot","step",100,44,120],["far_foot","floor",970,0,50],["far_foot","step",130,112,120]]}
{"most_ankle":28,"last_frame":80,"room":{"seat":{"left":300,"top":450,"is_present":false},"step":{"left":1400,"top":170,"is_present":false},"rail":{"left":1250,"top":980,"is_present":true}},"keys":[[0,0,[[941,775],[1190,795],[1030,907],[1000,80],[1069,80]]],[31,34,[[1281,1005],[1699,1020],[847,674],[1000,80],[1069,80]]],[40,38,[[1531,1000],[1695,1070],[820,640],[1000,80],[1069,80]]],[49,33,[[1281,1005],[1744,1070],[847,674],[1000,80],[1069,80]]],[80,0,[[941,775],[1190,795],[1030,907],[1000,80],[1069,80]]]],"clips":[["near_foot","floor",1000,0,80],["far_foot","floor",1069,0,80],["near_hand","rail",31,0,80]]}
{"most_ankle":15,"last_frame":80,"room":{"seat":{"left":300,"top":450,"is_present":false},"step":{"left":1400,"top":170,"is_present":false},"rail":{"left":1250,"top":950,"is_present":false}},"keys":[[0,0,[[1210,775],[1340,795],[1180,907],[1150,80],[1180,80]]],[4,0,[[1120,923],[1339,795],[1180,907],[1150,80],[1180,80]]],[45,-7,[[1150,771],[1232,794],[1180,907],[1150,80],[1180,80]]],[52,-7,[[1150,771],[1280,791],[1180,907],[1150,80],[1180,80]]],[71,-7,[[1150,771],[1337,803],[1180,907],[1150,80],[1180,80]]]],"clips":[["near_foot","floor",1150,0,80],["far_foot","floor",1180,0,80]]}
{"most_ankle":39,"last_frame":90,"room":{"seat":{"left":737,"top":600,"is_present":true},"step":{"left":1400,"top":170,"is_present":false},"rail":{"left":1250,"top":950,"is_present":false}},"keys":[[0,2,[[1367,800],[1412,870],[1067,695],[1201,80],[1240,80]]],[30,20,[[1787,910],[1832,980],[1067,695],[1201,80],[1240,80]]],[66,0,[[1700,1010],[1745,1080],[1240,907],[1201,80],[1240,80]]],[84,0,[[1270,775],[1400,795],[1240,907],[1201,80],[1240,80]]]],"clips":[["hips","seat",330,0,30],["near_foot","floor",1201,0,90],["far_foot","floor",1240,0,90]]}
{"most_ankle":27,"last_frame":120,"room":{"seat":{"left":300,"top":450,"is_present":false},"step":{"left":1322,"top":239,"is_present":true},"rail":{"left":1172,"top":1089,"is_present":true}},"keys":[[0,0,[[1000,775],[1130,795],[970,907],[940,80],[970,80]]],[30,4,[[1122,844],[1130,795],[980,906],[1020,330],[970,80]]],[44,8,[[1122,844],[1130,795],[1040,900],[1331,319],[970,80]]],[70,24,[[1122,844],[1130,795],[1200,870],[1331,319],[940,190]]],[92,10,[[1122,844],[1130,795],[1310,1070],[1331,319],[1010,440]]],[98,17,[[1562,1114],[1327,925],[1314,1072],[1331,319],[1064,282]]],[112,0,[[1482,1014],[1490,965],[1330,1077],[1331,319],[1452,319]]]],"clips":[["near_hand","rail",390,18,120],["near_foot","floor",940,0,16],["near_foot","step",9,44,120],["far_foot","floor",970,0,50],["far_foot","step",130,112,120],["far_foot","floor",1001,87,111]]}
{"most_ankle":7,"last_frame":80,"room":{"seat":{"left":300,"top":450,"is_present":false},"step":{"left":1400,"top":170,"is_present":false},"rail":{"left":1250,"top":980,"is_present":true}},"keys":[[0,0,[[1293,775],[1190,795],[1030,907],[1000,80],[1030,80]]],[2,15,[[1633,1005],[1321,778],[1028,905],[1000,80],[1030,80]]],[40,38,[[1883,1000],[1695,1070],[820,640],[1000,80],[1030,80]]],[74,-6,[[1633,1005],[1175,794],[1017,891],[1000,80],[1030,80]]],[80,0,[[1293,775],[1190,795],[1030,907],[1000,80],[1030,80]]]],"clips":[["near_foot","floor",1000,0,80],["far_foot","floor",1030,0,80],["near_hand","rail",383,0,80]]}
{"most_ankle":13,"last_frame":80,"room":{"seat":{"left":300,"top":450,"is_present":false},"step":{"left":1400,"top":170,"is_present":false},"rail":{"left":1250,"top":950,"is_present":false}},"keys":[[0,0,[[1210,775],[1340,795],[1180,907],[1218,80],[1180,80]]],[62,0,[[1067,695],[1197,715],[1037,827],[1218,80],[1180,80]]]],"clips":[["near_foot","floor",1218,0,80],["far_foot","floor",1180,0,80]]}
{"most_ankle":20,"last_frame":90,"room":{"seat":{"left":665,"top":565,"is_present":true},"step":{"left":1400,"top":170,"is_present":false},"rail":{"left":1250,"top":950,"is_present":false}},"keys":[[0,2,[[1295,765],[1340,835],[995,660],[1210,80],[1240,80]]],[17,32,[[1704,752],[1748,821],[995,660],[1210,80],[1240,80]]],[30,20,[[1715,875],[1760,945],[995,660],[1210,80],[1240,80]]],[43,1,[[1560,853],[1605,922],[1022,653],[1210,80],[1240,80]]],[66,0,[[1700,1010],[1745,1080],[1240,907],[1210,80],[1240,80]]],[77,-3,[[1410,813],[1515,861],[1240,907],[1210,80],[1240,80]]],[84,0,[[1270,775],[1400,795],[1240,907],[1210,80],[1240,80]]]],"clips":[["hips","seat",330,0,30],["near_foot","floor",1210,0,90],["far_foot","floor",1240,0,90]]}
{"most_ankle":39,"last_frame":120,"room":{"seat":{"left":300,"top":450,"is_present":false},"step":{"left":1314,"top":80,"is_present":true},"rail":{"left":1164,"top":930,"is_present":true}},"keys":[[0,0,[[1000,775],[1130,795],[970,907],[940,80],[970,80]]],[30,4,[[1038,685],[1130,795],[980,906],[1020,330],[970,80]]],[44,8,[[1038,685],[1130,795],[1040,900],[1414,160],[970,80]]],[49,-20,[[1478,955],[870,766],[1066,895],[1414,160],[965,98]]],[57,18,[[1478,955],[1143,776],[1120,885],[1414,160],[955,135]]],[70,24,[[1038,685],[1130,795],[1200,870],[1414,160],[940,190]]],[92,10,[[1038,685],[1130,795],[1310,1070],[1414,160],[1010,440]]],[112,0,[[1398,855],[1490,965],[1330,1077],[1414,160],[1444,160]]]],"clips":[["near_hand","rail",314,18,120],["near_foot","floor",940,0,16],["near_foot","step",100,44,120],["far_foot","floor",970,0,9],["far_foot","step",130,112,120]]}
{"most_ankle":12,"last_frame":80,"room":{"seat":{"left":300,"top":450,"is_present":false},"step":{"left":1400,"top":170,"is_present":false},"rail":{"left":1250,"top":980,"is_present":true}},"keys":[[0,0,[[1060,775],[1190,795],[1030,907],[1000,80],[1008,80]]],[9,5,[[1400,1005],[1347,838],[1042,908],[1000,80],[1008,80]]],[13,7,[[1400,1005],[1276,831],[924,886],[1000,80],[1008,80]]],[14,7,[[1400,1005],[1181,830],[826,884],[1000,80],[1008,80]]],[40,38,[[1650,1000],[1695,1070],[820,640],[1000,80],[1008,80]]],[80,0,[[1060,775],[1190,795],[1030,907],[1000,80],[1008,80]]]],"clips":[["near_foot","floor",1000,0,80],["far_foot","floor",1008,0,80],["near_hand","rail",150,0,80],["far_hand","rail",443,43,80]]}
{"most_ankle":15,"last_frame":80,"room":{"seat":{"left":300,"top":450,"is_present":false},"step":{"left":1400,"top":170,"is_present":false},"rail":{"left":1250,"top":950,"is_present":false}},"keys":[[0,0,[[1210,775],[1340,795],[1180,907],[1150,80],[1180,80]]],[6,0,[[1290,807],[1340,795],[1180,907],[1150,80],[1180,80]]],[61,20,[[1458,-35],[1508,-47],[1180,95],[896,-46],[1180,-223]]]],"clips":[["near_foot","floor",1150,0,80],["far_foot","floor",1180,0,31],["hips","floor",1180,27,80]]}
{"most_ankle":21,"last_frame":90,"room":{"seat":{"left":600,"top":450,"is_present":true},"step":{"left":1400,"top":170,"is_present":false},"rail":{"left":1250,"top":950,"is_present":false}},"keys":[[0,2,[[1230,650],[1275,720],[930,545],[1210,80],[1239,80]]],[30,20,[[1650,760],[1695,830],[930,545],[1210,80],[1239,80]]],[59,2,[[1824,940],[1869,1009],[1336,824],[1210,80],[1239,80]]],[66,0,[[1700,1010],[1745,1080],[1240,907],[1210,80],[1239,80]]],[84,0,[[1270,775],[1400,795],[1240,907],[1210,80],[1239,80]]],[87,0,[[1364,813],[1400,795],[1240,907],[1210,80],[1239,80]]]],"clips":[["hips","seat",330,0,30],["near_foot","floor",1210,0,90],["far_foot","floor",1239,0,90]]}
{"most_ankle":10,"last_frame":120,"room":{"seat":{"left":300,"top":450,"is_present":false},"step":{"left":1200,"top":170,"is_present":true},"rail":{"left":1050,"top":1020,"is_present":true}},"keys":[[0,0,[[1000,775],[1130,795],[970,907],[940,80],[970,80]]],[30,4,[[1000,775],[1130,795],[980,906],[1020,330],[970,80]]],[44,8,[[1000,775],[1130,795],[1040,900],[1362,250],[970,80]]],[70,24,[[1000,775],[1130,795],[1200,870],[1362,250],[940,190]]],[83,-20,[[1440,1045],[864,874],[1270,997],[1362,250],[984,349]]],[85,-20,[[1440,1045],[873,882],[1275,1006],[1362,250],[987,360]]],[92,10,[[1000,775],[1130,795],[1310,1070],[1362,250],[1010,440]]],[112,0,[[1360,945],[1490,965],[1330,1077],[1362,250],[1330,250]]]],"clips":[["near_hand","rail",390,18,111],["near_foot","floor",940,0,16],["near_foot","step",162,44,120],["far_foot","floor",970,0,50],["far_foot","step",130,112,120]]}
{"most_ankle":19,"last_frame":80,"room":{"seat":{"left":300,"top":450,"is_present":false},"step":{"left":1400,"top":170,"is_present":false},"rail":{"left":1250,"top":980,"is_present":true}},"keys":[[0,0,[[1025,775],[1190,795],[1030,907],[1000,80],[909,80]]],[40,38,[[1615,1000],[1695,1070],[820,640],[1000,80],[909,80]]],[56,25,[[1329,1100],[1591,1007],[842,800],[1000,80],[909,80]]],[80,0,[[1025,775],[1190,795],[1030,907],[1000,80],[909,80]]]],"clips":[["near_foot","floor",1000,0,80],["far_foot","floor",909,0,80],["near_hand","rail",115,0,48]]}
{"most_ankle":28,"last_frame":80,"room":{"seat":{"left":300,"top":450,"is_present":false},"step":{"left":1400,"top":170,"is_present":false},"rail":{"left":1250,"top":950,"is_present":false}},"keys":[[0,0,[[1210,775],[1340,795],[1180,907],[1150,80],[1159,80]]],[28,0,[[1193,871],[1340,795],[1180,907],[1150,80],[1159,80]]],[51,19,[[1353,844],[1500,768],[1180,907],[1150,80],[1159,80]]]],"clips":[["near_foot","floor",1150,0,80],["far_foot","floor",1159,0,80]]}
