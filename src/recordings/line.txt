0 S R R R
1659 S R1667 R1663 R1658
2078 S R2082 R2078 R2078
1987 S R1993 R1992 R1988
1791 S R1798 R1795 R1791
1689 S R1672 R1680 R1688
1656 S R1657 R1656 R1655
1669 S R1668 R1668 R1669
1663 S R1673 R1669 R1665
1658 S R1649 R1653 R1658
2371 R2104 S216,0,1 R2370 R2370
1651 R1531,128 S R1654 R1650
1650 R1410,109 S R1638 R1651
1657 R1554,109 S R1656 R1657
1691 R1520,125 S R1656 R1691
1724 R1619,147 S R1758 R1724
1719 R1624,98 R1566 S154,0,1 R1720
1691 R1610,95 R1692 S R1690
1672 R1590,83 R1676 S R1673
1643 R1567,78 R1642 S R1643
1640 R1549,76 R1641 S R1640
2348 R463,1164 R2342 S R2347
1678 R1578,823 R1679 S R1678
1665 S434,75,1 R1667 S R1665
1683 S R1685 S R1685
1665 S R1666 S R1664
1631 S R1630 S R1630
1612 S R1613 R1332 R1614
1597 S R1599 R1597 R1596
1581 S R1580 R1581 R1581
1566 S R1564 R1563 R1565
1549 S R1551 R1552 R1550
1542 S R1542 R1542 R1541
1549 S R1550 R1549 R1549
1537 S R1535 R1536 R1538
1541 S R1540 R1541 R1540
1534 S R1537 R1536 R1535
1519 S R1519 R1519 R1519
1514 S R1503 R1512 R1513
1502 S R1513 R1505 R1503
1494 R353,14 S1105,0,1 R1482 R1494
1480 R1417,76 S R1491 R1478
1462 R1405,58 S R1460 R1464
1462 R1394,56 S R1464 R1462
1462 R1380,82 S R1461 R1461
1447 R1374,74 S R1448 R1447
1471 R1377,78 S R1416 R1472
1448 R1363,100 R1442 S63,0,1 R1447
1460 R1374,77 R1459 S R1461
1441 R1374,90 R1440 S R1441
1435 R1373,59 R1437 S R1434
1436 R1361,57 R1415 S R1437
1418 R1363,81 R1439 S R1418
1401 R1340,57 R1400 S R1400
1401 R1348,52 R1366 S R1401
1417 S541,45,1 R1414 S R1418
1412 S R1414 S R1411
1413 S R1412 S R1414
1407 S R1408 S R1408
1411 S R1411 S R1410
1393 S R1393 S R1375
1396 S R1394 R1305 R1414
1380 S R1383 R1384 R1379
1398 S R1396 R1395 R1399
1399 S R1397 R1400 R1398
1407 S R1396 R1394 R1404
1392 S R1404 R1405 R1396
1402 S R1400 R1400 R1401
1391 S R1392 R1392 R1392
1395 S R1398 R1396 R1396
1402 S R1401 R1403 R1401
1405 S R1406 R1405 R1404
1396 S R1395 R1395 R1398
1402 S R1401 R1402 R1401
1401 S R1403 R1401 R1401
2891 R2102 S737,0,1 R2890 R2891
1364 R1284,104 S R1365 R1363
1358 R1296,65 S R1361 R1359
1390 R1294,66 S R1360 R1390
1374 R1293,96 S R1399 R1374
1390 R1292,83 S R1393 R1390
1371 R1288,102 R431 S938,0,1 R1371
1358 R1296,74 R1361 S R1358
1356 R1297,60 R1357 S R1355
1355 R1296,60 R1354 S R1355
1345 R1284,57 R1344 S R1346
1346 R1281,64 R1342 S R1344
1343 R1279,66 R1347 S R1344
1339 R1284,59 R1339 S R1339
1340 R1261,65 R1338 S R1341
1354 S60,60,1 R1353 S R1353
1352 S R1352 S R1353
1351 S R1354 S R1351
1374 S R1370 S R1373
1368 S R1372 S R1368
1357 S R1356 S R1357
1364 S R1363 R815 R1364
1346 S R1347 R1345 R1346
1340 S R1340 R1339 R1341
1335 S R1334 R1335 R1334
1341 S R1341 R1342 R1342
1350 S R1349 R1349 R1350
1329 S R1331 R1331 R1328
1350 S R1347 R1348 R1351
1356 S R1352 R1313 R1355
1437 S R1440 R1406 R1438
1373 S R1374 R1375 R1372
1367 S R1370 R1251 R1367
1356 S R1356 R1248 R1357
1352 S R1353 R1297 R1352
1394 S R1352 R1351 R1393
2509 R2103 S424,0,1 R2551 R2508
1344 R1276,76 S R1343 R1345
1327 R1268,61 S R1328 R1328
1334 R1262,67 S R1334 R1334
1338 R1260,72 S R1336 R1337
1333 R1265,74 S R1337 R1334
1337 R1262,72 S R1334 R1337
1334 R1258,79 R1180 S138,0,1 R1334
1334 R1248,86 R1332 S R1332
1330 R1263,71 R1332 S R1332
1326 R1265,62 R1327 S R1326
1325 R1268,58 R1324 S R1324
1309 R1252,58 R1311 S R1309
1311 R1252,58 R1309 S R1311
1310 R1253,58 R1310 S R1309
1328 S374,44,1 R1326 S R1329
1333 S R1335 S R1333
1325 S R1325 S R1326
1347 S R1345 S R1346
1330 S R1332 S R1330
1316 S R1317 S R1317
1315 S R1315 R185 R1314
1316 S R1317 R1316 R1317
1275 S R1274 R1275 R1274
1312 S R1312 R1312 R1313
1295 S R1295 R1298 R1296
1311 S R1311 R1309 R1310
1316 S R1314 R1315 R1316
1308 S R1310 R1310 R1309
1311 S R1309 R1310 R1310
1302 S R1303 R1301 R1301
1315 S R1303 R1304 R1315
1300 S R1313 R1312 R1300
1283 S R1283 R1284 R1284
1292 S R1291 R1290 R1292
1280 S R1281 R1282 R1281
1300 S R1300 R1299 R1298
3054 R2102 S891,0,1 R3043 R3055
1290 R1206,107 S R1301 R1290
1286 R1217,73 S R1287 R1287
1280 R1223,63 S R1280 R1278
1281 R1230,52 S R1279 R1282
1278 R1221,55 S R1279 R1278
1263 R1207,58 R285 S973,0,1 R1264
1263 R1209,53 R1263 S R1262
1272 R1210,54 R1272 S R1273
1275 R1204,70 R1273 S R1272
1272 R1204,70 R1273 S R1274
1270 R1203,68 R1270 S R1269
1272 R1205,66 R1271 S R1272
1271 R1177,95 R1273 S R1271
1269 R1202,70 R1268 S R1270
1316 S1116,68,1 R1292 S R1315
1281 S R1307 S R1282
1287 S R1285 S R1287
1263 S R1265 S R1264
1287 S R1285 S R1286
1281 S R1282 S R1281
1287 S R1287 S R1287
1258 S R1262 R767 R1259
1283 S R1277 R1280 R1282
1306 S R1311 R1310 R1306
1328 S R1321 R1324 R1328
1285 S R1286 R1284 R1285
1298 S R1296 R1298 R1297
1266 S R1274 R1270 R1267
1277 S R1273 R1275 R1277
1278 S R1280 R1279 R1278
1281 S R1280 R1278 R1281
1277 S R1276 R1279 R1278
1254 S R1256 R1254 R1254
1253 S R1253 R1254 R1252
1253 S R1252 R1251 R1252
1254 S R1252 R1255 R1255
1252 S R1255 R1252 R1251
2381 R2102 S255,0,1 R2380 R2382
1258 R1186,67 S R1259 R1258
1260 R1195,64 S R1259 R1260
1257 R1187,72 S R1257 R1257
1266 R1188,71 S R1266 R1266
1258 R1187,77 S R1259 R1256
1253 R1188,68 S R1252 R1255
1251 R1195,62 R976 S275,0,1 R1251
1266 R1192,55 R1247 S R1265
1234 R1179,73 R1252 S R1235
1233 R1177,57 R1234 S R1231
1234 R1176,56 R1233 S R1236
1235 R1178,56 R1236 S R1235
1243 R1175,62 R1242 S R1243
1244 R1172,72 R1244 S R1244
1256 R1186,71 R1255 S R1256
1252 S247,52,1 R1253 S R1252
1250 S R1250 S R1249
1242 S R1242 S R1242
1246 S R1246 S R1245
1241 S R1242 S R1243
1241 S R1240 S R1241
1240 S R1240 S R1240
1254 S R1253 R965 R1253
1240 S R1241 R1241 R1242
1251 S R1251 R1242 R1250
1252 S R1253 R1254 R1251
1262 S R1261 R1261 R1262
1249 S R1248 R1249 R1250
1251 S R1250 R1250 R1250
1253 S R1253 R1255 R1254
1258 S R1259 R1257 R1258
1241 S R1241 R1241 R1240
1264 S R1265 R1264 R1264
1225 S R1225 R1225 R1226
1238 S R1222 R1224 R1238
1223 S R1239 R1237 R1223
1225 S R1225 R1226 R1224
1236 S R1236 R1235 R1236
2698 R2102 S550,0,1 R2697 R2699
1229 R1151,87 S R1231 R1228
1228 R1159,73 S R1228 R1229
1223 R1158,68 S R1223 R1223
1222 R1163,59 S R1220 R1222
1218 R1160,61 S R1220 R1218
1236 R1162,56 S R1218 R1235
1219 R1166,70 R780 S453,0,1 R1220
1222 R1163,56 R1223 S R1221
1220 R1161,61 R1215 S R1219
1230 R1159,63 R1229 S R1232
1227 R1158,71 R1227 S R1227
1240 R1158,84 R1242 S R1239
1230 R1159,68 R1228 S R1229
1230 R1161,71 R1232 S R1232
1224 R1156,72 R1222 S R1222
1236 S603,45,1 R1237 S R1238
1225 S R1226 S R1225
1224 S R1224 S R1223
1208 S R1208 S R1210
1206 S R1206 S R1169
1206 S R1206 S R1206
1218 S R1217 S R1218
1219 S R1217 R377 R1219
1217 S R1219 R1203 R1218
1222 S R1222 R1222 R1221
1220 S R1218 R1220 R1220
1209 S R1210 R1209 R1208
1208 S R1208 R1209 R1209
1208 S R1208 R1208 R1208
1219 S R1220 R1219 R1219
1206 S R1205 R1205 R1206
1238 S R1237 R1238 R1238
1257 S R1260 R1259 R1258
1250 S R1251 R1250 R1250
1193 S R1194 R1193 R1193
1210 S R1208 R1209 R1209
1213 S R1214 R1214 R1214
1201 S R1202 R1201 R1200
1217 S R1215 R1217 R1217
2389 R2102 S261,0,1 R2388 R2390
1198 R1143,64 S R1198 R1198
1205 R1135,46 S R1182 R1205
1199 R1133,72 S R1205 R1199
1184 R1134,67 S R1201 R1182
1181 R1132,50 S R1183 R1183
1183 R1134,47 S R1182 R1182
1179 R1134,49 R459 S723,0,1 R1180
1180 R1132,47 R1181 S R1180
1181 R1135,46 R1181 S R1180
1179 R1134,46 R1178 S R1180
1179 R1135,45 R1178 S R1178
1187 R1134,46 R1187 S R1188
1179 R1135,50 R1181 S R1179
1165 R1122,45 R1164 S R1164
1181 R1120,60 R1182 S R1181
1179 S1025,32,1 R1176 S R1180
1176 S R1177 S R1174
1167 S R1168 S R1169
1167 S R1167 S R1166
1171 S R1171 S R1170
1166 S R1166 S R1167
1165 S R1165 S R1164
1176 S R1176 S R1177
1167 S R1167 R483 R1168
1168 S R1167 R1167 R1167
1154 S R1155 R1154 R1153
1094 S R1094 R1094 R1094
1093 S R1093 R1094 R1095
1095 S R1095 R1093 R1094
1096 S R1095 R1097 R1097
1094 S R1096 R1095 R1093
1093 S R1092 R1094 R1093
1102 S R1103 R928,173 R1103
1095 S R1094 R1094 R1094
1093 S R1094 R1094 R1094
1095 S R1094 R1094 R1095
1096 S R1095 R1096 R1096
1093 S R1093 R1093 R1090
1106 S R1093 R1092 R1107
1094 S R1108 R1108 R1095
1095 S R1095 R1096 R1095
3033 R2102 S902,0,1 R3030 R3034
1093 R1051,43 S R1095 R1091
1092 R1050,44 S R1092 R1094
1087 R1052,42 S R1087 R1086
1087 R1051,31 S R1087 R1087
1089 R1052,40 S R1091 R1090
1094 R1056,37 S R1094 R1093
1085 R1050,37 S R1084 R1085
1088 R1051,34 R712 S371,0,1 R1088
1087 R1049,39 R1087 S R1087
1086 R1049,37 R1080 S R1085
1087 R1049,37 R1086 S R1088
1087 R1052,36 R1087 S R1087
1089 R1049,37 R1089 S R1090
1087 R1050,39 R1087 S R1086
1086 R1051,37 R1087 S R1087
1089 R1050,36 R1088 S R1088
1106 R1048,41 R1089 S R1106
1099 S103,58,1 R1116 S R1100
1102 S R1101 S R1101
1094 S R1096 S R1094
1096 S R1095 S R1097
1096 S R1097 S R1095
1099 S R1099 S R1099
1099 S R1097 S R1100
1098 S R1101 S R1097
1100 S R1096 R596 R1101
1112 S R1100 R1099 R1111
1097 S R1110 R1113 R1098
1096 S R1097 R1096 R1095
1099 S R1099 R1098 R1099
1094 S R1095 R1094 R1096
1104 S R1103 R1103 R1102
1122 S R1104 R1105 R1122
1099 S R1116 R1116 R1100
1095 S R1096 R1096 R1095
1094 S R1095 R1095 R1094
1110 S R1108 R1108 R1109
1091 S R1092 R1093 R1091
1098 S R1098 R1097 R1098
1102 S R1101 R1102 R1103
1103 S R1104 R1103 R1102
1100 S R1099 R1099 R1100
1095 S R1097 R1096 R1094
3174 R2101 S987,0,1 R3170 R3175
1118 R1037,94 S R1119 R1117
1133 R1051,59 S R1134 R1135
1104 R1048,85 S R1104 R1103
1097 R1050,53 S R1098 R1097
1098 R1051,47 S R1098 R1099
1088 R1051,46 S R1090 R1087
1116 R1055,37 R108 S1001,0,1 R1117
1119 R1053,66 R1117 S R1117
1067 R1006,64 R1069 S R1068
1771 R1054,59 R1770 S R1771
1116 R1047,725 R1115 S R1116
1110 R1053,61 R1112 S R1110
1099 R1052,57 R1100 S R1099
1099 R1050,48 R1099 S R1100
1119 R1051,49 R1120 S R1119
1096 R1050,67 R1096 S R1095
1100 R1051,45 R1100 S R1101
1115 S223,51,1 R1115 S R1114
1112 S R1112 S R1111
1127 S R1125 S R1126
1125 S R1125 S R1127
1124 S R1125 S R1124
1115 S R1114 S R1115
1122 S R1122 S R1122
1115 S R1116 R838 R1115
1149 S R1122 R1111 R1149
1114 S R1141 R1141 R1115
1128 S R1128 R1128 R1127
1123 S R1122 R1123 R1123
1115 S R1116 R1115 R1114
1122 S R1122 R1121 R1122
1131 S R1128 R1132 R1132
1121 S R1122 R1120 R1121
1140 S R1138 R1140 R1139
1128 S R1132 R1129 R1129
1127 S R1125 R1126 R1126
1104 S R1109 R1108 R1104
1150 S R1146 R1147 R1151
1108 S R1113 R1111 R1109
1106 S R1105 R1105 R1105
1098 S R1099 R1097 R1099
1098 S R1096 R1098 R1098
2435 R2101 S300,0,1 R2436 R2435
1094 R1050,51 S R1094 R1093
1092 R1048,45 S R1091 R1092
1088 R1049,42 S R1088 R1088
1090 R1051,37 S R1091 R1090
1088 R1050,41 S R1087 R1089
1089 R1050,38 S R1090 R1089
1088 R1052,41 S R1088 R1088
1088 R1052,31 R897 S187,0,1 R1087
1088 R1050,40 R1088 S R1088
1087 R1049,37 R1086 S R1088
1096 R1049,39 R1088 S R1093
1091 R1050,46 R1098 S R1093
1091 R1048,43 R1090 S R1091
1087 R1049,42 R1090 S R1088
1099 R1062,36 R1099 S R1099
1090 R1051,37 R1091 S R1090
1089 R1049,41 R1087 S R1089
1104 S133,43,1 R1104 S R1103
1126 S R1104 S R1126
1095 S R1119 S R1095
1095 S R1095 S R1095
1069 S R1068 S R1070
1095 S R1095 S R1094
1095 S R1095 S R1095
1118 S R1099 S R1119
1704 S R1719 R1323 R1703
1117 S R1119 R1120 R1116
1100 S R1100 R1099 R1102
1110 S R1111 R1111 R1110
1100 S R1101 R1099 R1099
1097 S R1096 R1097 R1097
1098 S R1099 R1097 R1099
1101 S R1101 R1104 R1101
1098 S R1098 R1096 R1095
1096 S R1095 R1097 R1098
1069 S R1070 R1068 R1068
1099 S R1098 R1098 R1100
1101 S R1102 R1102 R1100
1108 S R1106 R1109 R1109
1104 S R1104 R1104 R1103
1100 S R1100 R1098 R1100
1097 S R1099 R1100 R1099
1099 S R1097 R1096 R1097
2332 R2102 S206,0,1 R2332 R2332
1092 R1049,44 S R1093 R1093
1094 R1052,41 S R1092 R1095
1104 R1049,44 S R1105 R1103
1089 R1054,55 S R1091 R1089
1090 R1050,34 S R1089 R1090
1090 R1051,39 S R1089 R1089
1089 R1051,40 S R1090 R1090
1087 R1049,38 R967 S119,0,1 R1086
1088 R1049,38 R1088 S R1088
1088 R1052,37 R1084 S R1089
1089 R1049,38 R1088 S R1089
1108 R1049,40 R1089 S R1108
1097 R984,126 R1100,13 S R1084,13
1090 R1050,48 R1093 S R1091
1089 R1050,39 R1090 S R1088
1088 R1049,38 R1088 S R1089
1092 R1052,37 R1092 S R1091
1106 S216,43,1 R1103 S R1106
1099 S R1101 S R1099
1108 S R1107 S R1109
1139 S R1135 S R1138
1145 S R1144 S R1145
1160 S R1162 S R1160
1082 S R1089 S R1083
1098 S R1093 S R1098
1085 S R1088 R879 R1083
1084 S R1085 R1086 R1086
1083 S R1083 R1083 R1082
1088 S R1088 R1088 R1088
1127 S R1116 R1124 R1128
1130 S R1130 R1127 R1130
1110 S R1118 R1113 R1110
1123 S R1121 R1124 R1122
1081 S R1087 R1082 R1082
1075 S R1075 R1075 R1075
1150 S R1145 R1149 R1150
1082 S R1087 R1085 R1081
1111 S R1096 R1107 R1112
1128 S R1140 R1129 R1117,10
1089 S R1089 R1088 R1089
1097 S R1096 R1096 R1097
1098 S R1099 R1101 R1099
1176 S R1178 R1177 R1176
2622 R2102 S486,0,1 R2619 R2621
1097 R1049,56 S R1099 R1098
1080 R1047,48 S R1079 R1080
1076 R1049,29 S R1079 R1075
1083 R1051,27 S R1081 R1083
1100 R1049,33 S R1079 R1100
1081 R1050,50 S R1100 R1082
1083 R1049,32 S R1084 R1082
1077 R1051,33 R881 S185,0,1 R1077
1081 R1050,26 R1082 S R1082
1081 R1051,32 R1082 S R1081
1063 R1036,28 R1062 S R1062
1078 R1050,29 R1078 S R1079
1079 R1050,28 R1077 S R1077
1082 R1050,29 R1082 S R1082
1085 R1051,31 R1087 S R1086
1083 R1050,34 R1082 S R1083
1081 R1050,34 R1082 S R1082
1085 S173,31,1 R1085 S R1085
1086 S R1082 S R1085
1113 S R1114 S R1113
1075 S R1079 S R1076
1079 S R1078 S R1078
1078 S R1064,15 S R1079
1092 S R1091 S R1091
1085 S R1085 S R1086
1079 S R1079 R416 R1078
1074 S R1074 R1045 R1074
1079 S R1079 R1108 R1079
1079 S R1078 R1080 R1080
1077 S R1077 R1075 R1076
1100 S R1100 R1100 R1100
1092 S R1090 R1091 R1093
1080 S R1081 R1082 R1080
1085 S R1086 R1085 R1085
1075 S R1076 R1076 R1075
1072 S R1073 R1070 R1072
1074 S R1072 R1074 R1073
1080 S R1081 R1081 R1079
1138 S R1131 R1133 R1139
1090 S R1096 R1093 R1091
1101 S R1080 R1080 R1100
1075 S R1096 R1097 R1076
1073 S R1075 R1073 R1073
1087 S R1079 R1086 R1086
3381 R2102 S236,0,1 R3381 R3382
1081 R1050,45 S R1082 R1081
1079 R1052,31 S R1080 R1079
1089 R1050,26 S R1090 R1090
1090 R1051,40 S R1088 R1089
1092 R1050,37 S R1090 R1092
1094 R1051,43 S R1095 R1093
1083 R1049,45 R797 S292,0,1 R1083
1079 R1050,32 R1081 S R1080
1075 R1050,29 R1075 S R1075
1085 R831,24 R1082 S R1084
1072 R1049,35 R1075 S R1072
1072 R1050,21 R1072 S R1073
1076 R1050,23 R1073 S R1076
1084 R1049,27 R1087 S R1083
1073 R1050,33 R1073 S R1073
1074 R1051,22 R1074 S R1074
1102 R839,26 R1098 S R1103
1087 S576,33,1 R1088 S R1086
1082 S R1085 S R1081
1089 S R1089 S R1090
1082 S R343 S R1082
1095 S R259,1573 S R1095
1082 S R1080 S R1082
1084 S R1088 S R1085
1089 S R1084 R388 R1087
1089 S R1093 R1092 R1089
1082 S R1082 R1080 R1084
1079 S R1077 R1078 R1078
1097 S R1093 R1097 R1096
1099 S R1100 R1097 R1100
1097 S R1102 R1101 R1098
1138 S R1132 R1135 R1138
1110 S R1093 R1091 R1109
1113 S R1133 R1132 R1114
1103 S R1105 R1106 R1103
1135 S R1131 R1133 R1134
1077 S R1083 R1080 R1077
1084 S R1080 R1081 R1085
1084 S R1087 R1087 R1083
1077 S R1079 R1077 R1077
1079 S R1078 R1079 R1080
1078 S R1078 R1077 R1078
1095 S R1093 R1095 R1094
1141 S R1135 R1138 R1141
2692 R2101 S542,0,1 R2695 R2693
1079 R1050,49 S R1080 R1079
1088 R1050,28 S R1080 R1084
1083 R1050,37 S R1090 R1086
1085 R1051,33 S R1086 R1085
1086 R1050,35 S R1085 R1001
1080 R1051,33 R316 S776,0,1 R1080
1073 R1049,31 R1079 S R1074
1074 R1050,23 R1074 S R1073
1075 R1049,24 R1076 S R1075
1078 R1051,25 R1076 S R1079
1076 R1049,29 R1077 S R1075
1079 R1050,27 R1079 S R1080
1081 R1050,29 R1081 S R1080
1079 R1051,31 R1078 S R1079
1079 R1050,29 R1080 S R1079
1081 R1050,28 R1080 S R1081
1081 R1051,30 R1082 S R1082
1086 S151,32,1 R1087 S R1086
1076 S R1076 S R1074
1075 S R1075 S R1077
1076 S R1075 S R1074
1168 S R1159 S R1169
1093 S R1101 S R1094
1115 S R1092 S R1113
1092 S R1115 R957 R1093
1102 S R1099 R1100 R1102
1086 S R1089 R1089 R1086
1088 S R1087 R1088 R1087
1093 S R1093 R1080 R1093
1084 S R1085 R1098 R1085
1082 S R1082 R1081 R1083
1083 S R1082 R1082 R1082
1101 S R1100 R1100 R1100
1076 S R1079 R1077 R1077
1072 S R1072 R1073 R1072
1074 S R1074 R1074 R1075
1113 S R1106 R1110 R1112
1088 S R1095 R1092 R1089
1094 S R1092 R1093 R1094
1089 S R1090 R1089 R1087
1089 S R1088 R1088 R1090
1091 S R1091 R1092 R1091
1141 R489 S643,0,1 R1137 R1140
1098 R1109 S R1102 R1098
1161 R1149 S R1156 R1162
1085 R1102 S R1091 R1086
1100 R1092 S R1098 R1098
1144 R1136 S R1140 R1146
1102 R1112 S R1106 R1101
1115 R1114 S R1114 R1116
1090 R1095 S R1092 R1089
2617 R2593 R1981 S632,0,1 R2616
1150 R1158 R1153 S R1150
1144 R1145 R1144 S R1145
1137 R1136 R1137 S R1137
1134 R1136 R1136 S R1134
1127 R1129 R1127 S R1126
1119 R1121 R1122 S R1118
1134 R1132 R1131 S R1135
1125 S149,0,1 R1128 S R1126
1160 S R1121 S R1159
1120 S R1155 S R1120
1126 S R1127 S R1127
1123 S R1123 S R1123
1121 S R1122 S R1120
1107 S R1111 S R1108
1106 S R1106 S R1106
3149 S R3147 R2102 R3149
1160 S R1160 R1052,82 R1159
1102 S R1103 R1050,84 R1103
1096 S R1097 R1051,49 R1095
1095 S R1093 R1051,44 R1095
1094 S R1096 R1051,44 R1095
1093 S R1092 R1050,44 R1093
1095 S R1095 R1051,43 R1094
1097 S R1098 R1058,44 R1098
1094 S R1092 R1051,40 R1093
1105 S R1105 R1053,42 R1106
1120 S R1120 R1054,52 R1119
1106 S R1105 R1051,69 R1106
1108 S R1109 R1052,54 R1109
1112 S R1112 R1053,55 R1112
1111 S R1111 R1054,58 R1110
1115 S R1115 R1048,61 R1116
1099 R772 S323,0,1 R1051,64 R1098
1093 R1094 S R1051,46 R1094
1096 R1091 S R1051,44 R1096
1095 R1095 S R1050,44 R1094
1095 R1096 S R1050,46 R1096
1093 R1092 S R1050,43 R1092
1093 R1093 S R1051,43 R1094
1108 R1105 S R1053,44 R1108
1108 R1108 S R1053,56 R1107
1108 R1109 S R1054,54 R1108
1121 R1124 R405 S705,56,1 R1122
1127 R1123 R1126 S R1126
1157 R1122 R1119 S R1158
1116 R1152 R1153 S R1117
1108 R1109 R1109 S R1106
1107 R1107 R1106 S R1109
1107 R1108 R1109 S R1106
1107 R1107 R1105 S R1107
1108 S488,0,1 R1108 S R1107
1104 S R1105 S R1105
1106 S R1106 S R1107
1121 S R1120 S R1120
1113 S R1115 S R1114
1119 S R1117 S R1118
1124 S R1126 S R1124
1085 S R1086 S R1084
1078 S R1081 S R1080
2401 S R2400 R2101 R2399
1071 S R1072 R1050,22 R1072
1075 S R1076 R1051,21 R1075
1078 S R1076 R1049,26 R1078
1077 S R1079 R1050,28 R1078
1076 S R1075 R1050,26 R1075
1076 S R1077 R1051,25 R1077
1083 S R1081 R1050,27 R1081
1083 S R1085 R1051,33 R1085
1095 S R1092 R1049,33 R1094
1088 S R1090 R1052,46 R1087
1078 S R1076 R1049,36 R1079
1073 S R1075 R1050,27 R1074
1073 S R1073 R1050,23 R1072
1072 S R1072 R1050,22 R1072
1074 S R1074 R1050,23 R1074
1078 S R1078 R1050,25 R1078
1073 S R1074 R1051,26 R1074
1079 S R1079 R1050,24 R1079
1074 R973 S103,0,1 R1050,30 R1074
1074 R1073 S R1049,23 R1073
1075 R1072 S R1051,23 R1075
1094 R1074 S R1050,25 R1093
1075 R1095 S R1051,44 R1076
1075 R1075 S R1050,25 R1075
1071 R1072 S R1050,24 R1072
1070 R1069 S R1049,22 R1069
1079 R1078 R359 S701,20,1 R1078
1076 R1078 R1076 S R1078
1073 R1071 R1074 S R1073
1072 R1074 R1071 S R1071
1106 R1094 R1100 S R1107
1082 R1088 R1086 S R1080
1074 R1078 R1077 S R1075
1078 R1079 R1076 S R1078
1076 R1075 R1076 S R1077
1078 R1079 R1079 S R1077
1080 S820,0,1 R1077 S R1080
1076 S R1079 S R1075
1074 S R1075 S R1075
1073 S R1073 S R1072
1071 S R1071 S R1072
1073 S R1073 S R1073
1079 S R1075 S R1079
1074 S R1077 S R1074
2629 S R2629 R2102 R2628
1083 S R1076 R1050,25 R1078
1076 S R1084 R1051,33 R1082
1078 S R1075 R1049,25 R1077
1073 S R1075 R1051,27 R1073
1075 S R1073 R1051,23 R1076
1076 S R1075 R1049,25 R1076
1081 S R1081 R1050,27 R1081
1076 S R1079 R1051,31 R1076
1072 S R1072 R1049,25 R1073
1071 S R1072 R1050,22 R1071
1071 S R1070 R1051,20 R1069
1071 S R1072 R1050,21 R1073
1072 S R1072 R1050,21 R1072
1095 S R1074 R1050,23 R1094
1073 S R1093 R1050,43 R1073
1073 S R1074 R1050,24 R1073
1072 S R1072 R1050,23 R1071
1078 R512 S532,0,1 R1051,22 R1080
1074 R1074 S R1051,26 R1073
1075 R1075 S R1050,25 R1074
1077 R1073 S R1050,24 R1079
1073 R1077 S R1050,28 R1072
1075 R1075 S R1051,22 R1075
1078 R1079 S R1050,25 R1078
1075 R1073 S R1050,27 R1076
1075 R1072 S R1051,24 R1074
1085 R1089 R380 S696,25,1 R1085
1082 R1076 R1077 S R1081
1079 R1084 R1085 S R1080
1080 R1080 R1063,10 S R1079
1080 R1076 R1078 S R1081
1076 R1079 R1079 S R1077
1076 R1076 R1074 S R1075
1120 R1098 R1113 S R1119
1164 R1168 R1162 S R1165
1129 R1140 R1133 S R1129
1105 S41,0,1 R1106 S R1105
1109 S R1109 S R1108
1108 S R1108 S R1108
1126 S R1126 S R1127
1106 S R1108 S R1105
1120 S R1117 S R1120
1122 S R1123 S R1122
1084 S R1084 S R1084
2286 S R2248 R2103 R2287
1109 S R1147 R1056,95 R1110
1113 S R1111 R1058,50 R1111
1098 S R1102 R1050,57 R1100
1097 S R1096 R1052,47 R1095
1098 S R1097 R1055,46 R1099
1097 S R1098 R1051,40 R1096
1093 S R1093 R1050,47 R1094
1094 S R1094 R1050,44 R1090
1094 S R1093 R1050,42 R1098
1112 S R1111 R1052,44 R1112
1108 S R1108 R1052,63 R1107
1109 S R1108 R1051,56 R1109
1110 S R1111 R1053,56 R1111
1115 S R1113 R1051,60 R1114
1106 S R1109 R1052,63 R1107
1119 S R1118 R1052,54 R1119
1103 R72 S1019,0,1 R1052,66 R1103
1099 R1102 S R1051,52 R1099
1096 R1097 S R1050,48 R1096
1102 R1102 S R1032,66 R1103
1095 R1095 S R1051,49 R1094
1097 R1097 S R1057,44 R1097
1096 R1096 S R1050,40 R1096
1098 R1099 S R1058,44 R1097
1108 R1106 S R1053,41 R1109
1111 R1110 S R1062,57 R1110
1114 R1114 R430 S666,47,1 R1114
1122 R1123 R1120 S R1123
1153 R1134 R1152 S R1153
1120 R1137 R1123 S R1119
1115 R1117 R1115 S R1116
1111 R1112 R1110 S R1110
1108 R1107 R1108 S R1110
1109 R1109 R1110 S R1107
1111 R1111 R1110 S R1111
1108 S70,0,1 R1109 S R1110
1138 S R1111 S R1137
1103 S R1131 S R1104
1124 S R1122 S R1123
1121 S R1119 S R1120
1120 S R1122 S R1120
1126 S R1127 S R1128
1134 S R1133 S R1133
2295 S R2297 R2103 R2295
1100 S R1101 R1051,65 R1100
1096 S R1094 R1051,48 R1096
1095 S R1096 R1050,45 R1094
1094 S R1094 R1052,42 R1094
1094 S R1094 R1050,44 R1094
1094 S R1094 R1050,44 R1094
1102 S R1103 R1050,44 R1103
1110 S R1107 R1056,52 R1110
1115 S R1114 R1052,57 R1114
1136 S R1137 R1053,62 R1135
1112 S R1113 R1052,81 R1114
1106 S R1105 R1046,66 R1105
1109 S R1109 R1052,55 R1110
1103 S R1104 R1050,58 R1103
1098 S R1098 R1052,50 R1097
1097 S R1098 R1051,47 R1098
1096 S R1096 R1051,46 R1096
1094 R369 S702,0,1 R1050,44 R1093
1095 R1096 S R1051,45 R1095
1095 R1094 S R1049,45 R1096
1096 R1098 S R1050,45 R1097
1094 R1095 S R1052,45 R1092
1106 R1102 S R1057,44 R1106
1105 R1105 S R1050,50 R1106
1115 R1114 S R1065,55 R1114
1109 R1111 S R1053,47 R1110
1125 R1124 R423 S685,63,1 R1125
1130 R1131 R1130 S R1130
1142 R1121 R1123 S R1141
1109 R1129 R1128 S R1110
1106 R1106 R1107 S R1106
1106 R1108 R1105 S R1106
1109 R1106 R1108 S R1109
1105 R1108 R1107 S R1104
1109 R1106 R1108 S R1109
1101 S896,0,1 R1102 S R1101
1125 S R1123 S R1127
1126 S R1126 S R1125
1125 S R1123 S R1125
1128 S R1130 S R1128
1120 S R1121 S R1120
1133 S R1062 S R1133
1113 S R1109 S R1112
2330 S R2338 R2101 R2331
1080 S R1080 R1050,28 R1079
1072 S R1072 R1051,28 R1074
1079 S R1078 R1050,22 R1079
1088 S R1088 R1051,29 R1088
1089 S R1088 R1050,39 R1088
1086 S R1087 R1051,37 R1086
1086 S R1084 R1050,37 R1086
1095 S R1096 R1050,36 R1096
1082 S R1083 R1051,44 R1080
1077 S R1078 R1049,31 R1079
1100 S R1098 R1052,27 R1100
1087 S R1080 R1050,51 R1086
1100 S R1104 R1051,35 R1101
1115 S R1113 R1051,52 R1114
1102 S R1103 R1050,63 R1102
1086 S R1088 R1050,51 R1085
1084 S R1085 R1052,33 R1084
1108 R S1029,0,1 R1054,35 R1109
1082 R1152 S R1050,55 R1081
1083 R1082 S R1050,29 R1084
1104 R1099 S R1054,33 R1104
1115 R1087 S R1050,52 R1115
1077 R1112 S R1049,64 R1077
1088 R1084 S R1051,26 R1088
1095 R1091 S R1050,39 R1094
1091 R1096 S R1049,48 R1091
1150 R1141 R415 S711,39,1 R1150
1144 R1134 R1144 S R1145
1146 R1145 R1147 S R1145
1143 R1126 R1125 S R1142
1131 R1150 R1148 S R1133
1135 R1134 R1134 S R1134
1119 R1124 R1122 S R1120
1120 R1120 R1120 S R1121
1134 R1134 R1135 S R1133
1132 S1115,0,1 R1131 S R1125
1139 S R1139 S R1140
1140 S R1112 S R1139
1142 S R1171 S R1142
1096 S R1096 S R1096
1096 S R1098 S R1096
1109 S R1104 S R1109
1131 S R1134 S R1132
2506 S R2511 R2101 R2506
1083 S R1081 R1049,33 R1083
1075 S R1079 R1050,33 R1074
1081 S R1080 R1054,26 R1082
1084 S R1085 R1054,26 R1084
1087 S R1086 R1051,32 R1087
1086 S R1085 R1049,37 R1085
1087 S R1087 R1051,35 R1086
1081 S R1079 R1050,37 R1083
1077 S R1079 R1050,30 R1076
1076 S R1078 R1050,26 R1077
1086 S R1075 R1051,26 R1085
1080 S R1088 R1049,36 R1081
1083 S R1082 R1050,31 R1083
1098 S R1082 R1050,32 R1098
1083 S R1099 R1052,48 R1082
1077 S R1080 R1049,33 R1079
1076 S R1075 R1051,27 R1075
1082 R322 S741,0,1 R1050,25 R1082
1078 R1080 S R1051,31 R1077
1076 R1080 S R1049,29 R1076
1074 R1074 S R1052,27 R1074
1073 R1073 S R1051,19 R1074
1070 R1069 S R1050,23 R1070
1099 R1091 S R1065,20 R1098
1116 R1108 S R1052,35 R1116
1110 R1111 S R1056,64 R1111
1127 R1128 R408 S693,56,1 R1126
1189 R1182 R1185 S R1189
1150 R1160 R1154 S R1151
1126 R1124 R1126 S R1125
1119 R1122 R1120 S R1119
1122 R1122 R1124 S R1123
1099 R1101 R1099 S R1098
1120 R1114 R1117 S R1119
1132 R1134 R1135 S R1133
1109 S949,0,1 R1109 S R1109
1083 S R1086 S R1083
1095 S R1088 S R1088
1105 S R1109 S R1112
1085 S R1089 S R1085
1146 S R1140 S R1147
1110 S R1112 S R1110
1093 S R1096 S R1093
2880 S R2879 R2102 R2879
1079 S R1081 R1051,48 R1079
1083 S R1082 R1051,26 R1084
1088 S R1087 R1049,33 R1088
1088 S R1088 R1050,40 R1087
1087 S R1087 R1050,38 R1089
1093 S R1092 R1052,35 R1092
1098 S R1079 R1049,43 R1097
1078 S R1098 R1050,47 R1078
1084 S R1083 R1051,28 R1085
1079 S R1083 R1052,35 R1079
1090 S R1085 R1051,25 R1089
1082 S R1087 R1047,45 R1082
1077 S R1076 R1051,29 R1077
1076 S R1078 R1050,27 R1078
1082 S R1078 R1049,27 R1081
1075 S R1078 R1050,32 R1075
1077 S R1077 R1051,24 R1076
1083 R514 S546,0,1 R1050,27 R1082
1081 R1081 S R1050,33 R1083
1078 R1080 S R1051,29 R1077
1070 R1074 S R1049,28 R1071
1072 R1073 S R1050,21 R1072
1073 R1070 S R1050,22 R1072
1072 R1075 S R1050,23 R1074
1072 R1071 S R1050,22 R1070
1072 R1072 S R1052,22 R1072
1083 R1080 R364 S709,20,1 R1083
1160 R1141 R1150 S R1159
1115 R1128 R1111 S R1117
1101 R1104 R1102 S R1101
1112 R1109 R1112 S R1112
1105 R1103 R1100 S R1105
1099 R1106 R1106 S R1099
1097 R1094 R1093 S R1097
1099 R1097 R1099 S R1099
1086 S1047,0,1 R1091 S R1086
1081 S R1080 S R1082
1078 S R1079 S R1077
1090 S R1086 S R1088
1103 S R1103 S R1105
1080 S R1085 S R1079
1091 S R1086 S R1092
1097 S R1079 S R1097
1148 S R1156 S R1114
1101 S R1111 R1050,16 R1134
1087 S R1086 R1050,48 R1088
467 S R469 R428,42 R467
