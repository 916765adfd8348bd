0 R R S R
1413 R1435 R1413,9 S R864
1664 R1667 R1593 S R117,2097
1667 R1657 R1661 S R1667
1565 R1576 R1572 S R316
1467 R1475 R1471 S R616,2100
1412 R1403 R1406 S R1412
2758 R2754 R2727,31 S R657,2100
1482 R1401 R1398 S R1483
1536 R1621 R1620 S R34
1582 R1584 R1584 S R983,2101
1513 R1513 R1513 S S738,0,1
3132 R3132 S983,0,1 R2101 S
1416 R1428 S R1373,71 S
1393 R1369 S R1333,37 S
1356 R1377 S R1300,65 S
1325 R1322 S R1268,56 S
1309 R1311 S R1255,58 S
1268 R1271 S R1223,54 S
1242 R1240 S R1196,41 S
1222 R1223 S R1179,49 S
1189 R1190 S R1150,41 S
1173 R1172 S R1140,34 S
1141 R1142 S R1104,38 S
1078 R1078 S R1051,25 S
1080 R1078 S R1032,27 S
1078 R1080 S R1050,49 S
1078 R1077 S R1049,29 S
1086 R1086 S S329,28,1 S
1080 R1081 S S S
1181 R1154 S S S
1133 R1144 S S S
1162 R1157 S S S
1162 R1162 S S S
1097 R1112 S S S
1094 R1095 S S S
1156 R1128 R784 S R837,6
1096 R1126 R1107 S R1098
1157 R1145 R1148 S R165
1104 R1111 R1110 S R
1115 R1112 R1112 S R1114,2095
1120 R1120 R1119 S R988
1109 R1112 R1112 S R
1121 R1117 R1118 S R261,2102
1088 R1099 R1096 S R1089
1096 R1095 R1096 S R751
1122 R1099 R1100 S R
1090 R1112 R1111 S R358,2101
1118 R1111 R1114 S R1118
1161 R1151 R1154 S R627
1096 R1111 R1105 S R
1092 R1093 R1093 S R618,2103
1092 R1090 R1091 S R1091
1131 R1124 R1126 S S0,0,1
2559 R2567 S439,0,1 R2102 S
1097 R1093 S R1052,39 S
1102 R1095 S R1051,43 S
1095 R1107 S R1050,54 S
1097 R1095 S R1050,45 S
1088 R1091 S R1049,47 S
1086 R1088 S R1051,37 S
1089 R1086 S R1050,35 S
1096 R1093 S R1050,40 S
1099 R1100 S R1050,48 S
1087 R1091 S R1050,46 S
1088 R1088 S R1049,42 S
1081 R1081 S R1051,35 S
1090 R1082 S R1049,29 S
1083 R1091 S R1050,41 S
1082 R1085 S R1050,32 S
1079 R1077 S R1050,32 S
1079 R1060 S R1052,29 S
1090 R1107 S S151,28,1 S
1086 R1087 S S S
1083 R1084 S S S
1083 R1082 S S S
1083 R1084 S S S
1083 R1082 S S S
1106 R1084 S S S
1082 R1105 S S S
1080 R1080 R465 S R513,8
1094 R1090 R1092 S R1092
1081 R1083 R1081 S R498
1078 R1080 R1079 S R
1169 R1146 R1157 S R736,2095
1122 R1138 R1134 S R1122
1139 R1131 R1133 S R244
1111 R1120 R1115 S R
1105 R1104 R1106 S R1006,2104
1098 R1100 R1096 S R1094
1090 R1092 R1093 S R
1085 R1086 R1085 S R80,2098
1112 R1107 R1109 S R1113
1092 R1097 R1095 S R909
1092 R1091 R1091 S R
1104 R1103 R1103 S R275,2104
1093 R1093 R1093 S R1093
1087 R1090 R1089 S S346,0,1
3055 R3057 S944,0,1 R2101 S
1074 R1076 S R1051,24 S
1073 R1075 S R1050,24 S
1074 R1074 S R1050,23 S
1074 R1074 S R1051,23 S
1077 R1075 S R1049,24 S
1073 R1073 S R1050,27 S
1091 R1091 S R1050,42 S
1071 R1072 S R1050,21 S
1071 R1071 S R1050,22 S
1073 R1073 S R1053,21 S
1072 R1073 S R1050,20 S
1073 R1069 S R1050,22 S
1071 R1074 S R1050,23 S
1073 R1074 S R1050,20 S
1060 R1050 S R1036,23 S
1073 R1083 S R1050,25 S
1073 R1073 S R1050,24 S
1079 R1078 S S176,22,1 S
1082 R1069 S S S
1075 R1089 S S S
1073 R1073 S S S
1109 R1100 S S S
1076 R1083 S S S
1073 R1074 S S S
1072 R1072 S S S
1078 R1076 R126 S R197,6
1079 R1078 R1081 S R1080
1087 R1088 R1087 S R824
1166 R1035 R1153 S R
1119 R1117 R1110 S R451,2096
1119 R1134 R1138 S R1119
1079 R1088 R1080 S R531
1085 R1082 R1085 S R
1111 R1104 R1104 S R645,2099
1080 R1089 R1087 S R1080
1074 R1075 R1075 S R375
1080 R1080 R1080 S R
1115 R1104 R1108 S R794,2101
1092 R1099 R1098 S R1092
1089 R1090 R1088 S R216
1091 R1090 R1091 S R
1101 R1102 R1102 S R962,2102
1114 R1109 R1111 S S752,0,1
1116 R1096 R1092 S S
2388 R2405 S260,0,1 R2101 S
1100 R1111 S R1045,78 S
1088 R1085 S R1049,43 S
1075 R1075 S R1049,39 S
1076 R1080 S R1049,26 S
1080 R1078 S R1049,28 S
1076 R1079 S R1051,27 S
1076 R1076 S R1049,27 S
1078 R1078 S R1050,27 S
1074 R1074 S R1050,27 S
1071 R1072 S R1051,22 S
1073 R1071 S R1049,23 S
1071 R1072 S R1050,22 S
1073 R1074 S R1052,20 S
1078 R1075 S R1051,23 S
1082 R1082 S R1049,27 S
1085 R1078 S R1051,33 S
1074 R1083 S R1050,34 S
1124 R1111 S S205,25,1 S
1138 R1132 S S S
1149 R1134 S S S
1080 R1113 S S S
1083 R1083 S S S
1171 R1153 S S S
1160 R1156 S S S
1167 R1173 S S S
1159 R1162 R703 S R743,7
1153 R1151 R1152 S R1151
1165 R1163 R1165 S R207
1173 R1163 R1172 S R38,2095
1141 R1149 R1138 S R1139
1116 R1122 R1122 S R924
1118 R1118 R1117 S R
1116 R1116 R1117 S R326,2102
1125 R1124 R1125 S R1122
1118 R1118 R1119 S R654
1117 R1120 R1117 S R
1128 R1128 R1128 S R610,2101
1093 R1100 R1098 S R1092
1165 R1153 R1158 S R399
1153 R1150 R1151 S R
1150 R1148 R1152 S R967,2103
1152 R1155 R1151 S S745,0,1
1144 R1145 R1143 S S
2271 R2270 S114,0,1 R2102 S
1149 R1154 S R1047,84 S
1105 R1107 S R1050,92 S
1102 R1104 S R1051,54 S
1100 R1099 S R1051,49 S
1099 R1101 S R1051,50 S
1098 R1096 S R1050,47 S
1141 R1102 S R1051,49 S
1105 R1143 S R1052,91 S
1109 R1110 S R1050,54 S
1140 R1136 S R1053,58 S
1132 R1130 S R1048,95 S
1127 R1129 S R1053,78 S
1124 R1123 S R1051,74 S
1126 R1127 S R1054,72 S
1136 R1136 S R1054,76 S
1127 R1129 S R1058,78 S
1126 R1126 S R1068,69 S
1121 R1122 S S176,56,1 S
1113 R1114 S S S
1109 R1109 S S S
1110 R1109 S S S
1113 R1114 S S S
1111 R1111 S S S
1112 R1112 S S S
1106 R1105 R123 S R182,9
1110 R1111 R1109 S R1109
1134 R1129 R1130 S R811
1140 R1142 R1144 S R
1137 R1137 R1136 S R505,2094
1127 R1128 R1129 S R1128
1138 R1138 R1139 S R466
1125 R1125 R1123 S R
1129 R1129 R1130 S R824,2100
1131 R1118 R1110 S R1133
1109 R1124 R1129 S R145
1108 R1109 R1111 S R
1109 R1108 R1108 S R1079,2101
1105 R1106 R1105 S R1022
1108 R1108 R1108 S R
1111 R1110 R1111 S R203,2100
1121 R1121 R1120 S R1121
1127 R1124 R1126 S S405,0,1
3139 R3136 S959,0,1 R2103 S
1149 R1122 S R1051,96 S
1126 R1154 S R1052,95 S
1113 R1115 S R1051,75 S
1107 R1108 S R1050,64 S
1100 R1101 S R1051,53 S
1100 R1099 S R1052,47 S
1115 R1118 S R1051,65 S
1098 R1098 S R1050,50 S
1100 R1100 S R1052,45 S
1100 R1099 S R1050,50 S
1097 R1101 S R1052,49 S
1126 R1117 S R1054,47 S
1123 R1122 S R1054,70 S
1119 R1121 S R1052,73 S
1115 R1115 S R1052,67 S
1112 R1112 S R1052,61 S
1160 R1133 S R1050,70 S
1134 R1164 S S181,102,1 S
1138 R1136 S S S
1123 R1124 S S S
1115 R1115 S S S
1109 R1110 S S S
1115 R1111 S S S
1119 R1122 S S S
1172 R1137 R207 S R256,6
1101 R1146 R1107 S R1101
1134 R1129 R1133 S R745
1129 R1126 R1127 S R
1146 R1142 R1144 S R568,2098
1103 R1110 R1105 S R1101
1125 R1116 R1119 S R432
1147 R1148 R1149 S R
1106 R1111 R1113 S R844,2100
1094 R1098 R1095 S R1097
1208 R1193 R1196 S R161
1099 R1116 R1111 S R44,2103
1118 R1096 R1097 S R1118
1104 R1123 R1123 S R938
1095 R1098 R1097 S R
1114 R1111 R1113 S R274,2099
1177 R1137 R1168 S R1178
1134 R1164 R1135 S S257,0,1
2998 R3000 S859,0,1 R2102 S
1094 R1104 S R1047,88 S
1111 R1107 S R1052,37 S
1125 R1121 S R1052,62 S
1110 R1113 S R1049,76 S
1101 R1101 S R1049,59 S
1084 R1092 S R1050,50 S
1082 R1083 S R1050,31 S
1101 R1092 S R1051,34 S
1120 R1117 S R1034,72 S
1096 R1102 S R1050,67 S
1114 R1109 S R1057,44 S
1085 R1094 S R1049,58 S
1080 R1083 S R1050,34 S
1082 R1082 S R1050,29 S
1080 R1080 S R1050,32 S
1076 R1075 S R1050,30 S
1078 R1077 S R1051,27 S
1088 R1089 S S222,25,1 S
1102 R1099 S S S
1109 R1107 S S S
1100 R1098 S S S
1089 R1092 S S S
1087 R1085 S S S
1085 R1067 S S S
1084 R1108 S S S
1109 R1098 R738 S R646,124
1114 R1116 R1113 S R214
1113 R1114 R1116 S R
1099 R1103 R1099 S R1005,2109
1100 R1097 R1099 S R361
1194 R1155 R1161 S R
1154 R1181 R1180 S R987,2099
1143 R1146 R1145 S R1113
1132 R1133 R1133 S R
1090 R1104 R1098 S R150,2101
1111 R1099 R1104 S R1112
1128 R1114 R1133 S R839
1084 R1110 R1087 S R
1085 R1086 R1085 S R357,2101
1088 R1088 R1088 S R1089
1085 R1085 R1084 S R656
1087 R1086 R1088 S R
1097 R1094 R1095 S R511,2102
3291 R3261 S513,0,1 R2167,9,1 S1046,0,1
1185 R1169 S R1046,140 S
1134 R1165 S R1049,131 S
1113 R1119 S R1051,81 S
1102 R1106 S R1051,61 S
1110 R1108 S R1053,49 S
1113 R1111 S R1053,60 S
1111 R1115 S R1053,59 S
1102 R1101 S R1051,57 S
1106 R1107 S R1051,52 S
1103 R1087 S R1049,56 S
1100 R1116 S R1051,52 S
1087 R1093 S R1051,47 S
1104 R1098 S R1053,36 S
1115 R1112 S R1053,54 S
1111 R1113 S R1052,64 S
1103 R1105 S R1053,55 S
1100 R1102 S R1050,53 S
1120 R1118 S S193,49,1 S
1102 R1105 S S S
1121 R1116 S S S
1116 R1118 S S S
1111 R1113 S S S
1145 R1114 S S S
1121 R1148 S S S
1116 R1118 R676 S R720,5
1167 R1165 R1166 S R1168
1135 R1129 R1127 S R215
1133 R1139 R1140 S R495,1555
1124 R1124 R1124 S R1125
1123 R1123 R1123 S R480
1119 R1118 R1119 S R
1119 R1120 R1121 S R781,2101
1123 R1124 R1123 S R1124
1161 R1163 R1161 S R197
1118 R1106 R1121 S R
1105 R1120 R1106 S R1086,2102
1135 R1125 R1128 S R1015
1120 R1126 R1124 S R
1119 R1116 R1116 S R256,2100
1118 R1120 R1119 S R1119
1126 R1124 R1124 S S349,0,1
1126 R1123 R1125 S S
2438 R2443 S292,0,1 R2101 S
1109 R1106 S R1050,63 S
1110 R1110 S R1052,58 S
1108 R1111 S R1052,58 S
1107 R1108 S R1056,53 S
1104 R1104 S R1052,53 S
1102 R1102 S R1051,51 S
1113 R1111 S R1061,50 S
1107 R1107 S R1051,54 S
1108 R1106 S R1051,57 S
1103 R1106 S R1051,55 S
1102 R1102 S R1053,51 S
1107 R1104 S R1051,52 S
1107 R1110 S R1052,56 S
1103 R1103 S R1056,53 S
1102 R1104 S R1051,48 S
1118 R1102 S R1051,50 S
1136 R1119 S R1052,68 S
1127 R1156 S S166,83,1 S
1123 R1123 S S S
1119 R1122 S S S
1123 R1120 S S S
1124 R1127 S S S
1124 R1122 S S S
1134 R1134 S S S
1138 R1136 R S R76,6
1119 R1121 R1141 S R1119
1119 R1118 R1119 S R906
1136 R1135 R1137 S R
1089 R1074,28 R1095 S R339,2100
1095 R1088 R1092 S R1094
1099 R1099 R1098 S R668
1106 R1104 R1107 S R
1101 R1102 R1103 S R537,2102
1093 R1098 R1093 S R1092
1099 R1095 R1099 S R472
1101 R1103 R1100 S R
1119 R1116 R1118 S R745,2101
1089 R1093 R1092 S R1089
1076 R1079 R1076 S R266
1088 R1086 R1088 S R
1091 R1091 R1091 S R888,2101
1079 R1081 R1079 S S821,0,1
1078 R1077 R1078 S S
2537 R2515 S329,0,1 R2103 S
1145 R1153 S R1048,106 S
1136 R1134 S R1052,89 S
1128 R1127 S R1051,83 S
1129 R1122 S R1051,78 S
1106 R1121 S R1051,75 S
1103 R1106 S R1051,56 S
1114 R1109 S R1051,51 S
1121 R1121 S R1047,71 S
1149 R1115 S R1055,65 S
1113 R1146 S R1052,97 S
1113 R1114 S R1052,59 S
1125 R1124 S R1049,65 S
1124 R1122 S R1052,75 S
1133 R1137 S R1047,78 S
1111 R1114 S R1047,84 S
1104 R1103 S R1053,54 S
1115 R1115 S R1051,54 S
1103 R1110 S S224,64,1 S
1106 R1101 S S S
1503 R1497 S S S
1163 R1162 S S S
1138 R1141 S S S
1125 R1129 S S S
1135 R1131 S S S
1132 R1132 R663 S R723,6
1121 R1121 R1122 S R1121
1140 R1138 R989 S R258
1136 R1140 R1139 S R
1114 R1114 R1110 S R1034,2097
1131 R1125 R1132 S R1067
1133 R1134 R1133 S R
1139 R1142 R1140 S R237,2100
1243 R1239 R1241 S R1242
1136 R1131 R1129 S R621
1118 R1133 R1129 S R
1097 R1101 R1102 S R631,2100
1096 R1094 R1095 S R1095
1091 R1092 R1091 S R376
1081 R1084 R1082 S R
1145 R1129 R1135 S R838,2103
1131 R1126 R1124 S S881,0,1
1114 R1124 R1124 S S
2679 R2672 S523,0,1 R2102 S
1092 R1105 S R1049,77 S
1080 R1082 S R1050,36 S
1110 R1082 S R1050,29 S
1090 R1113 S R1050,61 S
1137 R1126 S R1053,42 S
1115 R1123 S R1053,94 S
1107 R1107 S R1051,51 S
1090 R1096 S R1049,57 S
1093 R1091 S R1051,39 S
1096 R1092 S R1051,42 S
1092 R1096 S R1049,46 S
1110 R1098 S R1051,43 S
1083 R1098 S R1049,60 S
1095 R1089 S R1053,30 S
1095 R1099 S R1050,45 S
1101 R1099 S R1057,44 S
1101 R1099 S R1052,44 S
1142 R1139 S S204,49,1 S
1089 R1098 S S S
1081 R1081 S S S
1113 R1102 S S S
1138 R1143 S S S
1144 R1140 S S S
1121 R1121 S S S
1112 R1113 R S R68,7
1112 R1115 R418 S R1112
1180 R1181 R S R923
1702 R1698 R1368 S R
1127 R1130 R1128 S R989,2098
1126 R1125 R1022 S R1111
1074 R1076 R1077 S R
1125 R1123 R1066 S R115,2099
1223 R1220 R1222 S R1223
1698 R1701 R1698 S R764
1217 R1204 R1205 S R49,2101
1156 R1165 R1165 S R1157
2574 R2567 R2567 S R894
1111 R1124 R1122 S R691,2102
1388 R1384 R1387 S S1031,0,1
1120 R1106 R1104 S S
1107 R1126 R1125 S S
1118 R1113 R1041 S S
2903 R2903 S487,0,1 R2101 S
1213 R1219 S R1000,124 S
1124 R1110 S R917,55 S
1105 R1118 S R971,81 S
1122 R1125 S R1059,51 S
2355 R2347 S R171,38 S
1115 R1117 S R780,73 S
1084 R1091 S R1050,62 S
1120 R1100 S R880,32 S
1086 R1104 S R1050,70 S
1087 R1088 S R1017,35 S
1107 R1092 S R1027,37 S
1086 R1101 S R1051,56 S
1089 R1089 S R1050,35 S
1098 R1094 S R1051,40 S
1097 R1098 S R922,45 S
1096 R1095 S R1052,45 S
1098 R1098 S R1052,45 S
1093 R1095 S R1051,46 S
1101 R1096 S S921,41,1 S
1121 R1122 S S S
1702 R1695 R S R125,7
1129 R1135 R1185 S R1129
1342 R1332 R1344 S R847
1451 R1462 R1457 S R
1568 R1566 R1566 S R1420,2094
1189 R1185 R1191 S R680
1277 R1282 R1275 S R
1113 R1116 R1116 S R797,2102
1123 R1120 R1122 S R1124
2781 R2779 R2778 S R681,2100
2004 R1989,14 R1991,14 S R1600
1147 R1148 R1147 S R
1157 R1132 R1132 S R607,2101
1352 R1378 R1377 S S1112,0,1
1143 R1142 R1142 S S
4240 R4235 S333,0,1 R2103,11 S
1146 R1153 S R1060,89 S
1110 R1111 S R1053,77 S
1117 R1115 S R1054,56 S
1114 R1116 S R1051,64 S
1107 R1107 S R1014,60 S
1108 R1108 S R1052,57 S
1105 R1106 S R1051,56 S
1101 R1105 S R1052,53 S
1113 R1108 S R1054,48 S
1112 R1110 S R1052,61 S
1110 R1111 S R1053,59 S
1103 R1105 S R944,56 S
1119 R1120 S R1064,53 S
1110 R1108 S R1057,56 S
1110 R1110 S R1051,54 S
1106 R1109 S R978,57 S
1102 R1102 S R1051,53 S
1125 R1123 S S386,52,1 S
1120 R1123 S S S
1125 R1121 S S S
1163 R1144 S S S
1137 R1157 S S S
1152 R1152 S S S
1563 R1557 R601 S R1307,5
1152 R1137 R1035 S R794
2051 R2068 R1909 S R312,2097
1121 R1122 R1061 S R1120
1123 R1125 R1047 S R669
1130 R1128 R1098 S R
1131 R1131 R1047 S R618,2100
1137 R1134 R1047 S R1136
1172 R1172 R1125 S R347
1208 R1207 R1205 S R
1167 R1141 R1142 S R1098,2102
1137 R1165 R1164 S R1003
1678 R1682 R1683 S R
1317 R1314 R1314 S R1030,2100
3070 R3061 R3064 S S683,0,1
2759 R2772 S626,0,1 R2102 S
1102 R1104 S R1020,60 S
1089 R1092 S R1050,48 S
1110 R1102 S R1053,38 S
1095 R1100 S R1050,59 S
1081 R1085 S R1050,44 S
1081 R1081 S R1049,30 S
1079 R1079 S R1051,30 S
1087 R1086 S R1050,30 S
1114 R1107 S R1052,37 S
1090 R1098 S R1045,70 S
1096 R1093 S R1051,36 S
1087 R1090 S R1049,48 S
1097 R1093 S R1051,37 S
1108 R1105 S R1051,46 S
1098 R1104 S R1049,59 S
1101 R1098 S R1058,47 S
1085 R1087 S R1049,44 S
1105 R1104 S S243,32,1 S
1112 R1110 S S S
1432 R1430 S S S
1149 R1144 S S S
1116 R1123 S S S
1089 R1094 S S S
1086 R1085 R205 S R259,6
1111 R1107 R1105 S R1112
1103 R1104 R1107 S R732
1295 R1289 R1192 S R
1130 R1132 R1125 S R695,2099
2762 R2766 R2710 S R1405
1119 R1116 R1115 S R355,2120
1131 R1106 R1106 S R1131
1104 R1131 R1132 S R615
1107 R1108 R1106 S R
1098 R1098 R1099 S R597,2100
1159 R1149 R1150 S R1158
1108 R1116 R1115 S R347
1084 R1090 R1087 S R
1081 R1080 R1081 S R823,2101
1104 R1097 R1100 S S910,0,1
1102 R1106 R1104 S S
2697 R2692 S538,0,1 R2103 S
1107 R1109 S R1052,68 S
1087 R1093 S R1049,54 S
1089 R1088 S R1051,36 S
1090 R1089 S R1050,39 S
1088 R1089 S R1049,41 S
1053 R1050 S R1012,37 S
1089 R1093 S R1050,43 S
1094 R1093 S R1051,38 S
1110 R1093 S R1051,44 S
1092 R1111 S R1054,58 S
1099 R1094 S R1051,39 S
1109 R1106 S R1051,49 S
1091 R1096 S R1048,59 S
1081 R1083 S R1052,38 S
1080 R1082 S R1050,31 S
1082 R1081 S R1049,30 S
1075 R1073 S R1031,31 S
1129 R1125 S S275,47,1 S
1112 R1114 S S S
1113 R1112 S S S
1103 R1104 S S S
1101 R1102 S S S
1096 R1096 S S S
1100 R1099 S S S
1101 R1100 S S S
1097 R1098 R873 S R924,6
1137 R1099 R1099 S R1137
1103 R1140 R1140 S R40
1119 R1122 R1121 S R88,2095
1211 R1207 R1209 S R1211
1133 R1130 R1134 S R802
1101 R1107 R1101 S R
1089 R1092 R1091 S R418,2103
1107 R1103 R1106 S R1104
1132 R1132 R1132 S R579
1114 R1111 R1112 S R
1091 R1080 R1090 S R661,2099
1084 R1102 R1090 S R1085
1083 R1083 R1083 S R355
1102 R1101 R1102 S R
1102 R1099 R1097 S R828,2104
1129 R1123 R1000 S S923,0,1
1094 R1103 R1100 S S
2628 R2624 S486,0,1 R2101 S
1101 R1102 S R824,50 S
1876 R1874 S R782,47 S
1087 R1092 S R1050,61 S
1082 R1083 S R1013,33 S
1080 R1079 S R1050,33 S
1091 R1084 S R1050,30 S
1082 R1091 S R1050,41 S
1091 R1087 S R1051,31 S
1081 R1086 S R1049,41 S
1108 R1100 S R1054,32 S
1098 R1086 S R1050,55 S
1095 R1109 S R1051,49 S
1083 R1088 S R1050,43 S
1090 R1087 S R1050,35 S
1094 R1095 S R1052,37 S
1094 R1093 S R1050,44 S
1100 R1101 S R945,43 S
1099 R1099 S S842,49,1 S
1123 R1094 S S S
1311 R1331 S S S
1132 R1135 S S S
1122 R1122 S S S
1124 R1123 S S S
1112 R1113 S S S
1999 R1994 R1678 S R1737,7
1143 R1145 R1141 S R365
1537 R1536 R1539 S R215,2098
1809 R1810 R1809 S R1810
1119 R1121 R1118 S R77
1252 R1253 R1253 S R191,2102
1681 R1679 R1681 S R1682
1105 R1112 R1110 S R231
1340 R1336 R1337 S R110,2104
1320 R1319 R1319 S R1320
1151 R1150 R1103 S R672
1100 R1106 R1104 S R
1123 R1113 R1116 S R602,2100
1119 R1124 R1121 S R1065
1121 R1121 R1124 S S56,0,1
3067 R3059 S629,0,1 R2101 S
1688 R1696 S R453,81 S
1236 R1236 S R419,81 S
1101 R1103 S R968,58 S
1092 R1095 S R1034,50 S
1108 R1104 S R558,41 S
1090 R1094 S R1050,58 S
1108 R1096 S R752,38 S
1091 R1104 S R1052,61 S
1085 R1087 S R1051,33 S
1637 R1633 S R782,36 S
1096 R1097 S R1048,68 S
1507 R1504 S R944,43 S
1094 R1097 S R1053,56 S
1093 R1093 S R1027,40 S
1099 R1098 S R1050,42 S
1126 R1093 S R1024,48 S
1083 R1121 S R1050,76 S
1095 R1081 S R1050,34 S
1092 R1102 S R1028,41 S
1104 R1104 S S678,42,1 S
1113 R1112 S S S
2238 R2231 S S S
1128 R1130 R644 S R722,6
2946 R2941 R1469 S R1379
1273 R1274 R596 S R743,2095
1153 R1155 R820 S R1156
1134 R1138 R1136 S R201
1116 R1120 R889 S R
1391 R1383 R1387 S R1339,2100
1727 R1729 R1727 S R762
1110 R1114 R1113 S R
1098 R1100 R1099 S R1070,2102
1104 R1102 R1103 S R1031
1798 R1796 R1797 S R
1327 R1328 R1326 S R1097,2102
2736 R2722 R2730 S S658,0,1
1527 R1536 R1530 S S
2968 R2969 S821,0,1 R2102 S
1123 R1123 S R960,70 S
1114 R1117 S R1020,66 S
1111 R1110 S R1004,61 S
1749 R1746 S R997,61 S
1089 R1098 S R1048,74 S
1089 R1089 S R880,34 S
1088 R1088 S R1050,40 S
1088 R1087 S R1028,37 S
1085 R1086 S R1049,38 S
1090 R1088 S R1016,53 S
1120 R1118 S R1055,41 S
1101 R1101 S R1018,49 S
1119 R1119 S R1048,53 S
1173 R1172 S R1057,48 S
1357 R1315 S R532,43 S
1104 R1149 S R932,141 S
1181 R1140 S R1097,50 S
1088 R1130 S R933,80 S
1094 R1095 S S372,35,1 S
1090 R1090 S S S
1101 R1102 S S S
1172 R1155 R288 S R334,7
1165 R1167 R1165 S R1166
1136 R1141 R1139 S R602
1152 R1151 R1152 S R
1134 R1123 R1121 S R725,2095
1132 R1144 R1144 S R1133
1189 R1185 R1189 S R242
1129 R1128 R969 S R
1135 R1141 R965 S R1109,2101
1128 R1129 R1128 S R991
1299 R1123 R1297 S R
2431 R2602 R2432 S R1756,2110
1802 R1801 R1802 S R345
1141 R1147 R1142 S R507,2092
1291 R1289 R1271 S S1214,0,1
1139 R1136 R1054 S S
3181 R3169 S885,0,1 R2102,12 S
1118 R1134 S R982,83 S
1110 R1112 S R861,64 S
1135 R1135 S R943,162 S
3585 R3576 S R210,53 S
1096 R1109 S R1047,89 S
1089 R1090 S R1050,43 S
1087 R1087 S R1052,36 S
1113 R1087 S R1049,37 S
1104 R1127 S R1053,63 S
1115 R1110 S R1051,53 S
1102 R1106 S R1051,63 S
1094 R1098 S R1050,52 S
1087 R1090 S R1050,43 S
1087 R1083 S R1051,34 S
1101 R1102 S R1051,38 S
1095 R1094 S R1050,51 S
1091 R1093 S R1050,46 S
1093 R1090 S R1051,38 S
1109 R1108 S S379,44,1 S
1104 R1105 S S S
1103 R1106 S S S
1168 R1151 S S S
1116 R1131 R135 S R728,9
1123 R1120 R1120 S R1122
1095 R1101 R1099 S R252
1086 R1087 R918 S R
1086 R1086 R1086 S R924,2093
1116 R1110 R1113 S R1116
1092 R1097 R1096 S R62
1089 R1088 R1088 S R0,2103
1099 R1098 R1097 S R1115
1131 R1127 R1127 S R998
1338 R1329 R1336 S R
1112 R1122 R1118 S R468,2114
1097 R1098 R1096 S R1096
1115 R1113 R1114 S R535
1116 R1113 R1116 S R
1183 R1188 R1184 S R778,2102
1133 R1121 R1125 S S962,0,1
1133 R1142 R1139 S S
3447 R3439 S1049,0,1 R2102 S
2975 R2976 S R442,90 S
1279 R1285 S R949,91 S
2192 R2187 S R765,69 S
1413 R1377 S R351,87 S
1077 R1130 S R1045,110 S
1079 R1068 S R1050,24 S
1082 R1080 S R1050,29 S
1088 R1088 S R1052,31 S
1092 R1091 S R1049,40 S
1085 R1085 S R1050,42 S
1089 R1091 S R1052,34 S
1087 R1086 S R1049,39 S
1081 R1082 S R1049,38 S
1080 R1080 S R1051,30 S
1076 R1076 S R1050,28 S
1076 R1076 S R1050,27 S
1078 R1078 S R1050,25 S
1079 R1080 S R1050,30 S
1103 R1070,26 S S874,26,1 S
1250 R1235 S S S
1139 R1142 S S S
1110 R1115 R361,16 S R803,12
1147 R1145 R1146 S R1147
1120 R1122 R1122 S R152
1107 R1113 R1110 S R
1239 R1239 R1236 S R1222,2092
1095 R1096 R1097 S R880
1126 R1120 R1123 S R
1370 R1371 R1371 S R611,2101
1100 R1104 R1101 S R1098
1088 R1088 R1090 S R394
1086 R1087 R1086 S R
1514 R1498 R1504 S R1192,2102
1466 R1465 R1466 S R914
2075 R2080 R2074 S R520,2107
1589 R1589 R1540 S S1196,0,1
1148 R1149 R1146 S S
2832 R2831 S562,0,1 R2102,8 S
1119 R1127 S R667,86 S
1134 R1113 S R1053,63 S
1100 R1124 S R1050,82 S
1110 R1109 S R958,98 S
1066 R1066 S R1013,58 S
1120 R1117 S R1019,54 S
1094 R1100 S R1049,71 S
1114 R1111 S R1050,44 S
1104 R1104 S R1050,63 S
1098 R1098 S R1050,53 S
1097 R1098 S R1050,49 S
1095 R1095 S R1051,46 S
1108 R1108 S R1059,43 S
1099 R1098 S R1048,54 S
2344 R2328 S R524,48 S
1089 R1107 S R1051,76 S
1089 R1089 S R1050,35 S
1089 R1090 S R933,38 S
1100 R1098 S S340,38,1 S
1108 R1106 S S S
1124 R1120 S S S
1154 R1151 S S S
1159 R1154 S S S
1153 R1157 R536 S R679,7
1274 R1278 R1277 S R1274
1128 R1127 R1129 S R148
1634 R1630 R1583 S R521,2095
1122 R1127 R1122 S R1122
1116 R1117 R1009 S R465
1122 R1120 R1122 S R
1115 R1119 R1016 S R780,2107
1125 R1117 R49 S R1125
1134 R1139 R S R196
1150 R1138 R614 S R
1130 R1146 R992 S R1111,2107
1129 R1127 R849 S R989
1125 R1124 R1124 S R
1129 R1130 R792 S R298,2096
1168 R1132 R1063 S R1167
2524 R2559 R958 S S257,0,1
1118 R1119 R1120 S S
1155 R1154 R1153 S S
1118 R1118 R1119 S S
1178 R1179 R1179 S S
2524 R2523 S365,0,1 R2101 S
1105 R1107 S R1014,56 S
1113 R1112 S R1053,53 S
1110 R1112 S R1053,60 S
1109 R1110 S R1052,58 S
1108 R1107 S R1052,57 S
1105 R1103 S R1051,54 S
1133 R1134 S R1051,78 S
1117 R1116 S R1052,59 S
1109 R1109 S R1057,65 S
1098 R1099 S R1051,49 S
1094 R1097 S R1050,49 S
1094 R1095 S R1051,44 S
1106 R1092 S R1050,44 S
1094 R1106 S R1051,55 S
1096 R1097 S R1055,43 S
1093 R1094 S R1052,40 S
1093 R1091 S R1051,40 S
1130 R1128 S S201,43,1 S
1126 R1126 S S S
1122 R1123 S S S
1122 R1123 R1026 S R1076,5
1125 R1122 R1124 S R1026
1130 R1131 R1076 S R
1115 R1115 R1116 S R239,2105
1143 R1142 R1141 S R1142
1122 R1122 R1123 S R720
1109 R1111 R1111 S R
1108 R1106 R1108 S R526,2094
1107 R1108 R1107 S R1107
1145 R1109 R1108 S R474
1063 R1100 R1099 S R
1108 R1108 R1110 S R735,2107
1108 R1108 R1108 S R1108
1116 R1113 R1114 S R257
1122 R1123 R1121 S R
1123 R1123 R1124 S R1003,2100
1133 R1134 R1132 S S724,0,1
1122 R1124 R1124 S S
2339 R2336 S206,0,1 R2103 S
1125 R1123 S R983,54 S
1103 R1105 S R1004,72 S
1096 R1098 S R1050,50 S
1100 R1102 S R1052,45 S
1095 R1094 S R1050,49 S
1095 R1096 S R1052,43 S
1095 R1094 S R1050,46 S
1094 R1095 S R1051,44 S
1093 R1091 S R1051,42 S
1103 R1102 S R1057,43 S
1120 R1120 S R569,48 S
2406 R2401 S R1051,69 S
1119 R1123 S R1046,1364 S
1106 R1108 S R1052,64 S
1075 R1076 S R1027,52 S
1107 R1105 S R1054,49 S
1104 R1105 S R1052,54 S
1122 R1120 S S819,52,1 S
1110 R1113 S S S
1120 R1116 S S S
1131 R1131 S S S
1117 R1120 S S S
1121 R1118 S S S
1120 R1121 R145 S R200,6
1117 R1120 R1120 S R1117
1126 R1123 R1123 S R788
1122 R1122 R1062 S R
1153 R1121 R1122 S R513,2100
1118 R1149 R1149 S R1117
1120 R1119 R1121 S R468
1121 R1122 R1121 S R
1119 R1118 R1118 S R770,2123
1119 R1117 R1119 S R1118
1128 R1132 R1129 S R213
1118 R1118 R1118 S R
1113 R1119 R1116 S R1072,2075
1129 R1121 R1126 S R1029
1130 R1130 R1129 S R
1130 R1129 R1127 S R258,2102
1109 R1109 R1110 S R1107
1094 R1103 R1100 S S368,0,1
3198 R3191 S1024,0,1 R2102 S
1131 R1124 S R1035,97 S
1114 R956 S R836,79 S
1115 R1117 S R1046,71 S
1102 R1103 S R1050,61 S
1099 R1099 S R1008,50 S
1097 R1097 S R1050,48 S
1096 R1096 S R1054,46 S
1102 R1099 S R1051,49 S
1114 R1097 S R1050,45 S
1096 R1115 S R1050,65 S
1097 R1097 S R1051,44 S
1141 R1142 S R1053,46 S
1113 R1110 S R1053,49 S
1111 R1112 S R1051,62 S
1107 R1108 S R1053,57 S
1107 R1106 S R985,56 S
1103 R1105 S R1052,55 S
1138 R1136 S S571,47,1 S
1126 R1125 S S S
1140 R1139 S S S
1118 R1120 S S S
1134 R1113 S S S
1110 R1130 S S S
704 R708 S S S
