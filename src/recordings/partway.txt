0 R R R R
1568 R1487,964 R1595 R1572 R1598
1413 R1358,73 R1420 R1417 R1414
1249 R1191,58 R1251 R1247 R1221
1193 R1121,53 R1177 R1183 R1170,21
1170 R1121,71 R1185 R1182 R1174
1106 R1062,39 R1106 R1104 R1106
1085 R1049,46 R1088 R1087 R1084
1104 R1061,33 R1097 R1098 R1106
1119 R1051,45 R1104 R1107 R1116
1109 R1060,69 R1127 R1126 R1112
1095 R1050,47 R1095 R1094 R1083,13
1083 R1049,45 R1086 R1083 R1081
1094 R1051,33 R1093 R1094 R1094
1127 R1060,43 R1102 R1107 R1128
1092 R1058,67 R1115 R1112 R1078,11
1087 R1050,35 R1091 R1089 R1088
1087 R1054,38 R1083 R1087 R1086
1172 R1035,32 R1159 R1164 R1173
1145 R1045,146 R1148 R1147 R1144
1118 R1060,77 R1122 R1118 R1094
1111 R1051,54 R1113 R1112 R1138
1126 R1051,59 R1120 R1124 R1113,11
1108 R1047,82 R1112 R1111 R1110
1165 R1038,54 R1160 R1159 R1163
1119 R1044,105 R1122 R1124 R1120
1121 R1058,65 R1120 R1120 R1120
1110 R1049,64 R1113 R1113 R1111
1109 R1057,60 R1111 R1108 R1107
1118 R1051,51 R1117 R1118 R1078,42
1114 R1056,72 R1115 R1115 R1112
1107 R1055,54 R1106 R1106 R1110
1102 R1057,52 R1104 R1103 R1100
1104 R1050,46 R1103 R1102 R1083,20
1211 S358,52,1 R1191 R1206 R1213
1230 S R1232 R1225 R1228
1195 S R1203 R1201 R1197
1181 S R1184 R1180 R1172
1204 S R1202 R1205 R1189
1124 S R1129 R1130 R1123
1144 S R1147 R1144 R1145
1138 S R1105 R1136 R1136
1199 S R1196 R1194 R1202
1147 S R1149 R1149 R1106,39
1165 S R1150 R1162 R1166
1182 S R1184 R1181 R1182
1191 S R1174 R1161 R1183
1174 S R1203 R1205 S437,0,1
1202 S R1208 R1202 S
1200 S R1198 R1202 S
1179 S R1174 R1175 S
1177 S R1180 R1177 S
1220 S R1223 R1224 S
1224 S R1225 R1224 S
1223 S R1214 R1219 S
1291 S R1292 R1293 S
1274 S R1280 R1276 S
1289 S R1285 R1286 S
1313 S R1301 R1319 S
1239 S R1228 R1209,25 S
1301 S R1305 R1270 S
3149 R2103 S961,0,1 R3153 S
1272 R1197,120 S R1279 S
1325 S784,50,1 S R1318 S
1371 S S R1373 S
1340 S S R1340 S
1351 S S R1354 S
1387 S S R1386 S
1356 S S R1357 S
1395 S S R1392 S
1364 S S R1363 S
1376 S S R1385 S
1453 S S R1446 S
1405 S R595 R1408 R589
1428 S R1424 R1426 R1426
1367 S R1373 R1370 R1368
1421 S R1403 R1417 R1421
1472 S R1484 R1471 S1293,0,1
1453 S R1434 R1436 S
1448 S S396,0,1 R1464 S
3035 R2102 R2171 R3035 R2160,34
1425 R1326,127 R1429 R1429 R1428
1424 R1341,83 R1422 R1424 R1422
1415 R1320,103 R1405,15 R1417 R1416
1455 R1315,85 R1454 R1452 R1438
1410 R1339,130 R1411 R1411 R1428
1415 R1340,71 R1416 R1418 R1413
1418 R1340,75 R1416 R1415 R1418
1406 R1342,75 R1405 R1379 R1408
1414 R1327,65 R1414 R1413 R1411
1429 R1246,172 R1428 R1415 R1429
1408 R1333,107 R1408 R1405 R1408
1409 R1345,62 R1413 R1410 R1409
1455 R1293,100 R1424 R1450 R1456
1418 R1343,111 R1423 R1423 R1399
1414 R1342,74 R1415 R1414 R1419
1431 R1343,70 R1423 R1421 R1430
1416 R1345,87 R1424 R1426 R1416
1411 R1342,73 R1412 R1412 R1411
1414 R1344,69 R1413 R1413 R1413
1412 R1344,69 R1414 R1412 R1410
1399 R1333,68 R1398 R1398 R1402
1395 R1330,65 R1397 R1396 R1393
1393 R1335,59 R1393 R1392 R1394
1393 R1334,60 R1393 R1358 R1379
1409 R1334,79 R1407 R1411 R1409
1394 S724,45,1 R1395 R1391 R1356,39
1477 S R1470 R1474 R1476
1502 S R1489 R1488 R1502
1459 S R1482 R1479 R1461
1482 S R1459 R1461 R1482
1479 S R1494 R1498 R1479
1417 S R1424 R1420 R1415
1504 S R1494 R1497 R1503
1548 S R1546 R1547 R1508,40
1483 S R1493 R1490 R1483
1478 S R1476 R1474 R1477
1518 S R1518 R1518 S443,0,1
1544 S R1541 R1545 S
1502 S R1501 R1503 S
1580 S R1565 R1564 S
1482 S R1497 R1498 S
1520 S R1505 R1504 S
1530 S R1549 R1545 S
1518 S R1521 R1521 S
1514 S R1483 R1510 S
1503 S R1529 R1504 S
1563 S R1563 R1565 S
1538 S R1538 R1536 S
1551 R1408,44 S61,0,1 R1533 S
1501 R1416,111 S R1521 S
1540 S1254,90,1 S R1529 S
1556 S S R1567 S
1569 S S R1567 S
1529 S S R1531 S
1557 S S R1557 S
1565 S S R1563 S
1615 S S R1614 S
1558 S S R1557 S
1593 S S R1597 S
1574 S R663 R1573 R676
1578 S R1577 R1578 R1578
1596 S R1579 R1578 R1596
1617 S R1636 R1632 R1619
1601 S R1604 R1605 S617,0,1
1611 S S1010,0,1 R1610 S
3527 R2103 R2127 R3525 R2116,39
1543 R1473,107 R1550 R1546 R1544
1550 R1474,69 R1548 R1550 R1550
1572 R1477,72 R1571 R1570 R1570
1555 R1477,96 R1557 R1557 R1557
1552 R1467,88 R1545 R1550 R1551
1546 R1479,72 R1549 R1548 R1545
1532 R1464,68 R1535 R1531 R1534
1528 R1467,64 R1531 R1529 R1527
1525 R1464,64 R1523 R1526 R1524
1524 R1468,56 R1525 R1522 R1526
1525 R1466,58 R1526 R1525 R1526
1510 R1451,60 R1511 R1513 R1507
1510 R1456,54 R1510 R1508 R1487
1518 R1451,58 R1518 R1518 R1518
1527 R1435,83 R1526 R1526 R1528
1508 R1452,75 R1506 R1511 R1507
1515 R1435,57 R1495 R1494 R1515
1496 R1437,80 R1518 R1517 R1497
1493 R1436,60 R1491 R1492 R1489
1513 R1436,74 R1514 R1512 R1516
1494 R1437,59 R1494 R1496 R1495
1496 R1436,58 R1466 R1493 R1494
1478 R1420,61 R1479 R1481 R1478
1659 S532,46,1 R1649 R1653 R1652
1563 S R1564 R1534 R1570
1575 S R1579 R1577 R1576
1573 S R1570 R1570 R1574
1543 S R1547 R1547 R1540
1615 S R1610 R1611 R1578
1532 S R1539 R1535 R1535
1615 S R1612 R1612 R1613
1520 S R1526 R1526 R1459,65
1614 S R1603 R1607 R1613
1553 S R1556 R1557 S1307,0,1
1608 S R1605 R1605 S
1639 S R1641 R1623 S
1606 S R1608 R1608 S
1582 S R1581 R1582 S
1567 S R1567 R1568 S
1591 S R1588 R1591 S
1562 S R1569 R1566 S
1614 S R1617 R1612 S
1600 S R1597 R1601 S
1585 S R1580 R1583 S
1552 S R1556 R1555 S
2237 R2104 S115,0,1 R2240 S
1536 R1477,66 S R1535 S
1681 S477,43,1 S R1634 S
1644 S S R1653 S
1650 S S R1657 S
1607 S S R1602 S
1611 S S R1615 S
1607 S S R1603 S
1663 S S R1663 S
1571 S S R1560 S
1649 S R314 R1643 R333
1621 S R1618 R1617 R1622
1597 S R1605 R1604 R1596
1603 S R1602 R1601 R1603
1579 S R1589 R1587 S927,0,1
1570 S S1354,0,1 R1568 S
1588 S S R1587 S
2296 R2101 R2152 R2294 R2115,32
1572 R1491,103 R1572 R1572 R1574
1590 R1500,80 R1589 R1590 R1590
1570 R1491,90 R1571 R1568 R1569
1567 R1494,80 R1567 R1569 R1568
1564 R1496,66 R1565 R1563 R1562
1572 R1493,70 R1570 R1573 R1574
1558 R1477,96 R1559 R1559 R1557
1555 R1498,59 R1559 R1556 R1555
1540 R1480,60 R1528 R1540 R1539
1543 R1482,59 R1551 R1541 R1545
1543 R1480,63 R1546 R1542 R1543
1545 R1481,63 R1542 R1548 R1542
1544 R1483,61 R1544 R1543 R1545
1543 R1465,82 R1545 R1542 R1544
1543 R1482,57 R1542 R1544 R1543
1526 R1466,61 R1528 R1526 R1526
1536 R1465,62 R1525 R1534 R1535
1526 R1468,67 R1536 R1529 R1525
1526 R1470,58 R1525 R1524 R1529
1522 R1471,58 R1506 R1524 R1522
1535 R1469,50 R1530 R1533 R1532
1535 R1451,69 R1517 R1515 R1537
1510 S1430,96,1 R1536 R1535 R1512
1584 S R1569 R1576 R1582
1609 S R1612 R1611 R1609
1620 S R1621 R1617 R1595
1628 S R1631 R1632 R1629
1645 S R1639 R1645 R1646
1621 S R1624 R1618 R1620
1586 S R1586 R1588 R1586
1565 S R1570 R1566 R1519,43
1573 S R1573 R1571 R1575
1605 S R1597 R1605 R1605
1586 S R1591 R1587 S445,0,1
1644 S R1642 R1644 S
1594 S R1596 R1595 S
1612 S R1612 R1612 S
1607 S R1606 R1608 S
1617 S R1618 R1615 S
1619 S R1619 R1619 S
1622 S R1622 R1621 S
1614 S R1613 R1614 S
1646 S R1633 R1646 S
1607 S R1593 R1609 S
2792 R2104 S623,0,1 R2791 S
1560 R1487,103 S R1563 S
1625 S521,51,1 S R1623 S
1695 S S R1697 S
1643 S S R1639 S
1717 S S R1709 S
1663 S S R1672 S
1622 S S R1623 S
1625 S S R1625 S
1599 S S R1599 S
1609 S R598 R1613 R603
1666 S R1661 R1661 R1647
1683 S R1666 R1659 R1702
1680 S R1676 R1661 R1682
1660 S R1681 R1678 S450,0,1
1678 S S829,0,1 R1680 S
3281 R2104,7 R2178 R3279 R2169,32
1636 R1513,115 R1643 R1638 R1633
1614 R1520,113 R1598 R1615 R1616
1601 R1520,95 R1617 R1601 R1603
1605 R1524,82 R1606 R1604 R1604
1610 R1523,87 R1610 R1572 R1559
1598 R1521,80 R1597 R1600 R1597
1607 R1532,68 R1605 R1603 R1607
1596 R1524,79 R1597 R1596 R1598
1585 R1497,84 R1587 R1589 R1583
1576 R1513,73 R1574 R1574 R1579
1574 R1510,65 R1575 R1576 R1573
1577 R1511,64 R1579 R1575 R1577
1577 R1508,68 R1575 R1575 R1574
1577 R1510,68 R1576 R1581 R1579
1575 R1511,64 R1576 R1576 R1574
1581 R1509,67 R1581 R1578 R1580
1578 R1511,70 R1576 R1578 R1578
1577 R1508,70 R1580 R1579 R1581
1560 R1494,69 R1557 R1559 R1558
1554 R1496,62 R1525,35 R1557 R1556
1562 R1493,62 R1556 R1560 R1562
1559 R1465,97 R1563 R1556 R1559
1667 S777,51,1 R1659 R1665 R1664
1653 S R1654 R1656 R1656
1583 S R1589 R1584 R1582
1621 S R1615 R1619 R1621
1669 S R1671 R1668 R1668
1754 S R1717 R1755 R1755
1619 S R1620 R1618 R1617
1642 S R1650 R1648 R1613
1629 S R1623 R1625 R1622,36
1628 S R1626 R1625 R1629
1723 S R1694 R1717 S667,0,1
1679 S R1691 R1665 S
1671 S R1671 R1695 S
1618 S R1644 R1621 S
1636 S R1630 R1593 S
1677 S R1676 R1717 S
1637 S R1644 R1641 S
1603 S R1605 R1602 S
1688 S R1678 R1685 S
1623 S R1629 R1623 S
1744 S R1716 R1720 S
1646 R1245 S352,0,1 R1670 S
1684 R1685 S R1684 S
1684 S1158,0,1 S R1654 S
1714 S S R1710 S
1690 S S R1690 S
1661 S S R1662 S
1673 S S R1657 S
1651 S S R1669 S
1663 S S R1664 S
1631 S S R1631 S
1765 S R115 R1757 R160
1641 S R1672 R1652 R1644
1695 S R1685 R1687 R1694
1684 S R1690 R1688 R1683
1719 S R1715 R1720 S918,0,1
1669 S S1210,0,1 R1670 S
3646 R2105 R2150 R3620 R2129,33
1611 R1538,109 R1617 R1614 R1612
1640 R1553,59 R1627 R1607 R1639
1634 R1562,92 R1644 R1666 R1635
1615 R1550,69 R1616 R1614 R1614
1615 R1536,65 R1615 R1617 R1616
1603 R1540,75 R1596 R1601 R1600
1626 R1538,64 R1628 R1623 R1630
1602 R1519,107 R1603 R1602 R1600
1603 R1539,62 R1602 R1604 R1567
1621 R1543,59 R1601 R1601 R1621
1598 R1541,81 R1587 R1619 R1597
1624 R1523,76 R1619 R1619 R1599,26
1602 R1537,87 R1606 R1605 R1600
1600 R1538,63 R1599 R1601 R1602
1604 R1541,59 R1605 R1602 R704,900
1603 R1541,65 R1608 R1609 R1604
1611 R1515,72 R1603 R1578 R1609
1580 R1522,89 R1589 R1585 R1580
1629 R1476,84 R1615 R1620 R1628
1600 R1523,102 R1603 R1604 R1601
1605 R1521,80 R1605 R1603 R1604
1609 R1510,96 R1609 R1588 R1608
1717 S285,74,1 R1710 R1713 R1711
1691 S R1693 R1690 R1671
1678 S R1687 R1684 R1690
1637 S R1622 R1636 R1635
1632 S R1647 R1633 R1631
1676 S R1671 R1677 R1677
1672 S R1673 R1669 R1597,76
1675 S R1676 R1677 R1636,38
1645 S R1645 R1644 R1644
1676 S R1662 R1681 R1608
1721 S R1711 R1716 S995,0,1
1685 S R1691 R1685 S
1647 S R1648 R1647 S
1670 S R1667 R1670 S
1651 S R1653 R1654 S
1655 S R1645 R1654 S
1642 S R1637 R1624 S
1707 S R1705 R1705 S
1698 S R1702 R1699 S
1659 S R1664 R1663 S
3302 R2101 S1136,0,1 R3302 S
1606 R1534,112 S R1607 S
1716 S435,48,1 S R1711 S
1670 S S R1669 S
1694 S S R1680 S
1663 S S R1678 S
1678 S S R1678 S
1696 S S R1697 S
1686 S S R1686 S
1678 S S R1681 S
1680 S R974 R1680 R936
1689 S R1688 R1690 R1674
1712 S R1696 R1709 R1727
1720 S R1720 R1721 R1710
1667 S R1685 R1671 S43,0,1
1659 S S317,0,1 R1654 S
2805 R2103 R2147 R2803 R2143,34
1635 R1546,104 R1634 R1637 R1636
1622 R1557,75 R1625 R1622 R1621
1635 R1553,70 R1627 R1626 R1621
1624 R1550,83 R1634 R1635 R1638
1622 R1554,71 R1622 R1619 R1623
1621 R1553,70 R1619 R1624 R1621
1619 R1556,64 R1599 R1617 R1617
1617 R1554,64 R1618 R1616 R1617
1623 R1554,63 R1615 R1598 R1624
1601 R1541,68 R1608 R1603 R1602
1676 R1493,91 R1653 R1658 R1657
1661 R1505,160 R1681 R1675 R1652
1639 R1548,111 R1638 R1638 R1639
1677 R1547,92 R1680 R1678 R1677
1635 R1536,140 R1635 R1635 R1635
1631 R1552,83 R1632 R1632 R1630
1634 R1555,78 R1634 R1636 R1637
1630 R1550,82 R1626 R1629 R1628
1619 R1535,80 R1594 R1617 R1619
1617 R1546,78 R1615 R1615 R1617
1615 R1524,87 R1617 R1585 R1617
1623 R1545,80 R1623 R1620 R1623
1704 S45,79,1 R1701 R1703 R1700
1687 S R1664 R1664 R1690
1709 S R1732 R1734 R1708
1713 S R1709 R1709 R1714
1707 S R1706 R1705 R1706
1707 S R1704 R1708 R1708
1690 S R1698 R1691 R1688
1739 S R1736 R1741 R1705,33
1696 S R1694 R1693 R1697
1716 S R1719 R1719 S800,0,1
1703 S R1703 R1701 S
1680 S R1680 R1680 S
1665 S R1668 R1666 S
1692 S R1693 R1694 S
1656 S R1657 R1657 S
1725 S R1720 R1722 S
1672 S R1682 R1677 S
1719 S R1711 R1716 S
1707 S R1709 R1705 S
1765 S R1762 R1766 S
2301 R2104 S150,0,1 R2303 S
1669 R1556,105 S R1653 S
1685 S419,85,1 S R1703 S
1652 S S R1618 S
1728 S S R1727 S
1720 S S R1720 S
1695 S S R1696 S
1683 S S R1684 S
1710 S S R1710 S
1717 S S R1715 S
1671 S R1162 R1673 R1175
1716 S R1717 R1712 R1717
1759 S R1757 R1762 R1758
1693 S R1696 R1692 S1412,0,1
1735 S R1727 R1734 S
1677 S S25,0,1 R1681 S
2441 R2102 R2137 R2438 R2137,36
1650 R1561,103 R1652 R1651 R1650
1673 R1565,79 R1636 R1652 R1674
1651 R1568,112 R1680 R1672 R1649
1652 R1564,80 R1658 R1652 R1652
1667 R1564,104 R1665 R1668 R1665
1647 R1563,88 R1649 R1647 R1647
1645 R1566,80 R1646 R1645 R1643
1646 R1565,81 R1645 R1644 R1646
1648 R1567,79 R1645 R1649 R1647
1645 R1563,85 R1650 R1647 R1648
934 R869,66 R904 R932 R934
