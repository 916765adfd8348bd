0 R R R R
1910 R1927 R1935 R1818,434 R1911
1679 R1681 R1678 R1617,68 R1677
1467 R1468 R1470 R1407,62 R1469
1348 R1348 R1347 R1288,64 R1349
2339 R2321,16 R2339 R2277,57 R2337
1208 R1212 R1209 R1146,67 R1210
1179 R1176 R1153,25 R1120,58 R1177
1121 R1121 R1120 R1073,48 R1120
1113 R1115 R1113 R1051,48 R1114
1101 R1102 R1102 R1051,63 R1102
1100 R1082,17 R1099 R1051,48 R1101
1105 R1104 R1106 R1057,50 R1105
1101 R1100 R1088 R1051,49 R1100
1128 R1118 R1098 R1050,50 R1129
1099 S920,0,1 R1142 R1051,76 R1099
1102 S R1102 R1050,49 R1101
1124 S R1124 R1051,53 R1126
1099 S R1090 R1052,70 R1097
1102 S R1112 R1050,49 R1101
1085 S R1089 R1049,52 R1084
1084 S R1085 R1051,35 R1087
1094 S R1095 R1051,32 R1095
1142 S R1126 R1053,47 R1139
1107 S R1118 R1049,93 R1108
1127 S R1104 R1012,57 R1126
1182 S R1202 S514,112,1 R1181
1212 S R1211 S R1212
1564 S R1559 S R1564
1320 S R1320 S R1322
1186 S R1188 S R1183
1283 S R1262 S R1271
1195 S S1041,0,1 S R1209
1201 S S S R1200
1214 S S S R1216
1324 S S S R1325
1347 S S S R1344
1334 S S S R1335
1433 S S S R1419
1511 S S S R1524
2838 R2145,42 R1717 R2101 R2507,0,1
1353 R1375 R1375 R1280,120 R1352
1351 R1352 R1350 R1283,68 R1351
1346 R1344 R1337 R1267,69 R1345
1348 R1346 R1360 R1265,83 R1348
1351 R1341 R1336 R1270,75 R1338
1350 R1346 R1346 R1272,79 R1366
1330 R1349 R1324 R1270,80 R1329
1450 R1430 R1394 R1255,55 R1397
1375 R1389 R1380 R1268,193 R1376
1401 R1390 R1392 R1301,97 R1402
1372 R1387 R1385 R1297,93 R1369
1365 R1365 R1365 R1301,71 R1366
1412 R1390 R1400 R1235,97 R1411
1424 S153,0,1 R1429 R1303,138 R1424
1398 S R1404 R1307,115 R1401
1423 S R1418 R1319,93 R1421
1404 S R1409 R1324,97 R1404
1409 S R1409 R1327,78 R1411
1401 S R1403 R1321,87 R1401
1411 S R1408 R1332,69 R1411
1387 S R1386 R1313,84 R1384
1478 S R1477 S886,61,1 R1479
1505 S R1505 S R1503
1444 S R1375 S R1447
1519 S R1546 S R1516
1527 S R1528 S R1527
1541 S R1520 S R1543
1590 S S417,0,1 S R1591
1546 S S S R1546
1559 S S S R1559
1564 S S S R1564
1601 S S S R1600
1767 S S S R1765
3132 R2658,36 R2553 R2104 R2920,0,1
1550 R1573 R1562 R1453,607 R1533,21
1550 R1551 R1549 R1455,93 R1552
1528 R1543 R1537 R1461,89 R1503
1550 R1531 R1533 R1461,65 R1577
1529 R1547 R1548 R1455,96 R1528
1532 R1519 R1522 R1443,70 R1529
1624 R1531 R1526 R1444,89 R1622
1570 R1657 R1667 R1443,203 R1575
1566 R1560 R1556 R1456,108 R1565
1626 R1616 R1627 R1396,148 R1625
1605 R1595 R1611 R1477,160 R1607
1610 S238,0,1 R1595 R1492,117 R1607
1582 S R1604 R1482,122 R1582
1556 S R1561 R1486,93 R1558
1570 S R1563 R1496,62 R1568
1585 S R1584 R1501,80 R1587
1601 S R1599 R1448,104 R1599
1578 S R1584 R1487,112 R1580
1560 S R1560 R1496,80 R1561
1669 S R1662 S184,55,1 R1665
1640 S R1641 S R1643
1666 S R1664 S R1666
1648 S R1651 S R1646
1680 S S1046,0,1 S R1682
1688 S S S R1667
1653 S S S R1641
1689 S S S R1689
1688 S S S R1689
1693 S S S R1694
3300 R2168,19 R2189 R2104,6 R3179,0,1
1661 R1712 R1680 R1540,186 R1660
1730 R1680 R1683 R1533,71 R1731
1706 R1727 R1732 R1550,197 R1703
1656 R1687 R1680 R1556,147 R1658
1693 R1688 R1689 R1561,98 R1693
1684 R1656 R1655 R1547,135 R1682
1675 R1699 R1702 R1576,131 R1678
1673 R1676 R1673 R1578,96 R1670
1681 R1674 R1672 R1584,90 R1681
1669 R1650 R1678 R1579,99 R1673
1667 S1072,0,1 R1665 R1580,88 R1664
1663 S R1666 R1579,90 R1664
1653 S R1651 R1565,83 R1653
1645 S R1647 R1566,85 R1617
1659 S R1654 R1564,81 R1665
1653 S R1658 R1569,95 R1656
1669 S R1652 R1563,86 R1667
1687 S R1700 S1398,108,1 R1689
1749 S R1748 S R1748
1719 S R1721 S R1718
1725 S R1726 S R1727
1781 S R1779 S R1780
1707 S S800,0,1 S R1703
1768 S S S R1770
1771 S S S R1774
1790 S S S R1786
1727 S S S R1731
1755 S S S R1753
2618 R2207,19 R2186 R2101 R2504,0,1
1694 R1706 R1700 R1606,120 R1691
1691 R1698 R1699 R1614,79 R1694
1698 R1696 R1696 R1616,80 R1696
1691 R1691 R1606 R1610,84 R1691
1680 R1682 R1752 R1614,74 R1682
1662 R1665 R1662 R1599,66 R1662
1665 R1664 R1662 R1599,65 R1663
1662 R1663 R1646 R1588,76 R1664
1683 R1661 R1665 R1601,61 R1683
1660 R1682 R1698 R1601,81 R1660
1647 S1107,0,1 R1648 R1586,60 R1646
1647 S R1647 R1586,61 R1644
1649 S R1647 R1583,63 R1648
1630 S R1611 R1570,65 R1631
1635 S R1637 R1571,59 R1634
1631 S R1630 R1567,67 R1633
1630 S R1630 R1570,65 R1628
1729 S R1702 S906,46,1 R1721
1670 S R1690 S R1679
1723 S R1723 S R1723
1779 S R1775 S R1779
1728 S R1734 S R1728
1713 S S1078,0,1 S R1710
1697 S S S R1699
1749 S S S R1749
1789 S S S R1790
1719 S S S R1719
1794 S S S R1794
2808 R2184,19 R2181 R2104 R2743,0,1
1770 R1752 R1761 R1605,162 R1772
1710 R1729 R1738 R1607,151 R1708
1703 R1729 R1700 R1578,128 R1706
1707 R1704 R1706 R1609,95 R1706
1713 R1716 R1719 R1605,100 R1714
1709 R1703 R1703 R1606,108 R1706
1701 R1707 R1705 R1608,101 R1702
1699 R1696 R1698 R1599,97 R1700
1738 R1737 R1737 R1606,100 R1736
1701 R1703 R1703 R1605,131 R1701
1704 S712,0,1 R1705 R1608,93 R1706
1719 S R1716 R1606,97 R1716
1765 S R1745 R1606,114 R1767
1697 S R1720 R1609,156 R1696
1669 S R1668 R1586,84 R1672
1697 S R1697 R1605,90 R1694
1746 S R1737 R1577,96 R1748
1757 S R1764 S771,117,1 R1755
1745 S R1748 S R1715
1741 S R1745 S R1743
1723 S R1715 S R1719
1715 S R1719 S R1716
1835 S S69,0,1 S R1836
1801 S S S R1800
1790 S S S R1792
1784 S S S R1784
1784 S S S R1781
1783 R589,19 R585 R535,5 R1678,0,1
1750 R1766 R1761 R1652,139 R1750
1744 R1745 R1744 R1634,105 R1746
1747 R1747 R1747 R1642,103 R1747
1791 R1755 R1775 R1636,110 R1789
1734 R1773 R1752 R1646,153 R1735
1730 R1728 R1731 R1641,84 R1731
1723 R1727 R1726 R1645,84 R1722
1746 R1729 R1729 R1647,78 R1725
1733 R1743 R1722 R1644,101 R1733
1769 R1768 R1768 R1607,117 R1768
1729 R1736 R1732 R1630,116 R1732
1756 S277,0,1 R1741 R1641,88 R1754
1736 S R1748 R1642,116 R1735
1729 S R1733 R1646,96 R1722
1734 S R1730 R1643,78 R1742
1721 S R1727 R1643,90 R1722
1723 S R1720 R1631,76 R1722
1710 S R1712 R1629,96 R1712
1779 S R1774 S62,68,1 R1775
2778 S R2778 S R2781
1779 S R1784 S R1779
1810 S R1803 S R1808
1793 S S89,0,1 S R1792
1797 S S S R1796
1813 S S S R1814
1801 S S S R1803
1800 S S S R1800
3906 R2724,32 R2737 R2666,25 R3785,0,1
1743 R1767 R1751 R1652,138 R1742
1755 R1750 R1754 R1650,94 R1757
1752 R1754 R1756 R1640,114 R1751
1749 R1751 R1752 R1656,97 R1749
1738 R1740 R1736 R1653,92 R1739
1748 R1744 R1744 R1654,87 R1747
1741 R1745 R1747 R1652,95 R1742
1736 R1738 R1736 R1655,85 R1735
1756 R1751 R1754 R1655,83 R1756
