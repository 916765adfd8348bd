0 S S S R
1400 S S S R1400
1749 R S60,0,1 S S1606,0,1
2264 R2211,12 R2103 R2165 R2163
1768 R1774 R1658,122 R1744,14 R1767
1741 R1756 R1658,97 R1754 R1741
1667 R1621,52 R1595,86 R1668 R1667
1610 R1594 R1522,69 R1556,21 R1611
1570 R1587 R1509,86 R1606 R1569
1588 R1573 R1423,71 R1582 R1588
1604 R1612 R1492,151 R1606 R1605
1624 R1618 R1510,105 R1622 R1624
1670 R1657,18 R1535,103 R1662,10 R1670
1677 R1676 R1572,144 R1678 R1675
1694 S1488,0,1 R1585,99 R1655,19 R1696
1680 S R1593,106 R1700 R1645
1651 S R1565,86 R1650 R1652
1656 S R1568,84 R1657 R1656
1650 S R1551,101 R1651 R1648
1636 S R1554,87 R1619,15 R1639
1624 S R1540,80 S1533,0,1 R1619
1616 S R1525,83 S R1619
1614 S R1532,96 S R1614
1595 S R1504,83 S R1596
1623 S R1589,73 S R1624
1695 S R1695 S R1695
1695 S R1696 S R1693
1706 S R1704 S R1706
1766 S S308,0,1 S R1768
1826 S S S R1823
1786 S S S R1787
1804 S S S R1804
3523 R2236 R2228,0,1 R2102 R3250,0,1
1757 R1784 R1771 R1682,126 R1758
1745 R1744 R1745 R1655,68 R1745
1733 R1689,46 R1730 R1656,92 R1704
1716 R1715 R1717 R1640,77 R1715
1707 R1693 R1696 R1629,71 R1709
1675 R1689 R1687 R1614,77 R1675
1660 R1660 R1661 R1602,59 R1660
1644 R1616 R1643 R1585,59 R1643
1629 R1628 R1627 R1552,76 R1629
1615 R1615 R1614 R1557,56 R1615
1689 S1074,0,1 R1681 R1526,61 R1688
1650 S R1655 R1537,165 R1651
1654 S R1655 R1562,99 R1655
1683 S R1648 R1553,85 R1680
1648 S R1666 R1569,128 R1650
1617 S R1639 R1555,78 R1617
1614 S R1614 R1558,60 R1614
1645 S R1641 S972,48,1 R1646
1694 S R1686 S R1692
1713 S R1716 S R1714
1730 S R1734 S R1727
1706 S R1706 S R1708
1701 S S999,0,1 S R1699
1716 S S S R1719
1767 S S S R1767
1727 S S S R1708
1798 S S S R1795
1799 S S S R1803
2995 R2237 R2245,0,1 R2101 R2698,0,1
1712 R1749 R1721 R1641,132 R1711
1698 R1695 R1694 R1630,63 R1697
1675 R1635,44 R1679 R1612,70 R1676
1682 R1681 R1678 R1605,72 R1682
1666 R1628 R1670 R1594,72 R1665
1680 R1679 R1659,14 R1600,66 R1679
1676 R1678 R1676 R1597,84 R1676
1654 R1653 R1654 R1583,76 R1655
1645 R1648 R1647 R1581,71 R1646
1630 R1631 R1630 R1568,64 R1630
1633 S1212,0,1 R1633 R1573,57 R1634
1624 S R1618 R1552,66 R1621
1615 S R1619 R1556,66 R1615
1598 S R1601 R1540,61 R1600
1585 S R1584 R1523,60 R1583
1586 S R1584 R1527,58 R1586
1590 S R1571 R1515,61 R1590
1683 S R1692 S1197,73,1 R1684
1672 S R1678 S R1672
1669 S R1651 S R1623
1728 S R1729 S R1745
1678 S R1693 S R1676
1757 S S1570,0,1 S R1759
1762 S S S R1761
1704 S S S R1702
1683 S S S R1684
1685 S S S R1687
1735 S S S R1734
3832 R2326 R2296,0,1 R2103 R3480,0,1
1687 R1726 R1738 R1599,229 R1689
1688 R1688 R1687 R1612,72 R1689
1674 R1623,50 R1676 R1594,80 R1672
1673 R1670 R1669 R1595,78 R1674
1665 R1669 R1667 R1596,77 R1665
4268 R4260 R4268 R1052,52 R4268
1653 R1660 R1655 R1569,3247 R1653
1647 R1649 R1649 R1588,63 R1646
1650 R1649 R1649 R1589,62 R1652
1631 S203,0,1 R1629 R1571,58 R1630
1724 S R1713 R1556,63 R1708
1671 S R1677 R1540,180 R1670
1673 S R1674 R1574,111 R1672
1643 S R1646 R1564,93 R1645
1657 S R1658 R1574,88 R1656
1639 S R1638 R1576,66 R1639
1616 S R1619 R1543,74 R1617
1631 S R1627 R1568,62 R1629
1743 S R1738 S138,52,1 R1746
1736 S R1714 S R1704
1709 S R1730 S R1710
1718 S S148,0,1 S R1716
1812 S S S R1814
1734 S S S R1733
1724 S S S R1726
1794 S S S R1793
1786 R R73,0,1 R R1535,0,1
1726 R1807 R1764 R1595,116 R1747
1733 R1733 R1733 R1614,113 R1733
1700 R1702 R1700 R1597,132 R1698
1707 R1659,48 R1709 R1620,92 R1707
1716 R1719 R1715 R1614,84 R1719
1699 R1697 R1700 R1609,103 R1698
1715 R1716 R1704 R1584,94 R1716
1697 R1699 R1709 R1616,100 R1695
1698 R1701 R1701 R1608,82 R1697
1670 R1672 R1670 R1600,80 R1670
1685 R1684 R1684 R1602,71 R1685
1701 S1329,0,1 R1701 R1604,111 R1703
1698 S R1697 R1598,72 R1698
1675 S R1676 R1596,100 R1674
1716 S R1712 R1602,74 R1716
1705 S R1704 R1600,123 R1705
1680 S R1683 R1596,102 R1682
1680 S R1683 R1603,78 R1678
1746 S R1740 S1238,82,1 R1747
1722 S R1721 S R1723
1746 S R1748 S R1744
1775 S R1774 S R1772
1719 S R1719 S R1723
1733 S S732,0,1 S R1731
1783 S S S R1783
1728 S S S R1731
1752 S S S R1721
1777 S S S R1771
1709 S S S R1718
2775 R2253 R2297,0,1 R2103 R2538,0,1
1734 R1754 R1742 R1607,163 R1734
1705 R1672,43 R1708 R1627,104 R1708
1713 R1714 R1714 R1631,74 R1701
1746 R1732 R1738 R1589,91 R1756
1708 R1720 R1716 R1618,139 R1709
1690 R1694 R1631 R1597,93 R1690
1697 R1692 R1735 R1610,81 R1698
1693 R1694 R1693 R1611,85 R1690
1687 R1687 R1688 R1611,82 R1677
1683 R1684 R1683 R1613,75 R1694
1696 S822,0,1 R1694 R1617,65 R1697
1685 S R1684 R1611,84 R1685
1667 S R1671 R1601,70 R1666
1667 S R1666 R1599,68 R1668
1666 S R1666 R1598,67 R1665
1691 S R1667 R1602,65 R1693
1732 S R1754 R1550,119 R1730
1776 S R1762 S723,120,1 R1775
1873 S R1882 S R1875
1734 S R1737 S R1734
1721 S R1723 S R1721
1680 S R1667 S R1680
1765 S S242,0,1 S R1765
1767 S S S R1739
1726 S S S R1728
1690 S S S R1691
1782 S S S R1781
1791 R S83,0,1 S S1566,0,1
2211 R2242 R2179 R2104 R2145
1707 R1696 R1699 R1576,112 R1705
2604 R2566,36 R2606 R1622,99 R2604
1707 R1714 R1709 R1614,993 R1709
1706 R1705 R1704 R1625,77 R1705
1708 R1704 R1705 R1625,82 R1707
1709 R1695 R1693 R1608,84 R1710
1719 R1717 R1717 R1613,95 R1721
1685 R1705 R1706 R1613,107 R1683
1682 R1676 R1683 R1616,69 R1682
1687 R1689 R1684 R1615,66 R1659
1684 S60,0,1 R1659 R1613,74 R1685
1770 S R1761 R1604,109 R1740
1727 S R1731 R1594,148 R1727
1720 S R1720 R1610,117 R1719
1711 S R1712 R1610,109 R1712
1759 S R1762 R1616,107 R1759
1718 S R1683 R1611,146 R1720
1788 S R1800 S612,82,1 R1789
1781 S R1805 S R1780
1758 S R1763 S R1759
1762 S R1757 S R1761
1789 S S859,0,1 S R1789
1760 S S S R1761
1771 S S S R1768
1740 S S S R1742
1779 S S S R1780
1743 S S S R1741
2796 R2274 R2306,0,1 R2139 R2534,0,1
1740 R1764 R1751 R1630,145 R1741
2873 R2760,109 R2872 R1639,100 R2851,19
1742 R1698,44 R1742 R1625,1249 R1739,7
1728 R1736 R1728 R1636,106 R1726
1742 R1742 R1743 R1623,88 R1742
1735 R1740 R1740 R1601,123 R1736
