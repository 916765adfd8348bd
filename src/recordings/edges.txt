0 S R R R
3090 S R3100 R3090 R3088
3068 S R3071 R3069 R3069
2992 S R2987 R1965,1023 R2991
3083 S R3087 R3086 R3084
2985 S R2990 R2989 R2985
2870 R2281 S557,0,1 R2866 R2869
2828 R2834 S R2828 R2831
2767 R2777 S R2772 R2765
2780 R2777 S R2778 R2779
2763 R2760 S R2445 R2765
2725 R2736 S R R2724
2620 R2607 S R2576,3085 R2589
2569 S1346,0,1 S R2567 R2570
2646 S S R2628 R2647
2661 S R2127 S527,0,1 R2661
2576 S R2586 S R2578
2579 S R2570 R1819 R2576
2520 S R2524 R2521 R2521
2559 S R2538,15 R2557 R2557
2480 S R2480 R2479 R2482
2468 S R2471 R2469 R2469
2459 S R2468 R2466 R2458
2422 S R2413 R2416 R2421
2465 S R2443 R2443 R2466
2480 S R2499 R2502 R2479
2418 S R2424 R2418 R2419
2403 R1809 S577,0,1 R2406 R2374
2388 R2382 S R2386 R2416
2425 R2428 S R2424 R2427
2372 R2369 S R2372 R2369
2410 R2410 S R2412 R2412
2419 R2380 S R2416 R2418
3815 R3812 R2104 S1606,0,1 R3816
2323 R2333 R2225,155 S R2322
2329 S187,0,1 R2212,96 S R2330
2324 S R2197,117 S R2326
2291 S R2185,125 R1501 R2290
2277 S R2165,110 R2278 R2277
2272 S R2174,104 R2270 R2253
2252 S R2161,93 R2254 R2248
2221 S R2130,92 R2220 R2222
2204 S R2116,89 R2205 R2206
2128 S R2053,69 R2126 R2129
2155 S R2078,74 R2159 R2155
2127 S R2052,81 R2127 R2125
2158 S R2053,72 R2126 R2159
2156 R1867 S219,107,1 R2187 R2153
2166 R2176 S R2168 R2158
2162 R2152 S R2158 R2174
2163 R2162 S R2163 R2132
2179 R2177 S R2179 R2182
2186 R2190 S R2189 R2183
2134 R2131 S R2130 R2134
2163 R2163 S R2162 R2165
2150 R2149 R603 S1534,0,1 R2148
2117 S927,0,1 R2119 S R2117
2130 S R2134 S R2132
2107 S R2103 S R2108
2144 S R2115 S R2142
2882 S R2884 R2027 R2882
2121 S R2123 R2123 R2122
2161 S R2137 R2164 R2161
2106 S R2098 R2102 R2088
2158 S R2155 R2123 R2155
2170 S R2171 R2173 R2155
2125 S R2132 R2130 R2124
2133 S R2131 R2131 R2133
2160 S R2160 R2162 R2161
3267 R2102,9 S1084,0,1 R3266 R3266
2055 R1979,108 S R2057 R2054
2060 R1965,74 S R2059 R2059
2069 R1976,85 S R2070 R2071
2025 R1960,93 S R2027 R2027
2021 R1936,74 S R2019 R2019
2024 R1949,73 S R2024 R2026
1993 R1929,80 S R1993 R1987
2064 R2005,65 S R2062 R2069
2083 R2064 R629 S1409,0,1 R2083
2060 S236,0,1 R2078 S R2060
2070 S R2073 S R2066
2042 S R2047 S R2047
2088 S R2062 S R2088
3176 S R3200 R2102 R3174
1965 S R1972 R1909,87 R1966
1955 S R1953 R1897,52 R1954
1965 S R1958 R1884,58 R1965
1960 S R1966 R1880,84 R1961
1942 S R1937 R1868,75 R1930
1946 S R1942 R1858,86 R1956
1934 S R1939 R1843,87 R1936
1920 S R1919 R1853,80 R1920
1935 S R1930 R1840,70 R1930
1935 R1351 S533,0,1 R1832,102 R1938
1901 R1913 S R1841,92 R1902
1901 R1893 S R1823,63 R1869
1905 R1905 S R1819,82 R1907
1903 R1902 S R1823,82 R1902
1896 R1887 S R1804,85 R1896
1907 R1918 S R1807,89 R1906
1861 R1872 S R1806,99 R1862
1866 R1860 S R1787,57 R1868
1877 R1874 S R1788,83 R1876
1836 S1738,0,1 S R1779,80 R1836
1943 S R597 S1290,53,1 R1943
1960 S R1963 S R1957
1951 S R1954 S R1951
1950 S R1948 S R1951
3640 S R3649 R1828 R3639
1955 S R1947 R1954 R1956
1973 S R1953 R1951 R1972
1970 S R1992 R1990 R1973
1919 S R1897 R1920 R1918
1948 S R1970 R1947 R1947
2016 S R1990 R2015 R2016
1953 S R1951 R1955 R1952
1979 S R1979 R1978 R1980
1962 S R1965 R1930 R1963
1951 S R1928 R1949 R1952
2609 R2103 S430,0,1 R2609 R2609
1891 R1816,101 S R1897 R1890
1899 R1799,75 S R1897 R1897
1886 R1804,95 S R1873 R1887
1874 R1808,78 S R1875 R1876
1891 R1814,68 S R1888 R1891
1869 R1790,78 S R1869 R1835
1850 R1795,73 S R1854 R1881
1971 R1918,43 S R1964 R1971
1958 R1959 R262 S972,0,1 R1961
1948 S1493,0,1 R2297 S R1947
1925 S R1923 S R1924
1968 S R1971 S R1966
1954 S R1948 S R1957
3306 S R3314 R2103,11 R3304
1909 S R1908 R1791,130 R1910
1873 S R1879 R1810,100 R1873
1881 S R1877 R1791,61 R1884
1878 S R1879 R1795,93 R1875
1884 S R1883 R1767,106 R1885
1856 S R1856 R1793,89 R1855
1840 S R1843 R1780,60 R1842
1837 S R1838 R1781,59 R1834
1882 S R1859 R1774,65 R1881
2045 R306 S1729,0,1 R1800,100 R2049
1892 R1905 S R1765,234 R1889
1870 R1859 S R1773,115 R1845
1848 R1866 S R1775,94 R1847
1869 R1854 S R1779,70 R1870
1842 R1859 S R1784,89 R1843
1841 R1842 S R1766,56 R1841
1825 R1825 S R1764,77 R1825
1825 R1822 S R1767,59 R1823
1811 R1813 S R1749,60 R1811
1812 R1813 S R1749,62 R1813
1869 S1356,0,1 S R1709,88 R1868
1943 S R1126 S750,107,1 R1938
1907 S R1908 S R1914
1915 S R1917 S R1913
1909 S R1909 S R1909
2729 S R2729 R1669 R2731
1902 S R1878 R1904 R1899
1885 S R1878 R1884 R1887
1882 S R1880 R1881 R1881
1934 S R1915 R1914 R1933
1925 S R1928 R1928 R1928
1906 S R1933 R1927 R1906
1932 S R1922 R1929 R1929
1916 S R1918 R1917 R1917
1925 S R1924 R1925 R1926
1891 S R1895 R1828 R1891
1903 R397 S1483,0,1 R1940 R1902
1865 R1867 S R1863 R1833
1920 R1914 S R1921 R1922
1903 R1904 S R1903 R1905
1942 R1944 S R1939 R1942
1950 R1938 S R1954 R1950
1927 R1935 S R1927 R1925
1865 R1873 S R1863 R1866
1920 R1914 S R1919 R1920
1916 R1914 S R1918 R1917
2479 R2433 R2103 S279,0,1 R2477
1861 S66,0,1 R1768,142 S R1864
1869 S R1774,86 S R1867
1866 S R1771,98 S R1867
1875 S R1795,90 S R1876
1847 S R1762,79 R1549 R1844
1858 S R1757,89 R1854 R1859
1903 S R1738,95 R1916 R1901
1872 S R1748,154 R1867 R1874
1863 S R1752,118 R1869 R1862
1865 S R1759,103 R1866 R1868
1902 S R1785,107 R1904 R1902
1849 S R1759,115 R1847 R1753
1836 S R1764,83 R1836 R1914
1864 S R1748,89 R1844 R1837
1848 S R1770,95 R1870 R1847
1923 R171 S1639,83,1 R1897 R1924
1905 R1898 S R1927 R1905
1924 R1898 S R1897 R1924
1917 R1914 S R1914 R1914
1874 R1883 S R1878 R1877
1874 R1878 S R1875 R1873
1880 R1868 S R1877 R1876
1864 R1870 S R1866 R1864
1870 R1877 S R1874 R1869
1915 R1905 S R1911 R1916
3194 S2955,0,1 R2104 S995,0,1 R3194
1916 S R1749,186 S R1917
1872 S R1755,109 S R1870
1896 S R1759,111 S R1897
1851 S R1735,162 S R1850
1848 S R1756,92 R1638 R1851
1862 S R1758,91 R1859 R1832
1903 S R1757,106 R1861 R1902
1881 S R1760,160 R1896 R1881
1846 S R1760,104 R1848 R1846
1852 S R1764,82 R1848 R1834,19
1844 S R1757,95 R1847 R1842
1849 S R1757,86 R1833,16 R1851
1865 S R1757,91 R1865 R1864
1877 S R1761,105 R1876 R1876
1849 S R1758,120 R1848 R1852
1907 R148 S1677,88,1 R1909 R1904
1873 R1876 S R1873 R1872
1919 R1916 S R1892 R1921
1882 R1885 S R1883 R1882
1899 R1871 S R1873 R1876
1846 R1877 S R1870 R1867
1845 R1843 S R1845 R1848
1921 R1919 S R1920 R1919
1908 R1905 S R1910 R1909
1917 R1893 S R1897 R1915
3199 S2971,0,1 R2103 S1031,0,1 R3202
1844 S R1747,119 S R1842
1854 S R1747,97 S R1855
1841 S R1760,95 S R1842
1829 S R1746,78 S R1830
1852 S R1744,107 R1481 R1851
1826 S R1753,80 R1829 R1824
1829 S R1743,80 R1827 R1829
1839 S R1745,84 R1836 R1842
1834 S R1749,96 R1839 R1833
1833 S R1747,81 R1831 R1830
1831 S R1749,84 R1829 R1834
1827 S R1730,87 R1828 R1827
1819 S R1732,94 R1818 R1794
1808 S R1730,88 R1810 R1812
1810 S R1732,77 R1811 R1808
1821 S R1729,81 R1815 R1822
1876 R1654 S158,74,1 R1654 R1874
1880 R1882 S R1147,960 R1882
1873 R1853 S R1856 R1868
1878 R1894 S R1891 R1884
1893 R1892 S R1894 R1892
1910 R1911 S R1908 R1909
1884 R1885 S R1888 R1883
1871 R1872 S R1868 R1873
1883 R1890 S R1888 R1883
1899 R1880 S R1895 R1899
2835 S1500,0,1 R2104 S687,0,1 R2836
1848 S R1711,102 S R1848
1817 S R1747,98 S R1814
1821 S R1749,68 S R1822
1805 S R1730,74 R442 R1805
1806 S R1735,70 R1804 R1804
1800 S R1731,75 R1804 R1804
1802 S R1735,66 R1801 R1773
1818 S R1733,68 R1794 R1815
1799 S R1736,83 R1821 R1799
1796 S R1735,62 R1798 R1798
1779 S R1709,73 R1779 R1780
1795 S R1723,56 R1796 R1792
1784 S R1728,74 R1784 R1787
1798 S R1723,54 R1799 R1798
1778 S R1714,83 R1777 R1775
1785 S R1713,54 R1784 R1787
1836 R1401 S339,66,1 R1831 R1836
1842 R1855 S R1846 R1841
1840 R1842 S R1838 R1841
1853 R1854 S R1854 R1853
1862 R1863 S R1862 R1862
1847 R1842 S R1846 R1846
1877 R1879 S R1876 R1878
1882 R1885 S R1882 R1883
1871 R1871 S R1873 R1870
3642 R3640 R2104 S1433,0,1 R3640
1793 S196,0,1 R1711,131 S R1792
1849 S R1702,121 S R1822
1811 S R1715,104 S R1810
1802 S R1715,95 S R1805
1802 S R1714,86 R1265 R1800
1762 S R1678,87 R1761 R1764
1823 S R1716,83 R1821 R1821
1792 S R1717,105 R1797 R1792
1789 S R1720,72 R1787 R1790
1802 S R1712,80 R1804 R1802
1788 S R1699,87 R1785 R1785
1804 S R1702,84 R1778 R1780
1776 S R1702,101 R1803 R1802
1774 S R1705,73 R1775 R1776
1790 S R1705,68 R1775 R1790
1784 S R1701,90 R1795 R1783
1883 R1055 S751,69,1 R1886 R1883
1864 R1860 S R1861 R1865
1873 R1855 S R1853 R1873
1810 R1841 S R1832 R1807
1909 R1903 S R1909 R1911
1847 R1844 S R1849 R1848
1847 R1847 S R1844 R1844
1860 R1865 S R1860 R1863
1836 R1830 S R1835 R1836
1862 R1867 S R1863 R1862
2831 S2369,0,1 R2102 S590,0,1 R2830
1788 S R1714,100 S R1790
1761 S R1701,71 S R1761
1760 S R1705,55 S R1761
1758 S R1704,56 S R1756
1758 S R1709,50 R1127 R1758
1776 S R1705,51 R1774 R1774
1787 S R1701,77 R1786 R1789
1787 S R1698,91 R1788 R1784
1769 S R1689,84 R1769 R1771
1769 S R1683,85 R1768 R1770
1769 S R1682,87 R1767 R1768
1771 S R1687,81 R1771 R1771
1762 S R1685,87 R1754 R1762
1782 S R1683,77 R1792 R1781
1770 S R1683,100 R1769 R1770
1771 S R1682,90 R1753 R1772
1818 R847 S887,67,1 R1817 R1818
1842 R1844 S R1844 R1843
1770 R1776 S R1771 R1770
1785 R1787 S R1785 R1786
1794 R1790 S R1790 R1793
1861 R1853 S R1860 R1861
1832 R1842 S R1836 R1832
1839 R1818 S R1837 R1839
1783 R1801 S R1782 R1783
1831 R1836 S R1835 R1831
3674 S2917,0,1 R2105 S1353,0,1 R3674
1800 S R1693,225 S R1801
1802 S R1705,94 S R1801
1778 S R1685,117 S R1778
1762 S R1689,73 S R1762
1778 S R1683,78 R1322 R1777
1756 S R1688,89 R1757 R1757
1771 S R1683,75 R1769 R1769
1758 S R1688,81 R1759 R1760
1767 S R1691,68 R1766 R1767
1765 S R1686,82 R1768 R1765
1754 S R1688,76 R1725 R1753
1767 S R1684,70 R1761 R1766
1756 S R1691,75 R1760 R1758
1754 S R1669,72 R1754 R1753
1709 S R1642,79 R1711 R1709
1757 S R1627,87 R1757 R1756
1823 R606 S1132,82,1 R1820 R1826
1794 R1797 S R1794 R1791
1828 R1829 S R1828 R1829
1825 R1823 S R1823 R1825
1780 R1783 S R1780 R1781
1836 R1833 S R1837 R1835
1852 R1851 S R1853 R1851
1833 R1836 S R1833 R1833
1820 R1806 S R1805 R1821
1848 R1858 S R1862 R1850
3492 S3089,0,1 R2112 S1318,0,1 R3492
1755 S R1686,100 S R1755
1773 S R1681,72 S R1772
1757 S R1692,81 S R1755
1774 S R1680,77 S R1774
1768 S R1691,82 R1102 R1771
1748 S R1665,88 R1763 R1747
1732 S R1666,82 R1731 R1733
1759 S R1670,62 R1749 R1758
1738 S R1673,87 R1750 R1738
1751 S R1671,66 R1748 R1749
1757 S R1675,76 R1719 R1756
1746 S R1668,90 R1759 R1749
1738 S R1676,68 R1764 R1736
1719 S R1647,67 R1718 R1722
1749 S R1677,68 R1747 R1748
1778 S R1664,85 R1779 R1776
1897 R514 S1213,105,1 R1865 R1897
1804 R1851 S R1806 R1805
1864 R1856 S R1864 R1865
1786 R1797 S R1787 R1786
1812 R1812 S R1809 R1812
1765 R1768 S R1768 R1765
1830 R1823 S R1810 R1830
1801 R1807 S R1802 R1799
1836 R1823 S R1836 R1836
1818 R1833 S R1821 R1819
3863 S3226,0,1 R2104 S1634,0,1 R3863
1733 S R1664,150 S R1733
1721 S R1677,51 S R1721
1729 S R1679,47 S R1731
1749 S R1676,49 S R1710
1754 S R1675,76 R988 R1755
1708 S R1632,85 R1709 R1681
1751 S R1675,69 R1727 R1775
1761 S R1666,86 R1763 R1763
1718 S R1657,88 R1687 R1716
1731 S R1661,56 R1738 R1734
1771 S R1638,76 R1771 R1771
1730 S R1651,117 R1734 R1728
1737 S R1662,71 R1734 R1739
1732 S R1656,77 R1733 R1732
1732 S R1655,76 R1731 R1730
1728 S R1651,81 R1727 R1727
1820 R296 S1457,69,1 R1821 R1823
1815 R1801 S R1813 R1795
1849 R1820 S R1818 R1869
1856 R1866 S R1866 R1855
1788 R1821 S R1812 R1788
1785 R1775 S R1784 R1783
1823 R1811 S R1822 R1824
1868 R1861 S R1867 R1869
1858 R1858 S R1857 R1857
1764 R1775 S R1768 R1763
1784 R1774 S R1783 R1784
2290 S1645,0,1 R2104 S95,0,1 R2291
1766 S R1652,126 S R1765
1759 S R1668,96 S R1761
1765 S R1669,91 S R1765
1763 S R1662,101 S R1764
1761 S R1667,96 R1125 R1760
1741 S R1649,97 R1739 R1742
1755 S R1649,92 R1758 R1753
1744 S R1651,103 R1744 R1743
1742 S R1651,94 R1740 R1742
1742 S R1656,86 R1743 R1742
1735 S R1652,89 R1734 R1738
1720 S R1656,79 R1725 R1687
1740 S R1670,59 R1736 R1741
1735 S R1668,67 R1736 R1736
1721 S R1660,69 R1721 R1721
1720 S R1664,58 R1720 R1720
1745 R209 S1472,52,1 R1744 R1744
1754 R1718 S R1751 R1756
1874 R1874 S R1875 R1872
1824 R1824 S R1823 R1823
1796 R1807 S R1775 R1795
1776 R1765 S R1771 R1780
1823 R1822 S R1824 R1822
1810 R1813 S R1809 R1810
1764 R1764 S R1763 R1764
1768 R1775 S R1770 R1768
1789 R1785 S R1757 R1766
2474 S1973,0,1 R2102 S246,0,1 R2474
1793 S R1611,160 S R1793
1746 S R1658,131 S R1728
1735 S R1650,97 S R1735
1736 S R1644,89 S R1735
1733 S R1655,81 R1023 R1731
1723 S R1659,74 R1723 R1724
1724 S R1657,65 R1723 R1725
1721 S R1659,65 R1724 R1717
1731 S R1661,60 R1729 R1734
1731 S R1661,71 R1733 R1733
1716 S R1662,68 R1716 R1714
1718 S R1661,55 R1716 R1708
1703 S R1647,56 R1703 R1715
1759 S R1599,89 R1723 R1731
1741 S R1623,135 R1745 R1742
1722 S R1645,93 R1719 R1722
1714 S R1648,73 R1715 R1713
1811 R1684 S61,57,1 R1810 R1812
1837 R1793 S R1623 R1834
1805 R1743,69 S R978,1043 R1740,20
1820 R1770,52 S R1818 R1807,17
1807 R1776 S R1809 R1804
1828 R1847 S R1816 R1830
1779 R1801 S R1795 R1778
1810 R1801 S R1804 R1810
1829 R1810 S R1830 R1828
1793 R1811 S R1794 R1793
3602 S2270,0,1 R2102 S1425,0,1 R3585
1824 S R1631,110 S R1826
1751 S R1654,168 S R1751
1737 S R1653,96 S R1736
1744 S R1652,82 R316 R1744
1733 S R1655,93 R1737 R1734
1732 S R1657,76 R1731 R1730
1729 S R1665,71 R1728 R1731
1727 S R1658,67 R1729 R1727
1724 S R1661,64 R1708,15 R1724
1746 S R1646,79 R1726 R1747
1737 S R1660,86 R1743 R1736
1707 S R1644,77 R1721 R1705
1749 S R1597,94 R1748 R1751
1716 S R1637,109 R1719 R1715
1714 S R1639,74 R1715 R1715
1716 S R1644,70 R1714 R1716
1715 R R1642,73 R1717 R1715
1775 R1743 S18,60,1 R1772 R1774
1767 R1758 S R1767 R1765
1810 R1819 S R1809 R1813
1820 R1797 S R1820 R1819
1785 R1786 S R1786 R1786
1871 R1872 S R1869 R1870
1858 R1845 S R1847 R1858
1828 R1769 S R1787 R1829
1794 R1845 S R1845 R1794
3286 R3306 R2101,11 S1063,0,1 R3283
1748 S589,0,1 R1633,165 S R1750
1762 S R1653,96 S R1761
1744 S R1651,110 S R1746
1748 S R1650,93 S R1749
1787 S R1681,107 R1065 R1785
1152 S R1051,77 R1155 R1150
