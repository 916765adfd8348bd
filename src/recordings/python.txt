0 S S S R
1478 R287,0,1 R345,0,1 R273,0,1 R1263,22,1
2086 R2112 R2117 R2098 R1992,152
1893 R1897 R1892 R1891 R1802,96
1771 R1761,17 R1776 R1775 R1706,80
1636 R1635 R1634 R1636 R1569,68
1544 R1545 R1546 R1545 R1485,67
1466 R1464 R1465 R1464 R1408,53
1392 R1394 R1392 R1392 R1334,58
1353 R1354 R1353 R1353 R1294,64
1302 R1290,19 R1310 R1308 R1255,54
1272 R1263 R1263 R1268 R1215,44
1270 R1260 R1244 R1267 R1172,72
1285 R1281 R1286 R1285 R1211,89
1292 R1227,45 R1274 R1275 R1188,83
1344 S437,0,1 R1359 R1360 R1334,85
1421 S R1393 R1419 R1422
1485 S R1481 R1486 R1486
1498 S R1502 R1497 R1497
1568 S R1568 R1569 R1569
1540 S R1542 R1539 R1538
1571 S R1573 S1559,0,1 R1573
1583 S R1582 S R1581
1635 S R1635 S R1637
1715 S R1709 S R1713
1709 S R1705 S R1708
1730 S R1738 S R1695
1744 S S1544,0,1 S R1742
1739 S S S R1737
1778 S S S R1781
1784 S S S R1785
1862 S S S R1863
1924 S S S R1922
3954 R2104 R2087,0,1 R2046,0,2 R3878,0,1
1849 R1771,188 R1892 R1860,12 R1822
1838 R1761,72 R1839 R1817 R1836
1825 R1746,76 R1824 R1823 R1826
1806 R1731,80 R1809 R1806 R1804
1793 R1721,69 R1789 R1779,14 R1794
1771 R1701,77 R1773 R1773 R1770
1751 R1691,64 R1689 R1735 R1701
1741 R1675,61 R1740 R1739 R1709
1736 R1674,67 R1739 R1735 R1769
1707 R1598,108 R1706 R1707 R1705
1819 S1063,61,1 R1748 R1814 R1817
1790 S R1851 R1790 R1793
1818 S R1803 R1801 R1816
1840 S R1857 R1858 R1840
1851 S R1853 R1851 R1853
1814 S R1815 S1311,0,1 R1807
1840 S R1846 S R1846
1832 S R1829 S R1830
1858 S R1856 S R1859
1837 S R1842 S R1810
1848 S R1841 S R1845
1836 S S193,0,1 S R1838
1867 S S S R1864
1899 S S S R1902
1900 S S S R1899
1865 S S S R1863
3030 R2159,0,1 R2049,0,1 R2158,0,1 R2961,0,2
1837 R1728,130 R1838 R1832 R1836
1811 R1728,106 R1829 R1827 R1813
1802 R1731,80 R1805 R1805 R1802
1860 R1708,64 R1853 R1856 R1858
1853 R1693,167 R1849 R1849 R1852
1877 R1734,116 R1883 R1881 R1879
1850 R1741,152 R1850 R1852 R1851
1822 R1732,100 R1823 R1821 R1820
1827 R1695,126 R1828 R1826 R1829
1821 R1727,99 R1817 R1822 R1800
1873 S844,77,1 R1846 R1860 R1873
1840 S R1870 R1854 R1840
1884 S R1835 R1884 R1884
1906 S R1928 R1905 R1904
1914 S R1916 R1916 R1914
1915 S R1895 S272,0,1 R1914
1858 S R1874 S R1861
1992 S R1972 S R1992
1941 S R1964 S R1941
1887 S R1888 S R1886
1921 S S816,0,1 S R1887
1948 S S S R1950
1920 S S S R1919
1957 S S S R1957
1910 S S S R1909
3350 R2178,0,2 R2346 R2307,0,1 R3274,0,1
1903 R1789,170 R1924 R1917 R1905
1881 R1804,94 R1884 R1881 R1880
1871 R1783,84 R1876 R1872 R1873
1866 R1776,77 R1861 R1865 R1864
1863 R1771,100 R1866 R1863 R1862
1867 R1777,86 R1858 R1865 R1868
1868 R1777,88 R1870 R1869 R1867
1831 R1778,89 R1841 R1836 R1831
1820 R1738,77 R1820 R1819 R1822
1818 R1747,59 R1812 R1814 R1818
1918 S296,55,1 R1914 R1915 R1917
1908 S R1907 R1908 R1909
1913 S R1917 R1915 R1910
1916 S R1911 R1913 R1917
1880 S R1883 S1645,0,1 R1880
1907 S R1905 S R1909
1904 S R1900 S R1905
1911 S R1911 S R1910
2020 S R2019 S R2018
1941 S R1905 S R1943
1927 S S88,0,1 S R1925
1980 S S S R1981
1932 S S S R1930
1978 S S S R1980
1918 S S S R1918
2599 R2158,0,1 R2073,0,1 R2176,0,1 R2521,0,3
1902 R1795,162 R1925 R1912 R1904
1882 R1806,92 R1886 R1885 R1881
1892 R1799,83 R1891 R1892 R1890
1904 R1803,92 R1900 R1899 R1908
1909 R1741,118 R1873 R1908 R1907
1903 R1796,126 R1898 R1898 R1902
1878 R1792,94 R1886 R1886 R1881
1869 R1794,82 R1867 R1871 R1866
1866 R1751,118 R1871 R1865 R1869
1846 R1782,69 R1845 R1848 R1843
2026 S195,55,1 R1977 R2020 R1998
1986 S R2026 R1986 R1983
1958 S R1960 R1961 R1959
1940 S R1931 R1929 R1942
1952 S R1964 S1288,0,1 R1951
1978 S R1973 S R1977
1969 S R1977 S R1970
1991 S R1985 S R1971
1994 S R1996 S R1995
1982 S S1567,0,1 S R1981
1987 S S S R1986
1955 S S S R1957
1976 S S S R1975
1948 S S S R1948
3768 R2177,0,1 R2160,0,1 R2107,0,1 R3684,0,2
1935 R1827,151 R1958 R1948 R1938
1915 R1834,97 R1915 R1913 R1912
1908 R1838,76 R1909 R1910 R1907
1911 R1839,70 R1909 R1909 R1914
1924 R1827,72 R1892 R1893 R1922
1886 R1825,95 R1920 R1919 R1887
1887 R1826,61 R1887 R1888 R1886
1870 R1812,60 R1871 R1869 R1872
1945 R1738,119 R1939 R1920 R1945
1966 S1690,150,1 R1964 R1988 R1964
1979 S R1968 R1980 R1977
2044 S R2023 R2044 R2048
1969 S R1971 R1968 R1966
2000 S R1988 R1999 R2002
1992 S R1991 S996,0,1 R1993
2021 S R2025 S R2020
1982 S R1982 S R1980
1979 S R1977 S R1981
1998 S R1999 S R1970
1969 S S969,0,1 S R1971
1981 S S S R1979
2028 S S S R2030
2016 S S S R2013
2049 S S S R2048
3008 R2103 R2123,0,1 R2084,0,2 R2924,0,1
1931 R1847,126 R1932 R1921 R1929
1924 R1856,75 R1940 R1943 R1926
1931 R1866,69 R1933 R1930 R1930
1919 R1830,74 R1914 R1920 R1919
1890 R1838,80 R1895 R1890 R1891
1889 R1840,50 R1889 R1889 R1889
1901 R1815,58 R1893 R1897 R1899
1895 R1826,79 R1896 R1894 R1894
1891 R1794,98 R1890 R1895 R1894
1907 S1629,68,1 R1910 R1907 R1907
1889 S R1886 R1885 R1887
2035 S R1954 R2034 R2035
1991 S R2035 R1989 R1991
1970 S R1967 R1972 R1971
2062 S R2066 S1182,0,1 R2063
1985 S R1979 S R1984
1930 S R1943 S R1931
2000 S R1991 S R1997
2014 S R2011 S R2017
1992 S S1188,0,1 S R1992
1997 S S S R1997
1990 S S S R1988
1997 S S S R1999
2020 S S S R2019
2003 R623,8,1 R629,0,1 R819,10,1 R1893,20,2
1952 R1859,165 R1971 R1960 R1952
1951 R1843,100 R1953 R1950 R1947
1938 R1836,98 R1940 R1938 R1941
1915 R1808,130 R1913 R1917 R1913
1922 R1795,120 R1922 R1919 R1910,15
1930 R1837,85 R1928 R1931 R1929
2033 R1862,90 R1995 R1930,62 R2031
1506 R1437,179 R1550 R1550 R1509
