0 S S S R
1460 S S S R1457
3515 R2302 R2104 R2067 R3419,0,1
2068 R2083 R1882,200 R1960,15 R2069
2249 R2254 R2134,157 R2251 R2245
2148 R2147 R2055,82 R2146 R2151
2073 R2076 R1971,112 R2075 R2072
1990 R2000 R1908,103 R1976,16 R1991
1914 R1907 R1805,94 R1912 R1915
1909 R1906 R1803,97 R1889,21 R1908
1880 R1884 R1785,108 R1882 R1881
1893 S1585,0,1 R1801,89 R1890 R1893
1822 S R1728,93 R1821 R1820
1782 S R1701,91 R1771,13 R1781
1776 S R1667,87 R1755 R1775
1796 S R1646,140 R1815 R1798
1790 S R1673,141 R1793 R1792
1814 S R1717,91 S1107,0,1 R1813
1798 S R1691,102 S R1799
1791 S R1713,92 S R1788
1761 S R1674,80 S R1763
1735 S R1668,87 S R1735
1713 S R1625,70 S R1713
1778 S R1735,74 S R1776
1831 S75,0,1 S643,0,1 S R1833
1890 S S S R1889
1914 S S S R1916
1933 S S S R1930
3117 R2276 R2182 R2104 R2997,0,1
1887 R1909 R1877 R1772,164 R1889
1929 R1891 R1926 R1771,93 R1910
1918 R1916 R1915 R1789,149 R1919
1880 R1897 R1891 R1809,107 R1879
1916 R1908 R1910 R1808,80 R1916
1845 R1855 R1851 R1781,98 R1847
1863 R1839 R1858 R1759,69 R1863
1867 R1869 R1863 R1737,124 R1866
1835 R1851 R1841 R1704,166 R1834
1830 S944,0,1 R1832 R1764,69 R1831
1829 S R1827 R1742,75 R1830
1798 S R1801 R1725,87 R1798
1819 S R1813 R1721,65 R1819
1786 S R1789 R1717,101 R1785
1766 S R1768 R1707,62 R1766
1765 S R1762 R1684,67 R1736
1847 S R1846 S31,63,1 R1845
1896 S R1869 S R1895
1842 S R1866 S R1844
1869 S R1866 S R1869
1980 S74,0,1 S969,0,1 S R1977
1939 S S S R1941
1974 S S S R1973
1943 S S S R1945
2112 S S S R2110
3319 R2273 R2160 R2103,9 R3197,0,1
1938 R1956 R1951 R1824,137 R1938
1935 R1933 R1933 R1832,104 R1935
1938 R1931 R1933 R1779,112 R1939
1926 R1940 R1928 R1827,126 R1926
1916 R1910 R1918 R1819,92 R1916
1907 R1911 R1911 R1817,98 R1907
1890 R1889 R1890 R1805,85 R1891
1897 R1900 R1897 R1803,89 R1896
1902 R1894 R1901 R1788,94 R1900
1879 S629,0,1 R1881 R1793,110 R1880
1890 S R1881 R1789,92 R1890
1880 S R1887 R1789,98 R1882
1858 S R1860 R1772,92 R1857
1858 S R1859 R1776,82 R1826
1855 S R1850 R1755,88 R1858
1922 S R1928 S1041,80,1 R1921
1916 S R1910 S R1915
1979 S R1975 S R1980
2001 S R2002 S R1864
1939 S66,0,1 S1665,0,1 S R1936
1965 S S S R1957
1937 S S S R1946
1973 S S S R1974
1982 S S S R1981
1993 S S S S1949,0,1
2293 R2268 R2140 R2104 R2234
1911 R1924 R1916 R1816,118 R1914
1915 R1907 R1905 R1815,93 R1913
1904 R1910 R1913 R1819,97 R1904
1881 R1884 R1880 R1809,79 R1884
1868 R1876 R1876 R1806,74 R1865
1863 R1856 R1858 R1801,53 R1864
1860 R1852 R1857 R1774,74 R1840
1951 R1939 R1945 R1781,80 R1953
1896 R1903 R1897 R1760,168 R1741
1950 S825,0,1 R1950 R1821,126 R1948
1925 S R1905 R1820,120 R1924
1906 S R1894 R1798,105 R1891
1881 S R1896 R1797,109 R1872
1862 S R1863 R1777,78 R1860
1863 S R1859 R1779,85 R1863
1908 S R1906 S1070,71,1 R1909
1965 S R1959 S R1964
1904 S R1910 S R1906
1928 S R1925 S R1926
1956 R S1867,0,1 S R1955
1934 S69,0,1 S S R1936
1975 S S S R1976
1920 S S S R1918
2048 S S S R2048
1986 S S S R1989
2411 R2250 R2159 R2102 R2311,0,1
1890 R1908 R1899 R1798,128 R1892
1895 R1891 R1892 R1804,84 R1894
1905 R1903 R1909 R1803,94 R1904
1894 R1875 R1873 R1784,97 R1893
1889 R1909 R1902 R1805,110 R1890
1869 R1873 R1853 R1795,81 R1870
1859 R1859 R1885 R1794,72 R1857
1848 R1851 R1848 R1778,67 R1851
1847 R1845 R1847 R1781,66 R1841
1852 S983,0,1 R1852 R1779,69 R1823
1838 S R1838 R1763,74 R1837
1836 S R1835 R1760,78 R1839
1834 S R1836 R1744,92 R1831
1817 S R1814 R1750,69 R1818
1816 S R1819 R1750,66 R1795,23
1869 S R1865 S1334,66,1 R1867
1887 S R1883 S R1888
1961 S R1950 S R1959
1967 S R1974 S R1966
1953 S R1957 S R1922
1975 S62,0,1 S463,0,1 S R1959
1909 S S S R1925
1962 S S S R1963
1945 S S S R1943
1952 S S S R1954
3088 R2314 R2169 R2103 R2934,0,1
1911 R1920 R1923 R1776,159 R1907
1869 R1881 R1875 R1785,106 R1870
1882 R1880 R1878 R1786,85 R1850
1886 R1885 R1887 R1789,93 R1887
1865 R1864 R1865 R1761,110 R1865
1873 R1873 R1874 R1776,90 R1870
1886 R1884 R1885 R1785,99 R1887
1871 R1865 R1865 R1776,102 R1871
1858 R1869 R1863 R1773,92 R1857
1882 S965,0,1 R1863 R1774,84 R1882
1861 S R1884 R1774,110 R1863
1852 S R1847 R1761,83 R1852
1832 S R1839 R1758,94 R1831
1812 S R1818 R1766,64 R1813
1801 S R1799 R1752,45 R1801
1910 S R1896 S1416,50,1 R1910
1922 S R1920 S R1903
1926 S R1925 S R1926
1943 S R1941 S R1942
1889 S R1896 S R1886
1914 S72,0,1 S408,0,1 S R1916
1898 S S S R1900
1872 S S S R1871
1969 S S S R1968
2052 S S S R2050
3011 R2244 R2142 R2102 R2893,0,1
1900 R1913 R1923 R1763,142 R1900
1898 R1885 R1889 R1773,123 R1899
1895 R1907 R1903 R1771,130 R1893
1855 R1864 R1858 R1773,117 R1858
3989 R3978 R3980 R1052,64 R3989
1869 R1878 R1879 R1770,2961 R1869
1855 R1865 R1864 R1776,89 R1854
1863 R1857 R1856 R1777,82 R1862
1836 S781,0,1 R1836 R1739,91 R1838
1832 S R1834 R1760,92 R1831
1832 S R1833 R1763,68 R1831
1831 S R1830 R1764,67 R1831
1814 S R1815 R1749,68 R1814
1812 S R1811 R1751,62 R1815
1830 S R1830 R1750,63 R1827
1811 S R1809 R1755,77 R1812
1888 S R1883 S563,47,1 R1885
1911 S R1914 S R1912
1900 S R1897 S R1900
1906 S69,0,1 S560,0,1 S R1907
1834 S S S R1834
1892 S S S R1893
1944 S S S R1944
1971 S S S R1969
3259 R2277 R2190 R2102 R3171,0,1
1850 R1874 R1869 R1750,158 R1854
1892 R1883 R1887 R1752,97 R1889
1865 R1868 R1864 R1756,135 R1864
1853 R1855 R1855 R1744,120 R1856
1867 R1832 R1870 R1760,95 R1865
1859 R1860 R1858 R1755,113 R1860
1857 R1858 R1858 R1756,101 R1857
