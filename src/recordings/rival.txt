0 R R R
1614 R1621 R1072 R1611
2367 S2324,0,1 R818,2101 S2299,0,1
1917 S R1283 S
1912 S R447,2104 S
1919 S R1656 S
1996 S R152,2102 S
2039 S R1950 S
2030 S R24,2101 S
2009 S R2006 S
1948 S R70 S
1981 S R1751,2102 S
1974 S R350 S
1969 S R1484,2102 S
1947 S R617 S
2009 S R1231,2100 S
1979 S R870 S
2083 R328,0,1 R1006,2123,1 R419
2099 R2078 R1776 R2100
2089 R2123 R317,2098 R2088
2055 R2055 R1785 R2056
2070 R2067 R234,2106 R2061
2041 R2052 R1866 R2032
2026 R2004 R105,2097 R2026
2047 R2047 R1997 R2049
2028 R2026 R R2028
2035 R2035 R2012,2101 R2033
2013 R2020 R91 R2014
2012 R1999 R1831,2101 R2011
1983 R1997 R270 R1982
2009 R1999 R1607,2115 R2010
1979 R1983 R495 R1980
1993 S1356,0,1 R1392,2088 S1256,0,1
1957 S R710 S
1987 S R1116,2104 S
1999 S R986 S
1983 S R906,2101 S
2004 S R1196 S
1974 S R683,2105 S
2072 S R1418 S
2008 S R558,2098 S
2021 S R1544 S
2019 S R393,2102 S
2009 S R1707 S
1969 S R172,2101 S
2027 S R1930 S
2024 S R0,2103 S
2034 R1351 R670,0,1 R1389
2082 R2094 R1433,1938 R2082
2038 R2039 R R2038
2036 R2034 R1995,2102 R2038
2008 R2009 R106 R2007
2011 R2006 R1811,2102 R2013
2003 R2006 R290 R2003
1979 R1980 R1590,2100 R1977
2039 R2036 R512 R2039
2019 R2022 R1446,2101 R1982
2039 R2038 R655 R2039
1992 R2001 R1278,2100 R1993
2075 R2048 R824 R2060
2047 R2064 R1168,2128 R2060
2033 R2038 R933 R2035
2038 S383,0,1 R1034,2106 S385,0,1
1997 S R1067 S
2036 S R864,2101 S
2046 S R1238 S
2029 S R714,2121 S
2018 S R1387 S
2005 S R542,2101 S
1973 S R1560 S
2001 S R310,2101 S
1973 S R1796 S
2009 S R55,2131 S
1966 S R1963 S
2002 S R82 S
2006 S R1827,2100 S
1983 S R274 S
2004 R155,0,1 R1516,2108,1 R237
1970 R1994 R1941 R1990
1991 R1990 R0,2025 R1988
1959 R1959 R1970 R1963
2006 R2009 R134 R2003
2001 R2000 R1771,2103 R1970
2000 R1994 R331 R1999
2079 R2050 R1646,2101 R2080
1971 R2003 R455 R1971
1992 R1969 R1406,2102 R1993
1990 R1994 R697 R1967
1994 R1989 R1186,2101 R1994
2028 R2031 R916 R2002
1987 R1990 R1002,2101 R1986
1979 R1978 R1099 R1981
2052 R1980 R806,2102 R1998
2020 S80,0,1 R1297 S36,0,1
2060 S R702,2103 S
1985 S R1400 S
1989 S R475,2102 S
1996 S R1626 S
1965 S R234,2100 S
2002 S R1867 S
1994 S R26,2102 S
2022 S R1998 S
1993 S R77 S
1939 S R1782,2100 S
1994 S R319 S
2017 S R1588,2100 S
1995 S R512 S
2006 R619 R692,2102,1 R639,0,1
1950 R1973 R545,1986 R1950
2007 R1975 R1442 R1983
1978 R2012 R443,2102 R2003
2037 R2027 R1658 R2035
2007 R2008 R282,2100 R2007
1947 R1957 R1818 R1949
1950 R1937 R R1949
2002 R1994 R1937,2126 R1999
2018 R2010 R165 R2018
2017 R2039 R1768,2101 R2018
2056 R2058 R334 R2054
2001 R2006 R1625,2100 R2005
1987 R1978 R476 R1960
1999 R1997 R1404,2104 R1997
2001 S1568,0,1 R698 S1625,0,1
1984 S R1184,2102 S
2011 S R918 S
2040 S R1030,2101 S
1987 S R1072 S
2045 S R862,2101 S
2021 S R1238 S
2019 S R699,2101 S
2010 S R1402 S
1982 S R490,2102 S
2009 S R1611 S
1984 S R285,2103 S
2003 S R1818 S
2018 S R96,2100 S
1977 S R1980 S
2011 S R25 S
2014 R1069 R1820,2115,1 R1088
2021 R2028 R1090 R2025
1971 R1957 R875,2025 R1955,13
1975 R1959 R1226 R1958
1988 R1983,28 R1342,1400 R2007
1974 R1966 R761 R1975
2000 R2002 R1620,1592 R1996
1998 R2000 R482 R2001
2002 R2006 R1387,2103 R2000
1952 R1932 R715 R1953
1959 R1971 R1090,2103 R1958
2011 R2014 R1025 R2013
1976 R1950 R848,2113 R1925
1997 R1996 R1255 R2023
1940 R1947 R581,2103 R1939
1984 S1362,0,1 R1519 S1318,0,1
1963 S R312,2114 S
1999 S R1788 S
1985 S R112,2085 S
1974 S R1973 S
1972 S R19 S
1969 S R1802,2122 S
1953 S R299 S
1982 S R1552,2083 S
1981 S R550 S
1999 S R1295,2132 S
1977 S R805 S
2016 S R1072,2101 S
1976 S R1031 S
1993 R129 R668,2101,1 R181
1985 R1991 R951,1127 R1985
1957 R1957 R482 R1956
2019 R2005 R1381,2102 R2018
2003 R1991 R720 R1976
1992 R1988 R1187,2101 R1993
2019 R2005 R914 R1999
1971 R1987 R967,2109 R1991
1977 R1976 R1134 R1979
2033 R2022 R770,2101 R2028
1993 R1988 R1332 R1975
1967 R1977 R535,2104 R1952
1950 R1946 R1565 R1947
1983 R1982 R263,2102 R1984
1991 R1994 R1838 R1991
1985 R1983 R36,2101 R1987
1974 S218,0,1 R1975 S203,0,1
1946 S R137 S
1946 S R1655,2102 S
1965 S R448 S
1985 S R1396,2101 S
1977 S R706 S
1977 S R1149,2101 S
1967 S R953 S
1971 S R886,2104 S
1950 S R1217 S
1936 S R532,2102 S
1952 S R1570 S
1955 S R206,2132 S
1918 S R1888 S
1929 S R8 S
1998 R411,0,1 R1310,2101,1 R509
1970 R1975 R374,2010 R1970
2003 R1999 R1603 R2005
1978 R1976 R274,2102 R1977
1970 R1960 R1827 R1968
1955 R1971 R R1958
1978 R1978 R1975,2103 R1978
1978 R1980 R129 R1979
1935 R1935 R1684,2101 R1934
1959 R1962 R418 R1957
1995 R1966 R1412,2101 R1974
1962 R1987 R688 R1984
1959 R1960 R1155,2100 R1960
1953 R1958 R945 R1951
1931 R1933 R842,2102 R1931
1921 R1921 R1259 R1924
1950 S289,0,1 R485,2123 S206,0,1
1896 S R1616 S
1894 S R72,2102 S
1952 S R1940 S
1925 S R90 S
1942 S R1685,2101 S
1957 S R417 S
1941 S R1376,2103 S
1967 S R727 S
1957 S R1097,2102 S
1956 S R1167,793 S
1897 S R755 S
1881 S R1680,1320 S
