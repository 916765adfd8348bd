0 R R R R
1842 R1697,1692 R1812 R1848 R1843
2011 R1855,113 R2039 R2010 R2008
2042 R1889,132 R2060 R2040 R2043
2079 R1961,132 R2086 R2085 R2080
2038 R1927,115 R2037 R1859,135 R2038
1994 R1859,132 R1990 R2035 R1996
1968 R1869,114 R1966 R1969 R1965
1924 R1832,101 R1926 R1924 R1926
1892 R1783,93 R1867 R1893 R1890
2100 R2019,101 R2126 R2102 R2102
1864 S1193,89,1 R1862 R1860 R1856
1844 S R1824 R1846 R1852
1924 S R1901 R1893 R1887
1918 S R1944 R1901 R1900
1931 S R1947 S489,0,1 R1932
1955 S R1934 S R1956
1962 S R1958 S R1962
2001 S R1987 S R2001
1998 S R2012 S R1998
2018 S S674,0,1 S R2020
2031 S S S R2028
1986 S S S R1987
2108 S S S R2108
2030 S S S R2029
2393 R2102 R2069 R2151 R2363
1984 R1791,182 R1987 R1985 R1985
2011 R1906,123 R2010 R2009 R2011
2005 R1898,107 R2005 R2003 R2006
1970 R1875,103 R1970 R1974 R1796
1965 R1867,88 R1961 R1920,43 R1947
1942 R1848,102 R1948 R1946 R1945
1998 R1799,94 R1989 R1993 R1994
1957 R1840,155 R1961 R1957 R1961
1956 R1849,105 R1957 R1956 R1953
2023 S1337,100,1 R2021 R2024 R2024
2015 S R2014 R2015 R2014
2082 S R2086 R2080 R2085
2079 S R2079 R2082 R2078
2113 S R2067 S2014,0,1 R2112
2010 S R2010 S R2012
2016 S R2019 S R2016
2035 S R1998 S R2033
2012 S R2009 S R2012
2122 S S1954,0,1 S R2110
2063 S S S R2046
2033 S S S R2036
2034 S S S R2033
2049 S S S R2047
3909 R2103 R2187 R2205 R3883
2025 R1907,168 R2046 R2024 R2024
2022 R1930,94 R2022 R2024 R2023
1982 R1910,96 R1987 R1985 R1984
2007 R1893,73 R2001 R1995 R2004
1988 R1894,115 R1989 R1934,63 R1989
1982 R1897,88 R1982 R1981 R1980
1953 R1877,90 R1957 R1956 R1956
1959 R1867,72 R1948 R1916 R1956
2028 R1888,89 R2037 R2040 R2029
2039 S945,129,1 R2036 R2035 R2040
2058 S R2056 R2056 R2050
2019 S R2022 R2019 R2025
2063 S R2049 R2055 R2065
2018 S R2009 S1895,0,1 R2016
2003 S R1995 S R2005
2054 S R2063 S R2054
2019 S R2022 S R2020
2031 S R2030 S R2014
2037 S S1675,0,1 S R2032,20
2049 S S S R2046
2038 S S S R2017
2029 S S S R2025
2015 S S S R2017
3750 R2104 R2202 R2211 R3749
2010 R1901,147 R2013 R2010 R2012
2012 R1909,104 R2010 R2011 R2012
1994 R1891,103 R1994 R1993 R1991
2007 R1894,98 R2005 R2010 R2010
2007 R1891,117 R1989 R1942,43 R2007
1996 R1902,110 R2016 R2015 R1997
1973 R1877,99 R1974 R1976 R1972
1985 R1879,95 R1977 R1984 R1985
1970 R1879,104 R1978 R1968 R1970
2050 S975,74,1 R2022 R2024,18 R2011
2034 S R2044,18 R2043 R
2060 S R2060 R2062 R
2065 S R2062 R2063 R225,5971
2012 S R2010 S1810,0,1 R2013
2057 S R2061 S R2057
2036 S R2031 S R2037
2062 S R2031 S R2017
2041 S R2049 S R2056
2029 S S1595,0,1 S R2027
2043 S S S R2039
2080 S S S R2085
2050 S S S R2051
2088 S S S R2088
2027 S S S R2027
2117 S S S R2117
2051 S S S R2049
3253 R2102 R2138 R1935 R3254
2027 R1914,145 R2028 R2024 R2027
2021 R1921,101 R2021 R1958,40 R2019
2017 R1910,98 R2016 R1990 R2018
2043 R1926,105 R2044 R2008 R2044
2063 R1911,149 R2054 R2060 R2062
2003 R1910,122 R2011 R1950 R2002
1996 R1909,93 R2001 R1996 R1999
2000 R1909,86 R1976 R2007 R1998
1995 R1906,83 R2011 R1991 R1994
2100 S804,83,1 R2088 R2082 R2102
2069 S R2086 R2087 R2070
2001 S R2005 R2001 R2000
2001 S R1999 R2000 R2001
2062 S R2056 S2028,0,1 R2062
2016 S R2018 S R2016
2064 S R2065 S R2039
2072 S R2074 S R2071
2114 S R2092 S R2114
2364 S S1348,0,1 S R2362
2109 S S S R2110
2118 S S S R2114
2060 S S S R2042
2062 S S S R2079
2706 R2103,12 R2128 R2122 R2707
2053 R1929,129 R2052 R2053 R2055
2047 R1881,172 R2047 R1973,44 R2046
2046 R1936,112 R2046 R2047 R2047
2047 R1935,110 R2047 R2048 R2043
2060 R1936,136 R2062 R2062 R2062
2047 R1946,97 R2048 R2046 R2049
2107 R1946,100 R2041 R2107 R2106
2039 R1936,163 R2103 R2039 R2038
2049 R1876,162 R2022 R2047 R2050
2106 S691,95,1 R2105 R2107 R2104
2065 S R2067 R2066 R2065
2087 S R2086 R2088 R2090
2087 S R2087 R2084 R2084
2082 S R2081 S1219,0,1 R2058
2097 S R2096 S R2100
2123 S R2121 S R2120
2103 S R2105 S R2105
2113 S R2091 S R2112
2090 S S672,0,1 S R2092
2068 S S S R2066
2094 S S S R2095
2103 S S S R2102
2131 S S S R2128
2321 R2103 R2136 R2203 R2258
2062 R1946,104 R2060 R2061 R1997
2058 R1949,114 R2062 R2013,46 R2083
2036 R1954,102 R2036 R2039 R2038
2028 R1941,78 R2024 R2024 R2027
2044 R1940,90 R2047 R2047 R2045
2062 R1919,104 R2029 R2061 R2063
2021 R1934,126 R2024 R2023 R1997
2022 R1929,92 R2023 R2023 R2021
2003 R1927,80 R2003 R2002 R2006
2156 S577,61,1 R2149 R2097 R2156
2161 S R2157 R2159 R2161
2073 S R2086 R2077 R2072
2082 S R2075 R2080 R2080
2082 S R2076 S1203,0,1 R2084
2125 S R2112 S R2125
2088 S R2077 S R2089
2083 S R2086 S R2082
2102 S R2103 S R2103
2109 S S860,0,1 S R2107
2102 S S S R2102
2084 S S S R2086
2129 S S S R2127
2131 S S S R2132
2331 R2102 R2164 R2172 R2330
2035 R1949,124 R2041 R2041 R2035
2041 R1939,80 R2040 R1981,56 R2041
2014 R1942,99 R2018 R2018 R2015
2030 R1935,78 R2024 R2026 R2031
2012 R1945,85 R2016 R2013 R2010
2022 R1903,95 R2026 R2025 R2023
903 R845,82 R898 R903 R902
