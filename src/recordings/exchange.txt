0 S S S R
1478 S S S R1476
2427 R2192 R2103 R2314 R2380,0,1
2076 R2092 R1942,169 R2087 R2075
2117 R2072 R1956,133 R2082 R2115
2149 R2196 R2053,131 R2184 R2144
2068 R2076 R1967,114 R2061,11 R2075
2009 R2006 R1913,94 R2007 R2010
1942 R1929 R1850,99 R1944 R1911
1899 R1913 R1805,92 R1897 R1898
1863 R1862 R1759,95 R1865 R1863
1851 S1813,0,1 R1744,105 R1838,10 R1849
1841 S R1739,112 R1843 R1843
1826 S R1727,98 R1825 R1827
1827 S R1716,95 R1807 R1828
1814 S R1720,107 R1824,12 R1812
1801 S R1701,109 R1779 R1803
1784 S R1642,139 S788,0,1 R1784
1883 S R1847,77 S R1882
1904 S R1903 S R1905
1965 S R1967 S R1957
1950 S R1949 S R1955
1979 S R1978 S R1981
2002 S66,0,1 S1177,0,1 S50,12,1 R2002
2030 S S S R2031
2007 S S S R2004
2043 S S S R2045
3475 R2071 R2076 R2101 R3407,0,1
2041 R2052 R2051 R1912,175 R2043
2050 R2042 R2041 R1897,142 R2048
2057 R2075 R2073 R1952,130 R2059
2018 R2017 R2016 R1926,98 R2015
1989 R1987 R1988 R1886,94 R1990
1986 R1989 R1990 R1878,122 R1987
2009 R2003 R2006 R1891,89 R2009
1998 R2004 R1997 R1902,117 R1999
2046 S1870,0,1 R1989 R2006,96 R2043
1976 S R2006 R1977 R1977
2105 S R2066 R2106 R2107
2066 S R2101 R2065 R2039
2093 S R2096 R2093 R2096
2045 S R2045 R2045 R2044
2035 S R2036 S530,0,1 R2037
2050 S R2053 S R2049
2095 S R2089 S R2092
2079 S R2079 S R2081
2101 S62,31,1 S1377,0,1 S59,0,1 R2098
2099 S S S R2103
2094 S S S R2092
2125 S S S R2124
2085 S S S R2087
3041 R2103 R2159 R2287 R2961,0,1
2045 R1946,139 R2061 R2060 R2043
2038 R1941,86 R2041 R2036 R2039
2037 R1938,102 R2036 R2039 R2038
2025 R1923,98 R2018 R2024 R2025
2035 R1916,111 R2037 R2034 R2035
2035 R1924,111 R2033 R2035 R2034
1999 R1902,115 R2006 R2001 R2000
2068 R1911,89 R2054 R2062 R2029
2028 R1924,161 R2042 R2032 R2032
2048 S684,86,1 R2044 R2048 R2046
2070 S R2041 R2045 R2047
2057 S R2053 R2056 R2056
2068 S R2061 R2065 R2069
2079 S R2087 S1359,0,1 R2078
2164 S R2138 S R2166
2072 S R2101 S R2072
2120 S R2107 S R2118
2119 S R2129 S R2121
2064 S60,0,1 S905,0,1 S64,0,1 R2064
2190 S S S R2190
2113 S S S R2111
2135 S S S R2136
2141 S S S R2139
2642 R2103 R2142 R2317 R2502,0,1
2081 R1955,149 R2091,19 R2076,18 R2082
2075 R1966,111 R2076 R2072 R2077
2101 R1952,125 R2081 R2082 R2099
2075 R1972,132 R2097 R2097 R2075
2043 R1956,111 R2047 R2046 R2043
2080 R1934,77 R2076 R2078 R2080
2054 R1951,128 R2053 R2015 R2051
2060 R1956,105 R2060 R2096 R2060
2066 R1867,137 R2027 R2039 R2034
2122 S572,91,1 R2118 R2120 R2116
2085 S R2093 R2076 R2092
2103 S R2094 R2097 R2102
2119 S R2117 R2121 R2118
2130 S R2123 S834,0,1 R2127
2154 S R2161 S R2142,16
2178 S R2173 S R2177
2102 S R2099 S R2102
2179 S R2068 S R2180
2118 S59,0,1 S349,0,1 S69,0,1 R2115
2143 S S S R2147
2122 S S S R2118
2122 S S S R2124
4056 R2102 R2168 R2381 R3860,0,1
2128 R1951,192 R2138 R2141 R2138
2114 R1998,143 R2117 R2110 R2112
2128 R1995,118 R2126 R2133 R2128
2134 R1999,130 R2133 R2118 R2134
2132 R1981,152 R2137 R2149 R2134
2144 R2050,136 R2145 R2144 R2143
2101 R2003,110 R2109 R2105 R2100
2089 R1983,81 R2080 R2086 R2092
2125 R1978,110 R2123 R2124 R2098
2171 S136,125,1 R2176 R2171 R2173
2206 S R2205 R2204 R2206
2180 S R2159 R2162 R2181
2101 S R2124 R2124 R2102
2178 S R2175 S89,0,1 R2177
2169 S R2167 S R2167
2137 S R2141 S R2140
2136 S R2138 S R2134
2132 S134,0,1 S1588,0,1 S60,0,1 R2133
2136 S S S R2135
2181 S S S R2183
2132 S S S R2130
2166 S S S R2167
3116 R2133 R2237 R2369 R3035,0,1
2123 R1992,177 R2130 R2133 R2124
2105 R1974,138 R2110 R2104 R2105
2097 R1999,105 R2096 R2099 R2095
2145 R1997,102 R2146 R2146 R2146
2128 R1998,144 R2098 R2092 R2129
2103 R1997,134 R2133 R2134 R2101
2118 R1986,116 R2100 R2117 R2121
2130 R1999,143 R2144 R2131 R2128
2098 R1982,123 R2103 R2098 R2098
2225 S73,81,1 R2165 R2165 R2224
2117 S R2175 R2177 R2117
2124 S R2109,16 R2124 R2126
2099 S R2099 R2100 R2097
2158 S R2155 S199,0,1 R2160
2103 S R2107 S R2102
2185 S R2173 S R2185
2157 S R2153 S R2159
2165 S77,0,1 S1747,0,1 S65,0,1 R2126
2178 S S S R2185
2256 S S S R2257
2156 S S S R2156
2162 S S S R2160
3019 R2103 R2127 R2260 R2932,0,1
2124 R2006,119 R2128 R2131 R2128
2079 R2021,101 R2094 R1566 R2079
2092 R2019,60 R2076 R R2091
2105 R2005,71 R2108 R1042,3663 R2083,21
2099 R1994,113 R2101 R2104 R2099
2075 R2002,96 R2080 R2078 R2077
2117 R1982,79 R2082 R2090,17 R2115
2074 R1985,131 R2058 R2082 R2075
2127 R1958,89 R2125 R2089 R2112,13
2135 S40,128,1 R2134 R2135 R2135
2180 S R2182 R2182 R2179
2162 S R2166 R2157 R2165
2212 S R2208 R2217 R2212
2173 S R2174 R2174 R2171
2175 S R2173 S1861,0,1 R2175
2108 S R2107 S R2107
2141 S R2141 S R2117
2143 S109,0,1 S1897,0,1 S58,0,1 R2168
2190 S S S R2192
2212 S S S R2211
2163 S S S R2163
2198 S S S R2198
3182 R2102 R2162 R2291 R3071,0,1
2152 R2009,150 R2162 R2161 R2152
2112 R2006,134 R2116 R2114 R2112
2157 R2018,97 R2147 R2151 R2159
2132 R2010,145 R2138 R2134 R2132
2150 R2009,128 R2119 R2151 R2149
2131 R2009,139 R2137 R2132 R2132
1595 R1403,123 R1550 R1581 R1592
