0 R R R
1570 S223,0,1 S120,0,1 S201,0,1
1838 S S S
1899 S S S
1903 S S S
1862 S S S
1832 S S S
1943 S S S
1843 S S S
1846 S S S
1833 S S S
1854 S R S
1854 S R1878 S
1895 S R1880 S
1893 S R1908 S
1854 S R1857 S
1836 S R1836 S
1862 S R1862 S
1817 S R1817 S
1849 S R1850 S
1858 S R1857 S
1842 S R1844 S
1848 R280 R1847 R297
1826 R1822 R1823 R1824
1815 R1818 R1817 R1785
1837 R1838 R1837 R1835
1772 R1778 R1772 R1775
1818 R1808 R1814 R1817
1810 R1812 R1813 R1809
1833 R1830 R1829 R1834
1833 R1836 R1836 R1832
1832 R1829 R1831 R1831
1851 R1851 R1850 R1853
1838 S1602,0,1 S1463,0,1 S1606,0,1
1813 S S S
1836 S S S
1864 S S S
1881 S S S
1871 S S S
1790 S S S
1815 S S S
1839 S S S
1823 S S S
1852 S S S
1824 S R498 S
1848 S R1826 S
1802 S R1821 S
1880 S R1881 S
1876 S R1875 S
1838 S R1840 S
1821 S R1822 S
1846 S R1841 S
1829 S R1830 S
1801 S R1802 S
1809 S R1809 S
1841 R557 R1842 R567
1812 R1817 R1813 R1812
1821 R1816 R1820 R1820
1860 R1857 R1859 R1862
1843 R1848 R1841 R1841
1899 R1893 R1900 R1899
1876 R1877 R1874 R1877
1885 R1888 R1887 R1886
1877 R1877 R1876 R1876
1852 R1850 R1853 R1852
1902 R1898 R1897 R1898
1849 S936,0,1 S857,0,1 S910,0,1
1895 S S S
1904 S S S
1855 S S S
1843 S S S
1902 S S S
1901 S S S
1911 S S S
1933 S S S
1891 S S S
1893 S S S
1951 S R1773 S
1944 S R1966 S
1908 S R1907 S
1907 S R1911 S
1871 S R1868 S
1851 S R1853 S
1896 S R1893 S
1898 S R1896 S
1897 S R1898 S
1898 S R1896 S
1893 R528 R1895 R605
1908 R1897 R1909 R1912
1937 R1934 R1936 R1934
1897 R1896 R1865 R1895
1910 R1872 R1895 R1914
1917 R1951 R1916 R1915
1980 R1924 R1950 R1982
1897 R1953 R1927 R1894
1887 R1896 R1892 R1888
1912 R1909 R1908 R1913
1906 R1903 R1907 R1906
1923 S436,0,1 S289,0,1 S351,0,1
1923 S S S
1898 S S S
1910 S S S
1928 S S S
1985 S S S
1951 S S S
1969 S S S
1938 S S S
1904 S S S
1920 S R890 S
1961 S R1942 S
1938 S R1960 S
1872 S R1870 S
1924 S R1925 S
1932 S R1930 S
1894 S R1894 S
1925 S R1925 S
1934 S R1934 S
1934 S R1933 S
1913 S R1848 R
2020 R1961 R2087 R2001
1918 R1930 R1918 R1919
1932 R1952 R1932 R1932
1898 R1896 R1898 R1897
1939 R1940 R1939 R1941
1905 R1907 R1906 R1905
1934 R1929 R1934 R1906
1949 R1952 R1948 R1948
1927 R1926 R1925 R1929
1991 R1987 R1992 R1989
1952 S771,0,1 S596,0,1 S740,0,1
1940 S S S
1937 S S S
1908 S S S
1903 S S S
1913 S S S
1953 S S S
1904 S S S
1938 S S S
1890 S S S
1963 S R516 S
1912 S R1914 S
1917 S R1905 S
1962 S R1972 S
1948 S R1948 S
1923 S R1882 S
1908 S R1906 S
1914 S R1917 S
1945 S R1944 S
1919 S R1923 S
1960 S R1917 S
1928 R1579 R1960 R1594
1915 R1906 R1898 R1915
2022 R1994 R2010 R2013
2012 R1967 R2028 R2022
1944 R2003 R1943 R1945
1885 R1890 R1885 R1865
1898 R1896 R1899 R1900
1967 R1944 R1963 R1966
1956 R1978 R1958 R1955
1970 R1966 R1970 R1971
1941 S990,0,1 S865,0,1 S959,0,1
1943 S S S
2000 S S S
1914 S S S
1915 S S S
1949 S S S
1980 S S S
1981 S S S
1973 S S S
1958 S S S
1967 S R584 S
1933 S R1934 S
1959 S R1956 S
1962 S R1943 S
1923 S R1945 S
1940 S R1940 S
1927 S R1927 S
2002 S R1958 S
1942 S R1985 S
2035 S R1983 S
1934 S R1957 R
1936 R1917 R1936 R1934
1954 R1954 R1952 R1956
1927 R1924 R1929 R1927
1968 R1969 R1929 R1966
1964 R1965 R1940 R1964
1943 R1941 R1953 R1944
2016 R2020 R2017 R2017
1935 R1934 R1934 R1935
1952 R1953 R1954 R1952
1984 R1982 R1983 R1985
1961 S579,0,1 S482,0,1 S533,0,1
1971 S S S
1957 S S S
1906 S S S
2045 S S S
1963 S S S
1989 S S S
1958 S S S
1982 S S S
1948 S S S
1939 S R1039 S
2056 S R2056 S
1976 S R1974 S
2023 S R2023 S
1971 S R1971 S
2003 S R2001 S
1964 S R1966 S
1921 S R1906 S
1915 S R1933 S
2007 S R2005 S
1969 R662 R1970 R685
1984 R1984 R1983 R1984
1959 R1957 R1958 R1932
2074 R2027 R2073 R2072
1924 R1973 R1927 R1924
1947 R1941 R1938 R1948
1963 R1974 R1973 R1940
1960 R1936 R1940 R1982
1978 R1983,12 R1997 R1981
1983 R1989 R1985 R1981
1979 S1671,0,1 S1546,0,1 S1667,0,1
1946 S S S
1993 S S S
1977 S S S
1975 S S S
1972 S S S
2014 S S S
1956 S S S
1986 S S S
2009 S S S
2054 S R230 S
1985 S R1983 S
1977 S R1978 S
2001 S R2000 S
1935 S R1933 S
