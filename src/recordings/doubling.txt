0 R R R R
1701 R1499,1414 R1714 R1696 R1703
2388 R2275,182 R2364 R2390 R2388
2226 R2103,102 R2212 R2196,17 R2224
2134 R2064,106 R2155 R2149 R2135
1946 R1860,84 R1940 R1944 R1945
1879 R1766,82 R1885 R1881 R1881
1849 R1769,117 R1848 R1837,13 R1850
1786 R1695,80 R1770 R1770 R1787
1748 R1657,93 R1764 R1763 R1746
1773 S1368,87,1 R1774 R1773 R1775
1771 S R1767 R701,1069 R1770
1788 S R1788 R1787 R1788
1824 S R1824 R1805 R1823
1895 S R1843 R R1896
1805 S R1829 R1215,2504 R1782,21
1858 S R1858 R1837,15 R1859
1829 S R1827 S39,0,1 R1828
1837 S R1837 S R1837
1922 S R1923 S R1924
1892 S S849,0,1 S50,24,1 R1890
1930 S S S R1932
1888 S S S R1885
1872 S S S R1874
1918 S S S R1917
3501 R2102 R2155 R2067 R3488,12
1918 R1800,139 R1873,39 R1915 R1919
1925 R1783,132 R1924 R1929 R1924
1924 R1795,144 R1935 R1891 R1888
1917 R1815,110 R1917 R1919 R1919
1915 R1817,99 R1916 R1895 R1912
1900 R1803,97 R1898 R1921 R1900
1857 R1790,92 R1833,36 R1862 R1855
1832 R1782,62 R1834 R1835 R1833
1816 R1752,48 R1815 R1814 R1818
1782 R1715,71 R1783 R1782 R1784
1795 S170,50,1 R1786 R1791 R1796
1815 S R1815 R1815 R1799
1783 S R1787 R1785 R1799
1765 S R1759 R1753 R1736
1760 S R1764 R1772 R1788
1798 S R1798 S368,0,1 R1798
1832 S R1827 S R1830
1795 S R1795 S R1795
1816 S R1804 S R1817
1866 S R1878 S R1865
1869 S S1218,0,1 S68,0,1 R1870
2042 S S S R2043
1928 S S S R1927
1886 S S S R1885
1951 S S S R1953
3648 R2104 R2151 R2086 R3628
1846 R1775,117 R1815,41 R1851 R1847
1836 R1762,67 R1834 R1833 R1837
1835 R1746,75 R1833 R1835 R1833
1822 R1747,87 R1824 R1823 R1826
1804 R1732,76 R1803 R1804 R1803
1784 R1720,68 R1786 R1785 R1782
1781 R1719,65 R1780 R1780 R1781
1764 R1708,58 R1765 R1765 R1766
1752 R1694,56 R1751 R1751 R1752
1734 R1676,58 R1735 R1736 R1731
1728 S730,51,1 R1702 R1702 R1729
1809 S R1772 R1773 R1809
1808 S R1837 R1839 R1808
1797 S R1800 R1799 R1799
1828 S R1829 R1827 R1827
1792 S R1793 S1104,0,1 R1791
1841 S R1837 S R1839
1787 S R1793 S R1761
1776 S R1778 S R1777
1762 S R1760 S R1761
1869 S R1860 S R1868
1875 S S302,0,1 S59,0,1 R1873
1857 S S S R1857
1812 S S S R1814
1859 S S S R1859
1823 S S S R1809,15
3173 R2104 R2133 R2124 R3165,7
1796 R1699,162 R1822,37 R1816 R1797
1776 R1704,91 R1780 R1779 R1771
1800 R1695,80 R1796 R1796 R1805
1777 R1701,98 R1777 R1780 R1774
1778 R1691,71 R1777 R1774 R1779
1773 R1678,100 R1778 R1776 R1775
1766 R1691,82 R1763 R841 R1764
1748 R1667,84 R1751 R1475,1199 R1750
1740 R1674,74 R1739 R1741 R1741
1780 R1664,82 R1774 R1750 R1778
1852 S1159,140,1 R1825 R1849 R1852
1815 S R1815 R1817 R1812
1846 S R1849 R1846 R1849
1829 S R1821 R1829 R1830
1805 S R1808 R1804 R1786
1815 S R1820 R1819 R1833
1819 S R1818 S488,0,1 R1818
1799 S R1798 S R1800
1795 S R1769 S R1795
1826 S R1827 S R1825
1816 S R1814 S R1818
1898 S S268,0,1 S69,0,1 R1883
1841 S S S R1855
1837 S S S R1827
1860 S S S R1871
1841 S S S R1841
3034 R2105 R2169 R2093 R3032
1855 R1715,140 R1826,43 R1864 R1856
1805 R1715,131 R1803 R1804 R1805
1809 R1713,90 R1798 R1797 R1802
1807 R1711,98 R1815 R1814 R1815
1813 R1715,92 R1798 R1800 R1811
1798 R1691,108 R1810 R1811 R1797
1794 R1703,95 R1797 R1799 R1763
1783 R1706,87 R1780 R1777 R1782
1783 R1697,85 R1788 R1788 R1782
1762 R1704,78 R1737 R1765 R1762
1848 S971,46,1 R1838 R1843 R1849
1832 S R1840 R1835 R1832
1836 S R1832 R1836 R1837
1813 S R1815 R1812 R1813
1794 S R1795 R1780 R1792
1827 S R1822 S884,0,1 R1829
1837 S R1839 S R1835
1852 S R1847 S R1853
1816 S R1824 S R1814
1814 S R1808 S R1814
1817 S S1730,0,1 S64,0,1 R1818
1924 S S S R1924
1872 S S S R1874
1879 S S S R1879
1799 S S S R1798
1830 S S S R1830
2661 R2101 R2099 R2062 R2659
1800 R1715,88 R1772,30 R1799 R1803
1800 R1717,80 R1797 R1800 R1800
1793 R1716,83 R1795 R1792 R1791
1773 R1702,77 R1773 R1774 R1775
1770 R1705,67 R1768 R1771 R1770
1766 R1705,65 R1768 R1766 R1765
1793 R1651,86 R1791 R1789 R1794
1800 R1699,108 R1799 R1802 R1800
1798 R1677,108 R1799 R1796 R1796
1785 R1685,111 R1768 R1765 R1786
1831 S1063,98,1 R1845 R1852 R1831
1852 S R1855 R1853 R1851
1864 S R1851 R1862 R1863
1830 S R1844 R1831 R1830
1876 S R1869 R1868 R1877
1844 S R1852 S923,0,1 R1844
1823 S R1829 S R1825
1848 S R1840 S R1847
1842 S R1841 S R1842
1812 S R1817 S R1812
1864 S S1739,0,1 S61,0,1 R1862
1839 S S S R1842
1864 S S S R1861
1868 S S S R1869
1857 S S S R1858
1897 S S S R1896
2630 R2103 R2146 R2078 R2631
1830 R1719,121 R1790,44 R1833 R1830
1842 R1698,103 R1846 R1814 R1840
1819 R1727,112 R1818 R1820 R1822
1856 R1731,94 R1833 R1834 R1856
1822 R1726,124 R1826 R1843 R1820
1835 R1718,87 R1854 R1837 R1835
1848 R1727,125 R1849 R1845 R1849
1819 R1728,119 R1816 R1819 R1817
1808 R1716,92 R1810 R1809 R1810
1804 R1714,89 R1802 R1805 R1805
1862 S837,74,1 R1863 R1863 R1860
1841 S R1848 R1841 R1843
1874 S R1867 R1869 R1872
1889 S R1889 R1892 R1890
1854 S R1855 R1853 R1855
1828 S R1817 S457,0,1 R1827
1827 S R1842 S R1826
1816 S R1794 S R1816
1806 S R1826 S R1806
1885 S R1881 S R1886
1836 S S1252,0,1 S65,0,1 R1834
1876 S S S R1876
1853 S S S R1854
1850 S S S R1852
1845 S S S R1845
1866 R R S R1863
1825 R1745,83 R1817 R1726 R1826
1823 R1737,71 R1774,46 R1823 R1823
1797 R1722,89 R1796 R1797 R1799
1840 R1722,98 R1841 R1829 R1840
1837 R1735,105 R1839 R1847 R1835
1790 R1701,109 R1792 R1793 R1762
1811 R1716,75 R1804 R1792 R1812
1790 R1722,88 R1789 R1786 R1782
1822 R1719,73 R1807 R1807 R1827
1805 R1733,100 R1823 R1824 R1807
1792 R1724,77 R1796 R1794 R1794
1886 S1199,63,1 R1880 R1885 R1883
880 S R883 R878 R868
