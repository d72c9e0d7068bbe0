01: pharaoh at 2576 in 2014, tambourine at 2356 in 2031, grinder at 2337 in 1936
02: pharaoh at 1523 in 1980, grinder at 1377 in 2001, kettle at 1646 in 1991
03: pharaoh at 790 in 2020, drover at 1915 in 1991, kettle at 2085 in 2000
04: pharaoh at 1884 in 2005, tambourine at 1739 in 2001, grinder at 709 in 2036
05: tambourine at 2003 in 1961, drover at 788 in 1984, grinder at 1688 in 2029
06: pharaoh at 514 in 1946, tambourine at 1247 in 1975, vesper at 2293 in 2037
07: drover at 860 in 1955, grinder at 1670 in 2028, kettle at 1960 in 2014
08: pharaoh at 1551 in 1976, vesper at 2395 in 1997, kettle at 2615 in 1980
09: pharaoh at 440 in 1990, drover at 1456 in 1956, grinder at 983 in 2039
10: pharaoh at 1243 in 2018, grinder at 1880 in 1996, kettle at 2532 in 1970
11: tambourine at 1941 in 2023, drover at 2633 in 1955, grinder at 521 in 1992
12: pharaoh at 1478 in 1993, tambourine at 1171 in 1987, vesper at 1893 in 2010
13: drover at 1567 in 1936, grinder at 2283 in 2011, kettle at 1265 in 2036
14: tambourine at 1778 in 2013, vesper at 549 in 1987, grinder at 1164 in 1980
15: pharaoh at 1795 in 1973, grinder at 352 in 1985, kettle at 817 in 2029
16: pharaoh at 2472 in 1970, tambourine at 936 in 2015, grinder at 902 in 1992
17: tambourine at 1449 in 2036, vesper at 1425 in 1950, grinder at 1564 in 1998
18: pharaoh at 2386 in 1962, drover at 2346 in 2036, vesper at 626 in 2037
19: pharaoh at 881 in 1996, grinder at 2145 in 2003, kettle at 1851 in 2025
20: tambourine at 915 in 2039, drover at 1500 in 2030, grinder at 2615 in 1948
21: tambourine at 584 in 1999, drover at 1952 in 1993, kettle at 763 in 1994
22: drover at 903 in 1988, grinder at 2086 in 2004, kettle at 418 in 1984
23: pharaoh at 1432 in 2039, drover at 182 in 2007, vesper at 2418 in 1945
24: tambourine at 1957 in 2039, grinder at 2668 in 1960, kettle at 812 in 1995
25: pharaoh at 1296 in 2031, tambourine at 2333 in 2010, vesper at 952 in 1954
26: pharaoh at 1507 in 1994, drover at 2675 in 1998, vesper at 1492 in 1986
27: drover at 2274 in 2036, grinder at 1733 in 1918, kettle at 1129 in 2028
28: pharaoh at 2423 in 1979, drover at 1033 in 2013, grinder at 993 in 1988
29: tambourine at 782 in 2027, drover at 1930 in 1999, grinder at 1899 in 1937
30: pharaoh at 1315 in 1965, tambourine at 1621 in 2003, kettle at 2307 in 2037
31: pharaoh at 599 in 1999, drover at 1490 in 2022, vesper at 1315 in 1948
32: tambourine at 308 in 1937, drover at 2119 in 2012, grinder at 1506 in 2030
33: pharaoh at 750 in 1954, tambourine at 1569 in 1996, kettle at 2583 in 2030
34: tambourine at 1681 in 1998, vesper at 400 in 1957, grinder at 919 in 2019
35: drover at 986 in 2029, vesper at 2274 in 2021, kettle at 1721 in 1925
36: pharaoh at 593 in 2039, grinder at 2574 in 1949, kettle at 1519 in 1979
37: pharaoh at 2059 in 2007, drover at 1288 in 2037, kettle at 1125 in 1935
38: tambourine at 1034 in 2012, drover at 1561 in 2016, kettle at 1050 in 2037
39: vesper at 1651 in 1998, grinder at 2527 in 2014, kettle at 1808 in 1968
40: pharaoh at 1620 in 2014, vesper at 2394 in 1975, kettle at 636 in 1963
41: pharaoh at 1143 in 2013, drover at 203 in 1970, grinder at 2085 in 2028
42: tambourine at 2333 in 2036, vesper at 1835 in 1940, grinder at 694 in 2039
43: drover at 970 in 1983, grinder at 1178 in 1996, kettle at 693 in 2006
44: pharaoh at 2129 in 2029, tambourine at 422 in 1959, grinder at 330 in 1985
45: tambourine at 2334 in 2037, drover at 1228 in 1992, vesper at 1254 in 1955
46: tambourine at 1197 in 1964, drover at 1422 in 2027, vesper at 1878 in 1978
47: tambourine at 273 in 2011, drover at 1760 in 1970, kettle at 2204 in 2020
48: drover at 442 in 2036, vesper at 2047 in 2021, grinder at 1899 in 1941
49: drover at 1327 in 1992, grinder at 1807 in 1993, kettle at 331 in 1982
50: drover at 96 in 1969, vesper at 873 in 2037, kettle at 2263 in 1963
51: tambourine at 1634 in 2008, vesper at 2342 in 2003, grinder at 914 in 2012
52: tambourine at 724 in 1973, vesper at 2532 in 2002, grinder at 1325 in 2012
53: tambourine at 2018 in 1992, drover at 118 in 2030, vesper at 2008 in 2031
54: pharaoh at 560 in 1995, drover at 201 in 1959, grinder at 2090 in 2030
55: pharaoh at 2072 in 2030, tambourine at 825 in 1955, vesper at 658 in 2021
56: pharaoh at 2080 in 2029, vesper at 1007 in 1994, kettle at 992 in 2024
57: pharaoh at 759 in 2021, drover at 1441 in 2025, kettle at 2335 in 1922
58: pharaoh at 2348 in 2013, drover at 1762 in 1979, grinder at 47 in 2026
59: drover at 2453 in 1960, vesper at 2266 in 2017, grinder at 844 in 1995
60: tambourine at 108 in 1992, vesper at 713 in 1959, kettle at 1925 in 2027
61: drover at 2388 in 2024, grinder at 2147 in 1945, kettle at 1386 in 2031
62: drover at 2807 in 2037, vesper at 857 in 1988, kettle at 2026 in 1959
63: pharaoh at 811 in 2027, vesper at 919 in 1990, grinder at 1834 in 1958
64: pharaoh at 1568 in 1956, drover at 952 in 2008, grinder at 1622 in 2028
65: tambourine at 1306 in 2012, vesper at 2212 in 1965, grinder at 1073 in 1994
66: pharaoh at 1059 in 2027, drover at 1878 in 1938, kettle at 1972 in 1989
67: tambourine at 1260 in 2023, vesper at 138 in 1920, grinder at 2563 in 2026
68: drover at 1800 in 2023, vesper at 1442 in 1989, kettle at 442 in 1957
69: tambourine at 632 in 2023, drover at 728 in 2001, vesper at 1567 in 1954
70: vesper at 989 in 1998, grinder at 1950 in 2010, kettle at 1780 in 2014
71: pharaoh at 2085 in 2002, drover at 1181 in 2023, kettle at 905 in 1963
72: pharaoh at 846 in 2020, drover at 2569 in 2022, vesper at 1703 in 1998
73: drover at 1117 in 1954, grinder at 1898 in 2035, kettle at 1907 in 2026
74: pharaoh at 2078 in 2032, tambourine at 529 in 2021, kettle at 93 in 1941
75: pharaoh at 1716 in 1989, grinder at 1426 in 1995, kettle at 1886 in 2035
76: vesper at 1353 in 1975, grinder at 2175 in 1975, kettle at 1943 in 2036
77: tambourine at 2143 in 1990, grinder at 1241 in 2028, kettle at 1353 in 1962
78: tambourine at 2574 in 2035, drover at 1823 in 2012, vesper at 520 in 1989
79: vesper at 2133 in 2022, grinder at 1648 in 2010, kettle at 2140 in 1962
80: pharaoh at 1241 in 2001, vesper at 2229 in 1984, kettle at 2269 in 2023
81: pharaoh at 1678 in 1953, drover at 1813 in 1992, vesper at 1526 in 2026
82: drover at 2211 in 1994, vesper at 717 in 2036, grinder at 2116 in 1963
83: pharaoh at 1031 in 1976, vesper at 2397 in 1994, grinder at 563 in 2009
84: pharaoh at 1822 in 1940, drover at 2616 in 2004, kettle at 553 in 2027
85: drover at 1358 in 1942, vesper at 2275 in 2021, grinder at 361 in 2003
86: tambourine at 1895 in 2014, drover at 1387 in 2008, grinder at 1742 in 2005
87: pharaoh at 1564 in 2032, tambourine at 1610 in 1972, vesper at 2216 in 1973
88: pharaoh at 1450 in 2031, drover at 184 in 1955, vesper at 1756 in 2038
89: tambourine at 2202 in 1996, vesper at 1175 in 2026, grinder at 1457 in 1971
90: pharaoh at 1958 in 2003, vesper at 1715 in 2029, kettle at 601 in 1942
91: pharaoh at 1480 in 2030, tambourine at 1641 in 2012, grinder at 2016 in 1969
92: pharaoh at 1048 in 2025, vesper at 2002 in 1927, grinder at 1948 in 2013
93: pharaoh at 690 in 2023, tambourine at 2362 in 1924, vesper at 2007 in 2026
94: drover at 620 in 2037, grinder at 1255 in 2016, kettle at 1299 in 1928
95: pharaoh at 2334 in 1949, tambourine at 10 in 2008, drover at 2476 in 2021
96: drover at 1206 in 2038, vesper at 1297 in 2020, kettle at 2073 in 2019
97: vesper at 528 in 2023, grinder at 1023 in 1941, kettle at 999 in 2027
98: pharaoh at 84 in 1993, vesper at 941 in 2009, grinder at 1758 in 2013
99: pharaoh at 492 in 1990, tambourine at 1482 in 1989, grinder at 2009 in 2031
