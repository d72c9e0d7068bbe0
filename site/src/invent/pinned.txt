01: land 8213ef85, homes 6452aaba, rumors f9c7e4d3, cycles 1910+13 1901+13 1900+13 1911+13 1902+17 1912+17
02: land 1b62ae73, homes e7265174, rumors 876ec4b2, cycles 1902+13 1903+17 1906+17 1909+13 1910+13 1900+13
03: land 73875322, homes b2e2af35, rumors 91a87f29, cycles 1903+13 1902+17 1906+17 1904+17 1901+17 1909+13
04: land 86af81b2, homes 7dfffd19, rumors 1c8b01e1, cycles 1901+13 1910+13 1907+17 1903+17 1906+13 1905+13
05: land 9398ce03, homes 9ea35bef, rumors 930a2556, cycles 1901+17 1910+17 1906+13 1903+17 1912+13 1904+17
06: land d96b9bb5, homes 3b20b492, rumors db7566bc, cycles 1912+17 1910+13 1903+17 1901+17 1900+17 1902+13
07: land 2c75380b, homes d9a3ebf9, rumors 12d6dd53, cycles 1907+17 1910+17 1903+13 1908+17 1911+13 1912+17
08: land 442cca05, homes 965a5422, rumors 7095b446, cycles 1911+13 1908+17 1900+13 1912+17 1903+13 1902+13
09: land b1cbec3d, homes c3f7d03f, rumors 57106b24, cycles 1912+13 1900+17 1905+17 1904+17 1903+17 1906+13
10: land 3edef939, homes 882038a1, rumors 5408b6c8, cycles 1901+13 1903+17 1907+13 1906+17 1911+17 1902+17
11: land c1d9bf2b, homes 98f40de8, rumors 2484cd6f, cycles 1907+13 1904+17 1903+13 1908+13 1901+13 1900+17
12: land 6f85814f, homes 4d8f2baf, rumors b5b29fa5, cycles 1902+13 1909+13 1906+17 1908+17 1900+13 1910+13
13: land 902b1652, homes 4fdf3b2e, rumors 84ef6cdd, cycles 1902+17 1904+13 1910+13 1906+17 1909+17 1900+17
14: land 11c1f38d, homes 0b4a7672, rumors c09c86a0, cycles 1912+17 1911+17 1907+13 1909+13 1902+13 1910+13
15: land e675495f, homes 6988fa78, rumors 037d7d55, cycles 1905+17 1911+17 1906+17 1904+13 1900+17 1912+13
16: land 1c40eefb, homes 09dfe916, rumors 60a45649, cycles 1905+13 1911+13 1904+17 1910+13 1901+13 1903+17
17: land 55f883dc, homes 102f1fb1, rumors 02a2473a, cycles 1912+17 1900+17 1910+13 1911+13 1907+13 1902+13
18: land d609b3f7, homes a1ecbabe, rumors 1bfd0a45, cycles 1911+17 1905+13 1900+17 1901+17 1910+17 1904+13
19: land d39f87ef, homes 074f4a6a, rumors fe04e21d, cycles 1911+17 1912+13 1904+13 1900+17 1901+17 1906+17
20: land a0512ef3, homes f97e2a15, rumors 654ddb8e, cycles 1910+17 1903+17 1900+13 1911+17 1909+13 1905+17
21: land aa55e23d, homes 58043621, rumors cf972fc2, cycles 1901+13 1908+13 1902+13 1912+17 1900+17 1903+13
22: land fa98596d, homes b7212f80, rumors 77947d6e, cycles 1909+17 1907+17 1903+17 1910+13 1902+17 1906+13
23: land 0d5195e2, homes fc463507, rumors 3b8f1d7d, cycles 1903+17 1907+13 1905+17 1906+13 1912+17 1902+17
24: land 46046b2a, homes e0cf5050, rumors 63f68481, cycles 1909+13 1903+17 1906+17 1907+17 1908+13 1910+17
25: land 4aec7da5, homes 1a3c27cd, rumors 8063dd67, cycles 1912+17 1906+13 1907+17 1903+17 1901+17 1910+13
26: land 317fbac6, homes 53351d4b, rumors 02b5db06, cycles 1903+13 1908+17 1907+13 1901+17 1910+13 1912+13
27: land 7f4938d9, homes 1c3b9af4, rumors dae0be5b, cycles 1904+17 1900+13 1906+13 1908+17 1905+13 1911+13
28: land 2c0fbf85, homes dfcf687c, rumors 45096feb, cycles 1911+17 1902+17 1909+13 1905+13 1903+17 1908+17
29: land 9b9e4c1d, homes 53fb0ab3, rumors 431024ba, cycles 1904+17 1910+13 1908+13 1912+13 1911+13 1907+17
30: land 2614fa14, homes e24f513f, rumors 7890db29, cycles 1900+13 1912+13 1908+13 1909+17 1903+13 1901+17
31: land f41dcb75, homes d23cbcf9, rumors a1b87fa4, cycles 1908+13 1910+13 1905+13 1909+13 1902+17 1906+17
32: land 5339d1be, homes 5b7540ea, rumors 3e3a2b03, cycles 1901+13 1903+17 1910+17 1907+17 1911+17 1902+13
33: land fec63298, homes 2c8c34c6, rumors 5a6c3aae, cycles 1902+13 1905+13 1910+13 1909+13 1912+17 1911+17
34: land 84dc1efd, homes fd745f15, rumors ef527b10, cycles 1900+17 1907+13 1909+17 1905+13 1902+13 1908+13
35: land 82e53539, homes ddeac172, rumors ead29978, cycles 1902+17 1909+17 1910+17 1904+13 1912+13 1908+17
36: land 81b2f38d, homes c4636f0f, rumors d141e8de, cycles 1909+13 1904+13 1911+17 1906+17 1910+13 1901+13
37: land a90825e3, homes 0f0dc9c1, rumors 19c5985a, cycles 1903+13 1908+17 1901+17 1910+13 1905+13 1909+13
38: land 39aca538, homes f1e0f6de, rumors 16139b73, cycles 1910+13 1908+13 1912+13 1909+17 1904+17 1907+13
39: land 754f6cff, homes e39e4e43, rumors 71e7a2cc, cycles 1904+17 1902+13 1908+17 1907+13 1912+17 1900+17
40: land 3a7f0f43, homes 2e835ec2, rumors ba2bc893, cycles 1912+17 1909+17 1903+17 1910+13 1905+17 1911+13
41: land 1251edeb, homes 4509a485, rumors 961b40d2, cycles 1909+13 1906+17 1902+17 1907+17 1911+13 1900+17
42: land a7c549d0, homes 5830777f, rumors 195e4057, cycles 1909+13 1900+17 1912+13 1901+13 1903+17 1906+13
43: land f1748ab0, homes cf6d946b, rumors dad0e8d7, cycles 1903+17 1908+17 1905+13 1904+17 1911+17 1902+13
44: land 3abaee47, homes 9be1f93c, rumors 63289473, cycles 1912+13 1908+17 1910+17 1903+13 1900+17 1909+17
45: land 28715a30, homes 5bae0e99, rumors ac44166f, cycles 1905+17 1901+17 1907+17 1903+13 1908+13 1906+17
46: land e053daeb, homes 000c7d04, rumors 7b728d76, cycles 1907+13 1912+13 1908+17 1900+13 1901+17 1903+13
47: land dd98ac22, homes fd1911d5, rumors fee0a8be, cycles 1903+17 1907+13 1905+13 1904+13 1908+13 1901+17
48: land d7cf2a77, homes 800bc5f5, rumors 7b58b336, cycles 1905+13 1910+17 1906+13 1904+13 1907+17 1901+13
49: land 08c9ff00, homes 4926c764, rumors 93add008, cycles 1912+17 1907+17 1901+13 1910+13 1902+13 1904+13
50: land ec19879f, homes 626e5242, rumors 84224d71, cycles 1903+13 1909+13 1901+17 1907+13 1904+17 1911+13
51: land eca1e926, homes eb8e16f9, rumors de04b0bf, cycles 1906+17 1904+13 1900+13 1912+13 1910+17 1905+13
52: land 8a2e8696, homes 13df6d2d, rumors 8c295d37, cycles 1907+17 1905+17 1903+17 1911+13 1908+13 1904+17
53: land a122dedb, homes b5d91d7f, rumors 1558a217, cycles 1911+17 1901+13 1900+13 1912+17 1907+17 1905+17
54: land c2a75612, homes 23ba3a60, rumors 02341271, cycles 1910+17 1909+13 1908+17 1905+13 1911+17 1902+17
55: land 2f594559, homes a14a9b33, rumors 6973d34f, cycles 1900+13 1904+17 1906+13 1902+17 1903+13 1910+13
56: land 2859e8d7, homes 9422cd6f, rumors b4a4ad86, cycles 1912+13 1901+13 1902+13 1903+13 1900+17 1905+17
57: land 95792778, homes 2b90882f, rumors d83cb0fe, cycles 1902+17 1911+17 1906+17 1908+13 1904+17 1909+13
58: land f31a2d4e, homes 31ac86c3, rumors 72f58609, cycles 1911+17 1904+17 1901+13 1905+17 1909+13 1903+17
59: land 8e33f6f3, homes a239a4dc, rumors 6c614b11, cycles 1907+17 1910+17 1909+17 1900+13 1904+13 1905+17
60: land 87b97d97, homes cb4963f5, rumors e7a5d8b3, cycles 1912+13 1901+13 1911+13 1907+13 1900+17 1908+17
61: land 3a01c13d, homes e5d178b9, rumors 4bcb39b8, cycles 1900+17 1911+13 1905+17 1904+17 1906+13 1912+17
62: land 6d28e7b6, homes 20574778, rumors 528e7c56, cycles 1911+13 1909+17 1907+13 1903+17 1902+17 1908+17
63: land 9e9b39d2, homes 81a9e706, rumors fe75df73, cycles 1908+17 1909+13 1903+13 1905+17 1906+13 1902+13
64: land ed2b96e3, homes f2c734b5, rumors 70acb415, cycles 1905+17 1901+17 1904+13 1912+13 1911+13 1900+13
65: land db896b9a, homes 9bba91d1, rumors e1c46ca3, cycles 1912+13 1908+13 1906+17 1900+13 1903+13 1905+17
66: land 4385cbb8, homes 7a356acf, rumors 0e40de35, cycles 1908+17 1901+13 1912+13 1902+13 1904+17 1911+13
67: land e519973c, homes a485df9c, rumors 4f172d09, cycles 1912+13 1906+13 1910+17 1903+17 1909+13 1905+13
68: land a611ba60, homes 332b1eac, rumors c28f45a8, cycles 1909+17 1908+17 1904+17 1911+13 1903+17 1905+13
69: land 4c39cf6e, homes 62d82a7d, rumors 94848140, cycles 1901+17 1904+17 1910+13 1902+13 1903+17 1912+17
70: land 0bca97d6, homes abc6b5a1, rumors b19c0188, cycles 1911+13 1912+13 1902+17 1907+13 1908+17 1910+13
71: land 99afd68d, homes 78574021, rumors def60986, cycles 1900+17 1904+17 1906+13 1908+13 1905+17 1912+17
72: land 3af36ad6, homes 53381b21, rumors 659858f4, cycles 1901+17 1910+17 1903+17 1907+13 1908+13 1900+17
73: land 0b6a3071, homes bab0dca1, rumors 6499523d, cycles 1901+17 1906+13 1903+17 1911+17 1905+13 1907+17
74: land 0e63aa2b, homes adb16a90, rumors 4013692e, cycles 1902+13 1904+13 1900+13 1912+17 1901+13 1907+17
75: land 7dce391f, homes fc4852cb, rumors d82f0f20, cycles 1911+13 1910+13 1901+17 1903+17 1904+13 1905+13
76: land c8796da6, homes cdaba3f7, rumors 8f41adf3, cycles 1912+17 1902+13 1911+17 1910+13 1907+17 1900+17
77: land 89b33dd0, homes bd36aa5c, rumors c19edea8, cycles 1908+13 1912+13 1902+17 1911+13 1909+17 1910+13
78: land a96871c6, homes 263def65, rumors 4aaaa3a0, cycles 1907+17 1905+13 1910+17 1911+13 1912+13 1909+13
79: land f3cfecef, homes 70648f99, rumors e8e9510a, cycles 1901+13 1911+17 1900+17 1903+17 1908+17 1910+13
80: land f02185dd, homes c1cd2c1e, rumors 76333668, cycles 1910+13 1905+13 1907+17 1906+13 1911+13 1904+17
81: land 479ff789, homes 1ccc9d87, rumors ae4ee8e9, cycles 1901+13 1902+17 1907+17 1909+13 1905+13 1903+13
82: land ba6f5098, homes 070e580a, rumors ddf4f548, cycles 1904+13 1912+17 1909+17 1900+17 1911+13 1906+17
83: land acb4123c, homes 64681b14, rumors 8c08417a, cycles 1908+17 1904+13 1903+13 1909+17 1905+13 1911+13
84: land 80a51301, homes 9749144e, rumors 63e9c0b6, cycles 1906+17 1901+13 1902+17 1907+17 1905+17 1910+13
85: land 9e01735a, homes b708792d, rumors 73f09601, cycles 1906+17 1909+17 1903+13 1904+13 1901+17 1902+17
86: land 856f1d6a, homes eb3e7b4f, rumors 148ac6a6, cycles 1911+13 1912+17 1906+17 1904+17 1903+17 1910+13
87: land 03a0d2dc, homes 2bce895e, rumors 3cd113c1, cycles 1902+13 1907+13 1912+13 1908+13 1905+17 1901+17
88: land 61e411a9, homes f07aa247, rumors 8ce9a92e, cycles 1901+13 1907+17 1904+17 1902+17 1909+13 1906+17
89: land 97897cfc, homes 6842702e, rumors f0b625ef, cycles 1909+13 1905+13 1902+17 1907+17 1906+13 1910+13
90: land 99d07089, homes 30d8c3a1, rumors 4b88f2bf, cycles 1901+17 1907+17 1909+17 1912+13 1905+17 1903+13
91: land 2186a1f6, homes 85254113, rumors 18b4dc70, cycles 1911+17 1908+13 1904+17 1910+13 1901+17 1909+17
92: land ba11c412, homes d2eb7ba0, rumors 5688415c, cycles 1908+13 1900+17 1902+13 1901+13 1911+17 1903+13
93: land 9bc6e9c0, homes 0b86cd60, rumors ee053da6, cycles 1904+17 1911+13 1905+17 1909+13 1907+13 1900+13
94: land 2407546e, homes 22f408b1, rumors 2f968567, cycles 1909+17 1900+13 1907+13 1905+13 1912+13 1911+17
95: land ebc9c433, homes 40ff6682, rumors 30c83384, cycles 1910+13 1904+13 1902+17 1906+17 1912+17 1903+17
96: land 71a8437a, homes 164bd283, rumors 76108a34, cycles 1907+13 1904+17 1908+13 1903+13 1910+17 1902+13
97: land a2bd0843, homes d166ec00, rumors 720be00c, cycles 1912+17 1903+13 1900+17 1904+17 1907+17 1910+13
98: land 4175564e, homes c2d55744, rumors 82fcd797, cycles 1908+17 1911+17 1906+17 1905+13 1909+13 1904+17
99: land df4f1930, homes 25953707, rumors 58fdc92e, cycles 1912+13 1911+13 1907+17 1900+17 1901+13 1906+13
