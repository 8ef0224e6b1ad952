# A short-handed firing (a made-up sample)
Time, Mouth, Middle, Back, Flue, Notes
Day 1 08:00, 76, 56, 54, -, Lit. Only two of us
Day 1 08:55, 115, 61, 55, -
Day 1 09:45, 162, 83, 56, -
Day 1 10:40, 218, 120, 55, -
Day 1 11:20, 264, 164, 65, -
Day 1 11:55, 307, 197, 79, -
Day 1 12:50, 400, 259, 119, -
Day 1 13:45, 481, 328, 167, -
Day 1 14:35, 563, 414, 216, -
Day 1 15:20, 662, 489, 277, -
Day 1 16:00, 724, 569, 332, -
Day 1 16:50, 791, 636, 407, -
Day 1 17:35, 881, 723, 487, -
Day 1 18:10, 966, 808, 529, -
Day 1 18:50, 1023, 848, 608, -
Day 1 19:25, 1082, 918, 674, -
Day 1 20:20, 1175, 1023, 762, -
Day 1 21:10, 1254, 1121, 878, -
Day 1 22:00, 1327, 1182, 944, -
Day 1 22:35, 1382, 1253, 1022, -, Too tired to stoke and write
Day 1 23:10, 1416, 1300, 1052, -
Day 2 04:35, 1864, 1759, 1564, -, Coffee. Back to the notebook
Day 2 05:15, 1918, 1811, 1622, -
Day 2 06:00, 1961, 1851, 1717, -
Day 2 06:50, 1964, 1925, 1743, -
Day 2 07:45, 2039, 1976, 1849, -
Day 2 08:40, 2064, 2009, 1880, -
Day 2 09:30, 2077, 2046, 1925, 1834, Borrowed a probe for the flue
Day 2 10:20, 2142, 2080, 1965, 1875
Day 2 11:00, 2185, 2116, 2003, 1902
Day 2 11:45, 2210, 2128, 2025, -, Gave the probe back
Day 2 12:35, 2245, 2174, 2056, -
Day 2 13:20, 2242, 2199, 2097, -
Day 2 14:15, 2300, 2254, 2142, -
Day 2 15:10, 2345, 2278, 2209, -
Day 2 15:45, 2340, 2298, 2196, -
Day 2 16:30, 2323, 2310, 2244, -
Day 2 17:15, 2305, 2347, 2256, -
Day 2 17:50, 2281, 2312, 2278, -
Day 2 18:30, 2217, 2327, 2325, -
Day 2 19:10, 2213, 2297, 2328, -
Day 2 19:50, 2169, 2249, 2349, -
Day 2 20:45, 2118, 2208, 2327, -
Day 2 21:20, 2094, 2163, 2298, -
Day 2 22:05, 2058, 2117, 2256, -
