# The autumn firing (a made-up sample)
Time, Firebox, Chamber 1, Chamber 2, Chamber 3, Chamber 4, Chamber 5, Notes
Thu 18:00, 22, 14, 14, 14, 14, 14, Lit. Salt and sake on the arch
Thu 18:27, 28, 14, 14, 14, 14, -
Thu 19:11, 40, 14, 14, -, -, 14
Thu 19:42, -, 15, 14, 14, 14, 14
Thu 20:25, 68, 18, 14, 14, 14, 14
Thu 21:14, 87, 27, 14, 14, 14, 14
Thu 22:06, 106, 42, 14, 14, 14, 14
Thu 22:53, 125, 61, -, 14, -, 14
Thu 23:23, 135, 73, 15, 14, 14, 14
Fri 00:11, 161, 92, 20, 14, 14, -
Fri 00:50, 188, 104, 27, 14, 14, 14, Steam has stopped. Moving the fire inside
Fri 01:37, 217, 122, 41, -, -, 14
Fri 02:04, -, 136, 52, 14, 14, 14
Fri 02:50, 277, 160, -, 14, 14, -
Fri 03:19, 299, 172, 79, 14, 14, 14
Fri 04:09, 346, 208, 98, 18, 14, 14
Fri 05:00, 375, 245, 118, 27, 14, 14
Fri 05:32, 404, 270, 133, 36, 14, 14
Fri 06:26, 450, 312, 159, 56, 14, 14
Fri 07:12, 478, 334, 191, 73, -, 14
Fri 07:42, 492, 357, 209, 87, 20, 14
Fri 08:12, 525, 393, 228, 96, 26, 14
Fri 08:49, 557, 422, 254, 111, 36, 14
Fri 09:39, 582, 449, 297, 127, 53, -, Stoking every ten minutes
Fri 10:22, -, 492, 328, -, 70, 14
Fri 11:04, 653, 520, 361, 172, 83, 16
Fri 11:59, 708, -, -, 211, -, 25
Fri 12:50, -, 608, 441, 243, 125, -
Fri 13:30, 774, 641, 467, 282, 143, 53
Fri 14:02, 796, -, 490, 309, 160, 66
Fri 14:31, 823, 672, -, 335, 181, -
Fri 15:10, 844, 705, -, 350, 206, 91, Chamber 2's probe has gone dead
Fri 15:41, 880, -, -, 374, -, 101
Fri 16:09, 891, 763, -, 407, -, 113
Fri 17:05, -, 810, -, 444, 290, 140
Fri 17:47, 944, 836, -, 475, 324, 157
Fri 18:27, -, 869, -, 495, 354, 181
Fri 19:03, 972, 899, -, -, 376, 209
Fri 19:49, 1009, 921, 768, 574, 407, 243, New lead on the probe
Fri 20:29, 1034, 946, 798, 600, 447, 274
Fri 20:57, 1049, 958, -, 628, -, 295
Fri 21:32, 1063, -, 857, 648, 500, 315
Fri 22:22, 1092, 1000, 881, 689, 526, 352
Fri 22:52, 1105, 1010, -, 716, 548, 382
Fri 23:38, 1127, -, 931, 744, 589, -
Sat 00:29, -, 1061, 956, 789, 623, 454
Sat 01:22, 1165, 1102, 988, 795, 670, 485, Rain. The side wood is wet
Sat 02:08, 1177, 1114, 1004, 795, 713, 528
Sat 02:49, 1188, 1135, -, 803, 756, -
Sat 03:29, -, 1167, 1048, 809, -, 587
Sat 03:57, 1220, 1166, -, 789, 796, 616
Sat 04:38, 1239, 1182, 1082, 800, 824, -
Sat 05:14, -, 1187, 1101, 805, 854, 661
Sat 05:58, 1267, -, 1124, 830, -, 708, Dry pine from the shed. Damper open
Sat 06:32, 1265, 1207, 1147, 897, 909, 742
Sat 07:04, 1272, -, 1143, 931, 937, -
Sat 07:45, 1285, 1234, 1169, 970, 949, 794
Sat 08:31, 1273, 1254, 1177, 1028, -, 831, Cone 10 down in the firebox
Sat 08:59, 1262, 1258, 1189, 1054, 980, 858
Sat 09:33, 1253, 1273, -, 1083, 996, 876
Sat 10:13, 1233, 1285, 1201, -, 1025, 893
Sat 10:54, -, 1289, 1222, 1147, -, 925
Sat 11:36, 1188, 1271, 1246, -, 1059, 950
Sat 12:20, 1166, 1250, 1257, 1168, -, -
Sat 13:02, 1144, 1228, -, 1196, 1116, 993
Sat 13:38, 1142, 1205, 1279, 1211, 1134, 1012
Sat 14:17, -, 1185, 1283, 1210, 1140, -
Sat 14:52, 1112, 1168, 1273, 1231, 1158, 1046, Chamber 2 is done. Moving up
Sat 15:48, 1086, 1144, 1261, 1243, -, -
Sat 16:33, -, -, -, 1264, 1184, 1101
Sat 17:28, 1043, 1119, 1204, 1269, 1207, 1136
Sat 18:08, 1035, -, 1175, -, 1231, 1139
Sat 19:00, 1037, 1093, 1164, 1272, 1236, 1157
Sat 19:33, 1021, 1077, -, 1267, 1248, 1164
Sat 20:07, 1012, 1064, 1132, 1240, 1253, 1180, Flame from the chimney
Sat 20:35, -, 1043, 1129, 1235, 1276, 1198
Sat 21:24, 1000, 1038, 1108, 1200, 1283, 1208
Sat 22:03, -, -, 1099, 1199, 1279, 1224
Sat 22:44, 976, 1027, 1083, -, 1273, 1233
Sat 23:34, 971, 1008, 1061, 1157, 1246, 1256
Sun 00:28, 953, 990, 1042, -, 1216, -
Sun 00:54, 950, 974, -, 1123, 1206, 1285
Sun 01:49, -, 970, 1026, 1111, 1184, 1281
Sun 02:26, 927, -, 1017, 1087, 1157, -, Last stoke. Sealing up
Sun 03:02, 914, 960, -, -, 1143, 1259
Sun 03:53, 903, 948, 990, 1062, 1135, 1237
