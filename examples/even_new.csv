id,distance,type,clock,depth
W0,4.325,weld,,
W1,16.347,weld,,
W2,28.346,weld,,
W3,40.362,weld,,
W4,52.402,weld,,
W5,64.401,weld,,
W6,76.369,weld,,
W7,88.402,weld,,
W8,100.409,weld,,
W9,112.435,weld,,
W10,124.446,weld,,
Q1,128.416,corrosion,5:30,61.00
W11,136.443,weld,,
W12,148.489,weld,,
W13,160.487,weld,,
W14,172.493,weld,,
W15,184.480,weld,,
W16,196.512,weld,,
W17,208.532,weld,,
W18,220.539,weld,,
W19,232.532,weld,,
W20,244.567,weld,,
W22,268.562,weld,,
W23,280.560,weld,,
W24,292.557,weld,,
W25,304.565,weld,,
W26,316.587,weld,,
W27,328.579,weld,,
W28,340.586,weld,,
W29,352.575,weld,,
W30,364.561,weld,,
W31,376.560,weld,,
W32,388.612,weld,,
W33,400.580,weld,,
W34,412.586,weld,,
W35,424.591,weld,,
W36,436.610,weld,,
W37,448.611,weld,,
W38,460.599,weld,,
W39,472.597,weld,,
W40,484.577,weld,,
W41,496.616,weld,,
W42,508.615,weld,,
W43,520.599,weld,,
W44,532.602,weld,,
W45,544.609,weld,,
Q2,548.579,corrosion,3:20,30.00
W46,556.615,weld,,
W47,568.570,weld,,
W48,580.593,weld,,
W49,592.592,weld,,
W50,604.589,weld,,
W51,616.586,weld,,
W52,628.567,weld,,
W53,640.597,weld,,
W54,652.603,weld,,
W55,664.584,weld,,
W56,676.588,weld,,
W57,688.581,weld,,
W58,700.564,weld,,
W59,712.574,weld,,
W60,724.552,weld,,
W61,736.558,weld,,
W62,748.516,weld,,
W63,760.508,weld,,
W64,772.506,weld,,
W65,784.529,weld,,
W66,796.481,weld,,
W67,808.487,weld,,
W68,820.450,weld,,
W69,832.455,weld,,
W70,844.443,weld,,
V,850.448,valve,,
W71,856.424,weld,,
W72,868.413,weld,,
W73,880.398,weld,,
W74,892.358,weld,,
W75,904.362,weld,,
W76,916.330,weld,,
W77,928.357,weld,,
W78,940.329,weld,,
W79,952.302,weld,,
W80,964.254,weld,,
W81,976.243,weld,,
W82,988.209,weld,,
W83,1000.186,weld,,
W84,1012.169,weld,,
W85,1024.133,weld,,
W86,1036.099,weld,,
W87,1048.070,weld,,
W88,1060.068,weld,,
W89,1072.013,weld,,
W90,1084.022,weld,,
W91,1095.993,weld,,
W92,1107.915,weld,,
W93,1119.917,weld,,
W94,1131.863,weld,,
W95,1143.852,weld,,
W96,1155.801,weld,,
W97,1167.766,weld,,
W98,1179.742,weld,,
W99,1191.725,weld,,
W101,1215.655,weld,,
W102,1227.621,weld,,
W103,1239.606,weld,,
W104,1251.556,weld,,
W105,1263.523,weld,,
W106,1269.746,weld,,
W107,1281.676,weld,,
W108,1293.666,weld,,
W109,1305.646,weld,,
W110,1317.573,weld,,
W111,1329.555,weld,,
W112,1341.481,weld,,
W113,1353.489,weld,,
W114,1365.438,weld,,
W115,1377.370,weld,,
W116,1389.316,weld,,
W117,1401.312,weld,,
W118,1413.257,weld,,
W119,1425.238,weld,,
W120,1437.177,weld,,
W121,1449.140,weld,,
W122,1461.068,weld,,
W123,1473.013,weld,,
W124,1485.011,weld,,
W125,1496.955,weld,,
W126,1508.909,weld,,
W127,1520.865,weld,,
W128,1532.819,weld,,
W129,1544.765,weld,,
W130,1556.712,weld,,
W131,1568.629,weld,,
W132,1580.616,weld,,
W133,1592.537,weld,,
W134,1604.508,weld,,
W135,1616.461,weld,,
W136,1620.600,weld,,
W137,1632.578,weld,,
W138,1644.535,weld,,
W139,1656.479,weld,,
W140,1668.413,weld,,
W141,1680.393,weld,,
W142,1692.325,weld,,
W143,1704.272,weld,,
W144,1716.215,weld,,
W145,1728.152,weld,,
W146,1740.124,weld,,
W147,1752.044,weld,,
W148,1763.990,weld,,
W149,1775.953,weld,,
W150,1787.880,weld,,
W151,1799.850,weld,,
W152,1811.776,weld,,
W153,1823.710,weld,,
W154,1835.615,weld,,
W155,1847.590,weld,,
W156,1859.520,weld,,
W157,1871.456,weld,,
W158,1883.408,weld,,
W159,1895.341,weld,,
W160,1907.279,weld,,
W161,1919.215,weld,,
W162,1931.157,weld,,
W163,1943.108,weld,,
W164,1955.059,weld,,
W165,1966.988,weld,,
W166,1978.961,weld,,
W167,1990.854,weld,,
W168,2002.798,weld,,
W169,2014.734,weld,,
W170,2026.629,weld,,
W171,2038.612,weld,,
W172,2050.561,weld,,
W173,2062.511,weld,,
W174,2074.441,weld,,
W175,2086.359,weld,,
W176,2098.290,weld,,
W177,2110.228,weld,,
W178,2122.155,weld,,
W179,2134.115,weld,,
W180,2146.035,weld,,
W181,2157.995,weld,,
W182,2169.928,weld,,
W183,2181.847,weld,,
W184,2193.789,weld,,
W185,2205.752,weld,,
W186,2217.656,weld,,
W187,2229.597,weld,,
W188,2241.552,weld,,
W189,2253.475,weld,,
W190,2265.397,weld,,
W191,2277.351,weld,,
W192,2289.266,weld,,
W193,2301.253,weld,,
W194,2313.169,weld,,
W195,2325.104,weld,,
W196,2337.039,weld,,
W197,2348.983,weld,,
W198,2360.899,weld,,
W199,2372.844,weld,,
W200,2384.802,weld,,
W201,2396.701,weld,,
W202,2408.673,weld,,
W203,2420.583,weld,,
W204,2432.615,weld,,
W205,2444.508,weld,,
W206,2456.426,weld,,
W207,2468.389,weld,,
W208,2480.331,weld,,
W209,2492.302,weld,,
W210,2504.229,weld,,
W211,2516.163,weld,,
W212,2528.073,weld,,
W213,2540.051,weld,,
W214,2551.973,weld,,
W215,2563.903,weld,,
W216,2575.835,weld,,
W217,2587.820,weld,,
W218,2599.751,weld,,
W219,2611.695,weld,,
W220,2623.631,weld,,
V,2629.622,valve,,
W221,2635.560,weld,,
W222,2647.530,weld,,
W223,2659.456,weld,,
W224,2671.402,weld,,
W225,2683.362,weld,,
W226,2695.356,weld,,
W227,2707.246,weld,,
W228,2719.219,weld,,
W229,2731.145,weld,,
W230,2743.091,weld,,
W231,2755.031,weld,,
W232,2766.986,weld,,
W233,2778.963,weld,,
W234,2790.863,weld,,
W235,2802.843,weld,,
W236,2814.786,weld,,
W237,2826.760,weld,,
W238,2838.713,weld,,
W239,2850.626,weld,,
W240,2862.607,weld,,
W241,2874.550,weld,,
W242,2886.555,weld,,
W243,2898.488,weld,,
W244,2910.425,weld,,
W245,2922.378,weld,,
W246,2934.374,weld,,
W247,2946.324,weld,,
W248,2958.259,weld,,
W249,2970.246,weld,,
W250,2982.198,weld,,
Q3,2986.168,corrosion,6:40,35.00
W251,2994.163,weld,,
W252,3006.119,weld,,
W253,3018.082,weld,,
W254,3030.086,weld,,
W255,3041.983,weld,,
W256,3053.957,weld,,
W257,3065.933,weld,,
W258,3077.898,weld,,
W259,3089.849,weld,,
W260,3101.849,weld,,
W261,3113.761,weld,,
W262,3125.752,weld,,
W263,3137.733,weld,,
W264,3149.691,weld,,
W265,3161.683,weld,,
W266,3173.645,weld,,
W267,3185.567,weld,,
W268,3197.570,weld,,
W269,3209.535,weld,,
W270,3221.519,weld,,
W271,3233.465,weld,,
W272,3245.445,weld,,
W273,3257.412,weld,,
W274,3269.406,weld,,
W275,3281.409,weld,,
W276,3293.338,weld,,
W277,3305.319,weld,,
W278,3317.295,weld,,
W279,3329.290,weld,,
W280,3341.248,weld,,
W281,3353.260,weld,,
W282,3365.198,weld,,
W283,3377.198,weld,,
W284,3389.182,weld,,
W285,3401.150,weld,,
W286,3413.147,weld,,
W287,3425.125,weld,,
W288,3437.103,weld,,
W289,3449.101,weld,,
W290,3461.094,weld,,
W291,3473.080,weld,,
W292,3485.066,weld,,
W293,3497.044,weld,,
W294,3509.040,weld,,
W295,3521.012,weld,,
W296,3533.001,weld,,
W297,3545.022,weld,,
W298,3557.001,weld,,
W299,3569.026,weld,,
