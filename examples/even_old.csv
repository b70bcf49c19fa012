id,distance,type,clock,depth
W0,4.048,weld,,
W1,16.133,weld,,
W2,28.278,weld,,
W4,52.464,weld,,
W5,64.552,weld,,
W6,76.643,weld,,
W7,88.788,weld,,
W8,100.874,weld,,
W9,112.942,weld,,
W10,125.043,weld,,
P1,129.043,corrosion,5:30,25.00
W11,137.184,weld,,
W12,149.256,weld,,
W13,161.364,weld,,
W14,173.487,weld,,
W15,185.573,weld,,
W16,197.687,weld,,
W17,209.781,weld,,
W18,221.892,weld,,
W19,233.984,weld,,
W20,246.068,weld,,
W21,258.175,weld,,
W22,270.278,weld,,
W23,282.323,weld,,
W24,294.433,weld,,
W25,306.528,weld,,
W26,318.613,weld,,
W27,330.718,weld,,
W28,342.791,weld,,
W29,354.901,weld,,
W30,367.002,weld,,
W31,379.093,weld,,
W32,391.163,weld,,
W33,403.291,weld,,
W34,415.371,weld,,
W35,427.460,weld,,
W36,439.573,weld,,
W37,451.635,weld,,
W38,463.761,weld,,
W39,475.848,weld,,
W41,499.999,weld,,
W42,512.100,weld,,
W43,524.196,weld,,
W44,536.281,weld,,
W45,548.357,weld,,
P2,552.357,corrosion,3:20,18.00
W46,560.427,weld,,
W47,572.523,weld,,
W48,584.612,weld,,
W49,596.651,weld,,
W50,608.766,weld,,
W51,620.884,weld,,
W52,632.918,weld,,
W53,645.023,weld,,
W54,657.109,weld,,
W55,669.188,weld,,
W56,681.248,weld,,
W57,693.365,weld,,
W58,705.408,weld,,
W59,717.499,weld,,
W60,729.550,weld,,
W61,741.664,weld,,
W62,753.707,weld,,
W63,765.798,weld,,
W64,777.855,weld,,
W65,789.960,weld,,
W66,802.025,weld,,
W67,814.103,weld,,
W68,826.200,weld,,
W69,838.234,weld,,
W70,850.273,weld,,
V,856.321,valve,,
W71,862.357,weld,,
W72,874.422,weld,,
W73,886.482,weld,,
W74,898.540,weld,,
W75,910.634,weld,,
W76,922.663,weld,,
W77,934.761,weld,,
W78,946.808,weld,,
W79,958.877,weld,,
W80,970.944,weld,,
W81,983.013,weld,,
W82,995.048,weld,,
W83,1007.097,weld,,
W84,1019.160,weld,,
W85,1031.196,weld,,
W86,1043.237,weld,,
W87,1055.305,weld,,
W88,1067.395,weld,,
W89,1079.401,weld,,
W90,1091.472,weld,,
W91,1103.488,weld,,
W92,1115.580,weld,,
W93,1127.612,weld,,
W94,1139.649,weld,,
W95,1151.681,weld,,
W96,1163.733,weld,,
W97,1175.800,weld,,
W98,1187.856,weld,,
W99,1199.900,weld,,
W100,1211.915,weld,,
W101,1223.975,weld,,
W102,1236.018,weld,,
W103,1248.081,weld,,
W104,1260.136,weld,,
W105,1272.169,weld,,
W106,1278.441,weld,,
W107,1290.445,weld,,
W108,1302.510,weld,,
W109,1314.582,weld,,
W110,1326.578,weld,,
W111,1338.631,weld,,
W112,1350.652,weld,,
W113,1362.698,weld,,
W114,1374.725,weld,,
W115,1386.757,weld,,
W116,1398.808,weld,,
W117,1410.861,weld,,
W118,1422.891,weld,,
W119,1434.932,weld,,
W120,1446.999,weld,,
W121,1459.023,weld,,
W122,1471.037,weld,,
W123,1483.071,weld,,
W124,1495.093,weld,,
W125,1507.117,weld,,
W126,1519.149,weld,,
W127,1531.205,weld,,
W128,1543.253,weld,,
W130,1567.319,weld,,
W131,1579.341,weld,,
W132,1591.356,weld,,
W133,1603.380,weld,,
W134,1615.386,weld,,
W135,1627.455,weld,,
W136,1631.650,weld,,
W137,1643.696,weld,,
W138,1655.748,weld,,
W139,1667.791,weld,,
W140,1679.803,weld,,
W142,1703.851,weld,,
W143,1715.871,weld,,
W144,1727.893,weld,,
W145,1739.959,weld,,
W146,1751.968,weld,,
W147,1764.029,weld,,
W148,1776.045,weld,,
W149,1788.049,weld,,
W150,1800.069,weld,,
W151,1812.122,weld,,
W152,1824.158,weld,,
W153,1836.192,weld,,
W154,1848.189,weld,,
W155,1860.211,weld,,
W156,1872.257,weld,,
W157,1884.263,weld,,
W158,1896.312,weld,,
W159,1908.368,weld,,
W160,1920.401,weld,,
W161,1932.408,weld,,
W162,1944.429,weld,,
W163,1956.439,weld,,
W164,1968.498,weld,,
W165,1980.523,weld,,
W166,1992.556,weld,,
W167,2004.580,weld,,
W168,2016.607,weld,,
W169,2028.638,weld,,
W171,2052.716,weld,,
W172,2064.749,weld,,
W173,2076.760,weld,,
W174,2088.797,weld,,
W175,2100.826,weld,,
W176,2112.891,weld,,
W177,2124.911,weld,,
W178,2136.916,weld,,
W179,2148.964,weld,,
W180,2160.986,weld,,
W181,2173.033,weld,,
W182,2185.084,weld,,
W183,2197.113,weld,,
W184,2209.133,weld,,
W185,2221.189,weld,,
W186,2233.228,weld,,
W187,2245.249,weld,,
W188,2257.331,weld,,
W189,2269.357,weld,,
W190,2281.382,weld,,
W191,2293.416,weld,,
W192,2305.469,weld,,
W193,2317.494,weld,,
W194,2329.553,weld,,
W195,2341.612,weld,,
W196,2353.657,weld,,
W197,2365.678,weld,,
W198,2377.720,weld,,
W199,2389.763,weld,,
W201,2413.873,weld,,
W202,2425.943,weld,,
W203,2437.999,weld,,
W204,2450.032,weld,,
W205,2462.115,weld,,
W206,2474.119,weld,,
W207,2486.202,weld,,
W208,2498.275,weld,,
W209,2510.329,weld,,
W210,2522.370,weld,,
W211,2534.411,weld,,
W212,2546.515,weld,,
W213,2558.556,weld,,
W214,2570.600,weld,,
W215,2582.654,weld,,
W216,2594.709,weld,,
W217,2606.751,weld,,
W218,2618.811,weld,,
W219,2630.872,weld,,
W220,2642.929,weld,,
V,2648.960,valve,,
W221,2654.999,weld,,
W222,2667.055,weld,,
W223,2679.144,weld,,
W224,2691.198,weld,,
W225,2703.240,weld,,
W226,2715.313,weld,,
W227,2727.394,weld,,
W228,2739.477,weld,,
W229,2751.535,weld,,
W230,2763.594,weld,,
W231,2775.665,weld,,
W232,2787.736,weld,,
W233,2799.823,weld,,
W234,2811.859,weld,,
W235,2823.951,weld,,
W236,2836.029,weld,,
W237,2848.084,weld,,
W238,2860.192,weld,,
W239,2872.250,weld,,
W240,2884.327,weld,,
W241,2896.413,weld,,
W242,2908.500,weld,,
W243,2920.549,weld,,
W244,2932.645,weld,,
W245,2944.717,weld,,
W246,2956.819,weld,,
W247,2968.894,weld,,
W248,2980.988,weld,,
W249,2993.084,weld,,
W250,3005.143,weld,,
P3,3009.143,corrosion,6:40,33.00
W251,3017.229,weld,,
W252,3029.316,weld,,
W253,3041.394,weld,,
W254,3053.506,weld,,
W255,3065.589,weld,,
W256,3077.691,weld,,
W257,3089.736,weld,,
W258,3101.838,weld,,
W259,3113.932,weld,,
W260,3126.038,weld,,
W261,3138.114,weld,,
W262,3150.174,weld,,
W263,3162.297,weld,,
W264,3174.362,weld,,
W265,3186.486,weld,,
W266,3198.556,weld,,
W267,3210.655,weld,,
W268,3222.730,weld,,
W269,3234.869,weld,,
W270,3246.941,weld,,
W271,3259.016,weld,,
W272,3271.123,weld,,
W273,3283.212,weld,,
W274,3295.325,weld,,
W275,3307.425,weld,,
W276,3319.529,weld,,
W277,3331.578,weld,,
W278,3343.701,weld,,
W279,3355.818,weld,,
W280,3367.902,weld,,
W281,3379.996,weld,,
W282,3392.109,weld,,
W283,3404.213,weld,,
W284,3416.296,weld,,
W285,3428.384,weld,,
W286,3440.499,weld,,
W287,3452.599,weld,,
W288,3464.694,weld,,
W289,3476.787,weld,,
W290,3488.896,weld,,
W291,3500.999,weld,,
W292,3513.090,weld,,
W293,3525.192,weld,,
W294,3537.295,weld,,
W295,3549.402,weld,,
W296,3561.521,weld,,
W297,3573.604,weld,,
W298,3585.740,weld,,
W299,3597.831,weld,,
