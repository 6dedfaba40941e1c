name,ra,dec,kind,priority,blue_nm,red_nm,slit_arcsec
gal-001,150.045194,2.162516,target,5,600,760,
gal-002,150.113254,2.217786,target,2,480,680,20
gal-003,150.166373,2.237428,target,20,640,780,
gal-004,150.064158,2.185433,target,20,520,640,
gal-005,150.080215,2.170437,target,1,500,700,
gal-006,150.079890,2.161877,target,8,500,700,
gal-007,150.054969,2.175277,target,5,640,780,
gal-008,150.043904,2.164039,target,1,640,780,
gal-009,150.140561,2.234481,target,1,520,640,
gal-010,150.086122,2.162838,target,1,640,780,
gal-011,150.143971,2.217069,target,4,640,780,14
gal-012,150.068200,2.171136,target,10,560,690,
gal-013,150.115546,2.260129,target,1,500,700,
gal-014,150.029475,2.199957,target,5,500,700,
gal-015,150.086535,2.198332,target,2,600,760,14
gal-016,150.127675,2.225655,target,3,520,640,
gal-017,150.031067,2.153685,target,8,640,780,
gal-018,150.150481,2.235190,target,1,520,640,
gal-019,150.098316,2.134847,target,2,520,640,
gal-020,150.121555,2.238195,target,2,520,640,20
gal-021,150.052369,2.186816,target,10,500,700,
gal-022,150.177507,2.164050,target,2,500,700,
gal-023,150.098690,2.202886,target,1,600,760,
gal-024,150.183633,2.230836,target,2,640,780,14
gal-025,150.149535,2.197927,target,3,520,640,
gal-026,150.206748,2.143533,target,5,520,640,
gal-027,150.149255,2.213637,target,1,480,680,
gal-028,150.077530,2.179964,target,3,560,690,
gal-029,150.151411,2.234783,target,3,640,780,
gal-030,150.092892,2.167236,target,3,640,780,
gal-031,150.031366,2.228497,target,5,480,680,
gal-032,150.145807,2.219660,target,5,560,690,
gal-033,150.162698,2.239748,target,3,560,690,
gal-034,150.192741,2.267650,target,4,480,680,20
gal-035,150.066887,2.164642,target,8,480,680,
gal-036,150.102040,2.175792,target,4,640,780,
gal-037,150.136422,2.195980,target,5,600,760,
gal-038,150.064380,2.174044,target,1,600,760,
gal-039,150.131900,2.199620,target,8,640,780,20
gal-040,150.153913,2.220774,target,10,520,640,
gal-041,150.077834,2.161257,target,5,600,760,
gal-042,150.132599,2.209316,target,4,500,700,
gal-043,150.124997,2.211833,target,2,500,700,20
gal-044,150.142781,2.216521,target,1,560,690,
gal-045,150.098120,2.227060,target,4,600,760,20
gal-046,150.158880,2.262784,target,8,600,760,
gal-047,150.174639,2.226896,target,1,640,780,
gal-048,150.067689,2.200459,target,1,640,780,
gal-049,150.087153,2.199565,target,3,500,700,
gal-050,150.208001,2.141684,target,1,640,780,
gal-051,150.153049,2.155690,target,5,560,690,
gal-052,150.165994,2.211608,target,1,500,700,
gal-053,150.122850,2.242703,target,5,520,640,
gal-054,150.148897,2.181760,target,1,600,760,14
gal-055,150.114404,2.226973,target,1,600,760,
gal-056,150.071487,2.166824,target,20,640,780,
gal-057,150.179675,2.189905,target,3,520,640,
gal-058,150.138023,2.216546,target,5,480,680,
gal-059,150.052653,2.167124,target,5,480,680,
gal-060,150.039218,2.255777,target,2,520,640,
gal-061,150.195525,2.200894,target,5,640,780,20
gal-062,150.117839,2.280659,target,1,500,700,20
gal-063,150.071334,2.199145,target,10,500,700,
gal-064,150.113031,2.243371,target,8,500,700,
gal-065,150.205144,2.209838,target,8,600,760,
gal-066,150.078648,2.176244,target,4,480,680,
gal-067,150.055215,2.191301,target,8,480,680,20
gal-068,150.159517,2.255844,target,5,600,760,14
gal-069,150.129376,2.221268,target,4,600,760,
gal-070,150.134796,2.221826,target,3,500,700,
gal-071,150.140218,2.221998,target,3,560,690,
gal-072,150.117395,2.219846,target,8,480,680,
gal-073,150.156145,2.268922,target,1,600,760,14
gal-074,150.140445,2.212164,target,10,520,640,
gal-075,150.089998,2.158341,target,2,500,700,
gal-076,150.085418,2.174965,target,2,500,700,
gal-077,150.052038,2.162358,target,20,480,680,
gal-078,150.099205,2.236809,target,5,640,780,
gal-079,150.116211,2.196398,target,1,500,700,
gal-080,150.205133,2.141702,target,5,640,780,
gal-081,150.073611,2.166152,target,1,600,760,
gal-082,150.140535,2.194868,target,8,600,760,
gal-083,150.147002,2.227034,target,2,560,690,
gal-084,150.092846,2.192514,target,1,480,680,
gal-085,150.123524,2.227223,target,2,520,640,
gal-086,150.128106,2.186504,target,2,600,760,20
gal-087,150.110693,2.249375,target,8,500,700,
gal-088,150.109688,2.178370,target,20,640,780,14
gal-089,150.084851,2.194118,target,3,560,690,
gal-090,150.164046,2.252131,target,4,500,700,
gal-091,150.154940,2.250345,target,2,600,760,
gal-092,150.040409,2.179420,target,5,480,680,
gal-093,150.209206,2.272917,target,1,500,700,
gal-094,150.149673,2.178769,target,10,600,760,
gal-095,150.027384,2.216891,target,10,500,700,
gal-096,150.207281,2.126270,target,8,480,680,
gal-097,150.133922,2.223058,target,2,640,780,14
gal-098,150.137879,2.234170,target,3,520,640,14
gal-099,150.131672,2.288318,target,10,600,760,
gal-100,150.058808,2.142044,target,4,500,700,14
gal-101,150.086205,2.190858,target,8,520,640,
gal-102,150.065001,2.175674,target,4,520,640,
gal-103,150.132786,2.245372,target,5,560,690,
gal-104,150.142037,2.195955,target,10,500,700,14
gal-105,150.099010,2.272057,target,20,600,760,
gal-106,150.075244,2.162038,target,2,600,760,20
gal-107,150.138849,2.214186,target,1,640,780,20
gal-108,150.151785,2.216317,target,20,480,680,
gal-109,150.067582,2.178078,target,1,560,690,
gal-110,150.113541,2.229108,target,5,520,640,
star-01,150.144811,2.236134,star,,,,
star-02,150.094252,2.246444,star,,,,
star-03,150.177017,2.145296,star,,,,
star-04,150.080695,2.143945,star,,,,
star-05,150.115733,2.206291,star,,,,
star-06,150.084084,2.207025,star,,,,
star-07,150.182783,2.168259,star,,,,
star-08,150.139347,2.243313,star,,,,
star-09,150.155718,2.154137,star,,,,
star-10,150.078587,2.162373,star,,,,
star-11,150.202109,2.206158,star,,,,
star-12,150.147259,2.155130,star,,,,
star-13,150.152806,2.227202,star,,,,
star-14,150.029204,2.165720,star,,,,
star-15,150.032401,2.128808,star,,,,
star-16,150.068299,2.168848,star,,,,
