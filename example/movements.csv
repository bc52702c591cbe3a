branch,line,amount,when
Tokyo,1000,15874421,
Tokyo,1200,12000000,
Tokyo,2000,-5103377,
Tokyo,3000,-20000000,2026-11-16
Tokyo,4000,-4711044,
Tokyo,5000,1940000,
Kuwait,1000,-8120.505,
Kuwait,1200,35000.000,
Kuwait,2000,-21400.250,
Kuwait,4000,-9604.370,
Kuwait,5000,4125.125,
