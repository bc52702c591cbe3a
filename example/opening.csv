branch,line,amount,when
Tokyo,1000,48250300,
Tokyo,1200,310400000,
Tokyo,1500,25000000,2019-04-01
Tokyo,2000,-279130150,
Tokyo,3000,-100000000,2019-04-01
Tokyo,4000,-4520150,2026-Q3
Kuwait,1000,91250.375,
Kuwait,1200,640000.000,
Kuwait,2000,-481250.375,
Kuwait,3000,-250000.000,2021-06-01
