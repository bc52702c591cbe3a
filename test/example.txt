Group statement for 2026-Q4, in EUR
Debits are positive. Opening + Activity + Exchange + Rounding = Closing.

Line                        Rule              Opening     Activity   Exchange  Rounding        Closing
Assets
  1000 Cash                 closing        565,558.71    71,635.31  -1,436.41      0.00     635,757.61
  1200 Loans                closing      3,795,232.97   177,726.11   9,666.26      0.01   3,982,625.35
  1500 Premises             historical     200,513.31         0.00       0.00      0.00     200,513.31
Total Assets                             4,561,304.99   249,361.42   8,229.85      0.01   4,818,896.27
Liabilities
  2000 Deposits             closing     -3,133,632.19   -95,154.99     382.20      0.01  -3,228,404.97
Total Liabilities                       -3,133,632.19   -95,154.99     382.20      0.01  -3,228,404.97
Equity
  3000 Branch capital       historical  -1,481,910.11  -120,445.65       0.00      0.00  -1,602,355.76
  Profit
    4000 Interest income    average        -27,924.57   -57,348.46       0.00      0.00     -85,273.03
    5000 Staff costs        average              0.00    24,126.84       0.00      0.00      24,126.84
  Total Profit                             -27,924.57   -33,221.62       0.00      0.00     -61,146.19
  3900 Translation reserve  reserve         82,161.87         0.00  -9,151.22      0.00      73,010.65
Total Equity                            -1,427,672.81  -153,667.27  -9,151.22      0.00  -1,590,491.30
9999 Rounding difference    rounding             0.01         0.00       0.00     -0.01           0.00
Total                                            0.00       539.16    -539.17      0.01           0.00

Tokyo: JPY to EUR

Line                        Rule              Opening     Activity    Exchange  Rounding        Closing
Assets
  1000 Cash                 closing        295,253.33    96,028.20   -9,791.13      0.00     381,490.40
  1200 Loans                closing      1,899,400.32    72,590.89  -53,971.10      0.00   1,918,020.11
  1500 Premises             historical     200,513.31         0.00        0.00      0.00     200,513.31
Total Assets                             2,395,166.96   168,619.09  -63,762.23      0.00   2,500,023.82
Liabilities
  2000 Deposits             closing     -1,708,053.79   -30,871.56   47,964.98      0.01  -1,690,960.36
Total Liabilities                       -1,708,053.79   -30,871.56   47,964.98      0.01  -1,690,960.36
Equity
  3000 Branch capital       historical    -802,053.26  -120,445.65        0.00      0.00    -922,498.91
  Profit
    4000 Interest income    average        -27,924.57   -28,498.24        0.00      0.00     -56,422.81
    5000 Staff costs        average              0.00    11,735.53        0.00      0.00      11,735.53
  Total Profit                             -27,924.57   -16,762.71        0.00      0.00     -44,687.28
  3900 Translation reserve  reserve        142,864.65         0.00   15,258.08      0.00     158,122.73
Total Equity                              -687,113.18  -137,208.36   15,258.08      0.00    -809,063.46
9999 Rounding difference    rounding             0.01         0.00        0.00     -0.01           0.00
Total                                            0.00       539.17     -539.17      0.00           0.00

Line  Figure             JPY  Enters at              Closes at
1000  opening     48,250,300  closing 2026-09-30     closing 2026-12-31
1000  movement    15,874,421  average 2026-Q4        closing 2026-12-31
1200  opening    310,400,000  closing 2026-09-30     closing 2026-12-31
1200  movement    12,000,000  average 2026-Q4        closing 2026-12-31
1500  opening     25,000,000  historical 2019-04-01  historical 2019-04-01
2000  opening   -279,130,150  closing 2026-09-30     closing 2026-12-31
2000  movement    -5,103,377  average 2026-Q4        closing 2026-12-31
3000  opening   -100,000,000  historical 2019-04-01  historical 2019-04-01
3000  movement   -20,000,000  historical 2026-11-16  historical 2026-11-16
4000  opening     -4,520,150  average 2026-Q3        average 2026-Q3
4000  movement    -4,711,044  average 2026-Q4        average 2026-Q4
5000  movement     1,940,000  average 2026-Q4        average 2026-Q4

Rate                   JPY to EUR
average 2026-Q3        / 161.87
average 2026-Q4        / 165.31
closing 2026-09-30     / 163.42
closing 2026-12-31     / 168.09
historical 2019-04-01  / 124.68
historical 2026-11-16  / 166.05

Kuwait: KWD to USD to EUR

Line                        Rule              Opening    Activity    Exchange  Rounding        Closing
Assets
  1000 Cash                 closing        270,305.38  -24,392.89    8,354.72      0.00     254,267.21
  1200 Loans                closing      1,895,832.65  105,135.22   63,637.36      0.01   2,064,605.24
Total Assets                             2,166,138.03   80,742.33   71,992.08      0.01   2,318,872.45
Liabilities
  2000 Deposits             closing     -1,425,578.40  -64,283.43  -47,582.78      0.00  -1,537,444.61
Total Liabilities                       -1,425,578.40  -64,283.43  -47,582.78      0.00  -1,537,444.61
Equity
  3000 Branch capital       historical    -679,856.85        0.00        0.00      0.00    -679,856.85
  Profit
    4000 Interest income    average              0.00  -28,850.22        0.00      0.00     -28,850.22
    5000 Staff costs        average              0.00   12,391.31        0.00      0.00      12,391.31
  Total Profit                                   0.00  -16,458.91        0.00      0.00     -16,458.91
  3900 Translation reserve  reserve        -60,702.78        0.00  -24,409.30      0.00     -85,112.08
Total Equity                              -740,559.63  -16,458.91  -24,409.30      0.00    -781,427.84
9999 Rounding difference    rounding             0.00        0.00        0.00      0.00           0.00
Total                                            0.00       -0.01        0.00      0.01           0.00

Line  Figure             KWD  Enters at              Closes at
1000  opening     91,250.375  closing 2026-09-30     closing 2026-12-31
1000  movement    -8,120.505  average 2026-Q4        closing 2026-12-31
1200  opening    640,000.000  closing 2026-09-30     closing 2026-12-31
1200  movement    35,000.000  average 2026-Q4        closing 2026-12-31
2000  opening   -481,250.375  closing 2026-09-30     closing 2026-12-31
2000  movement   -21,400.250  average 2026-Q4        closing 2026-12-31
3000  opening   -250,000.000  historical 2021-06-01  historical 2021-06-01
4000  movement    -9,604.370  average 2026-Q4        average 2026-Q4
5000  movement     4,125.125  average 2026-Q4        average 2026-Q4

Rate                   KWD to USD  USD to EUR
average 2026-Q4        x 3.2655    / 1.0871
closing 2026-09-30     x 3.2712    / 1.1043
closing 2026-12-31     x 3.2581    / 1.0652
historical 2021-06-01  x 3.3245    / 1.2225
