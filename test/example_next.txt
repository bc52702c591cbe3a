Group statement for 2027-Q1, in EUR
Debits are positive. Opening + Activity + Exchange + Rounding = Closing.

Line                        Rule              Opening  Activity    Exchange  Rounding        Closing
Assets
  1000 Cash                 closing        635,757.61      0.00   -6,148.51     -0.01     629,609.09
  1200 Loans                closing      3,982,625.35      0.00  -34,958.82      0.00   3,947,666.53
  1500 Premises             historical     200,513.31      0.00        0.00      0.00     200,513.31
Total Assets                             4,818,896.27      0.00  -41,107.33     -0.01   4,777,788.93
Liabilities
  2000 Deposits             closing     -3,228,404.97      0.00   29,365.29     -0.01  -3,199,039.69
Total Liabilities                       -3,228,404.97      0.00   29,365.29     -0.01  -3,199,039.69
Equity
  3000 Branch capital       historical  -1,602,355.76      0.00        0.00      0.00  -1,602,355.76
  Profit
    4000 Interest income    average        -85,273.03      0.00        0.00      0.00     -85,273.03
    5000 Staff costs        average         24,126.84      0.00        0.00      0.00      24,126.84
  Total Profit                             -61,146.19      0.00        0.00      0.00     -61,146.19
  3900 Translation reserve  reserve         73,010.65      0.00   11,742.04      0.00      84,752.69
Total Equity                            -1,590,491.30      0.00   11,742.04      0.00  -1,578,749.26
9999 Rounding difference    rounding             0.00      0.00        0.00      0.02           0.02
Total                                            0.00      0.00        0.00      0.00           0.00

Tokyo: JPY to EUR

Line                        Rule              Opening  Activity    Exchange  Rounding        Closing
Assets
  1000 Cash                 closing        381,490.40      0.00   -4,840.05     -0.01     376,650.34
  1200 Loans                closing      1,918,020.11      0.00  -24,334.35      0.00   1,893,685.76
  1500 Premises             historical     200,513.31      0.00        0.00      0.00     200,513.31
Total Assets                             2,500,023.82      0.00  -29,174.40     -0.01   2,470,849.41
Liabilities
  2000 Deposits             closing     -1,690,960.36      0.00   21,453.59      0.00  -1,669,506.77
Total Liabilities                       -1,690,960.36      0.00   21,453.59      0.00  -1,669,506.77
Equity
  3000 Branch capital       historical    -922,498.91      0.00        0.00      0.00    -922,498.91
  Profit
    4000 Interest income    average        -56,422.81      0.00        0.00      0.00     -56,422.81
    5000 Staff costs        average         11,735.53      0.00        0.00      0.00      11,735.53
  Total Profit                             -44,687.28      0.00        0.00      0.00     -44,687.28
  3900 Translation reserve  reserve        158,122.73      0.00    7,720.81      0.00     165,843.54
Total Equity                              -809,063.46      0.00    7,720.81      0.00    -801,342.65
9999 Rounding difference    rounding             0.00      0.00        0.00      0.01           0.01
Total                                            0.00      0.00        0.00      0.00           0.00

Line  Figure            JPY  Enters at              Closes at
1000  opening    64,124,721  closing 2026-12-31     closing 2027-03-31
1200  opening   322,400,000  closing 2026-12-31     closing 2027-03-31
1500  opening    25,000,000  historical 2019-04-01  historical 2019-04-01
2000  opening  -284,233,527  closing 2026-12-31     closing 2027-03-31
3000  opening  -100,000,000  historical 2019-04-01  historical 2019-04-01
3000  opening   -20,000,000  historical 2026-11-16  historical 2026-11-16
4000  opening    -4,520,150  average 2026-Q3        average 2026-Q3
4000  opening    -4,711,044  average 2026-Q4        average 2026-Q4
5000  opening     1,940,000  average 2026-Q4        average 2026-Q4

Rate                   JPY to EUR
average 2026-Q3        / 161.87
average 2026-Q4        / 165.31
closing 2026-12-31     / 168.09
closing 2027-03-31     / 170.25
historical 2019-04-01  / 124.68
historical 2026-11-16  / 166.05

Kuwait: KWD to USD to EUR

Line                        Rule              Opening  Activity    Exchange  Rounding        Closing
Assets
  1000 Cash                 closing        254,267.21      0.00   -1,308.46      0.00     252,958.75
  1200 Loans                closing      2,064,605.24      0.00  -10,624.47      0.00   2,053,980.77
Total Assets                             2,318,872.45      0.00  -11,932.93      0.00   2,306,939.52
Liabilities
  2000 Deposits             closing     -1,537,444.61      0.00    7,911.70     -0.01  -1,529,532.92
Total Liabilities                       -1,537,444.61      0.00    7,911.70     -0.01  -1,529,532.92
Equity
  3000 Branch capital       historical    -679,856.85      0.00        0.00      0.00    -679,856.85
  Profit
    4000 Interest income    average        -28,850.22      0.00        0.00      0.00     -28,850.22
    5000 Staff costs        average         12,391.31      0.00        0.00      0.00      12,391.31
  Total Profit                             -16,458.91      0.00        0.00      0.00     -16,458.91
  3900 Translation reserve  reserve        -85,112.08      0.00    4,021.23      0.00     -81,090.85
Total Equity                              -781,427.84      0.00    4,021.23      0.00    -777,406.61
9999 Rounding difference    rounding             0.00      0.00        0.00      0.01           0.01
Total                                            0.00      0.00        0.00      0.00           0.00

Line  Figure            KWD  Enters at              Closes at
1000  opening    83,129.870  closing 2026-12-31     closing 2027-03-31
1200  opening   675,000.000  closing 2026-12-31     closing 2027-03-31
2000  opening  -502,650.625  closing 2026-12-31     closing 2027-03-31
3000  opening  -250,000.000  historical 2021-06-01  historical 2021-06-01
4000  opening    -9,604.370  average 2026-Q4        average 2026-Q4
5000  opening     4,125.125  average 2026-Q4        average 2026-Q4

Rate                   KWD to USD  USD to EUR
average 2026-Q4        x 3.2655    / 1.0871
closing 2026-12-31     x 3.2581    / 1.0652
closing 2027-03-31     x 3.2602    / 1.0714
historical 2021-06-01  x 3.3245    / 1.2225
