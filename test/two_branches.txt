Group statement for 2026-Q4, in thousands of EUR
Debits are positive. Opening + Activity + Exchange + Rounding = Closing.

Line               Rule      Opening  Activity  Exchange  Rounding  Closing
Assets
  1000 Cash        closing         3         1         0        -1        3
  1200 Loans       closing         1         0         0         0        1
Total Assets                       4         1         0        -1        4
Liabilities
  2000 Deposits    closing        -3        -1         0         0       -4
Total Liabilities                 -3        -1         0         0       -4
Equity
  3900 Reserve     reserve         0         0         0         0        0
Total Equity                       0         0         0         0        0
9999 Rounding      rounding       -1         0         0         1        0
Total                              0         0         0         0        0

Paris: EUR, in thousands

Line               Rule      Opening  Activity  Exchange  Rounding  Closing
Assets
  1000 Cash        closing         1         0         0         1        2
  1200 Loans       closing         0         0         0         0        0
Total Assets                       1         0         0         1        2
Liabilities
  2000 Deposits    closing        -2         0         0         0       -2
Total Liabilities                 -2         0         0         0       -2
Equity
  3900 Reserve     reserve         0         0         0         0        0
Total Equity                       0         0         0         0        0
9999 Rounding      rounding        1         0         0        -1        0
Total                              0         0         0         0        0

Line  Figure          EUR  Enters at           Closes at
1000  opening    1,250.00  closing 2026-09-30  closing 2026-12-31
1000  movement     300.00  average 2026-Q4     closing 2026-12-31
1200  opening      400.00  closing 2026-09-30  closing 2026-12-31
2000  opening   -1,650.00  closing 2026-09-30  closing 2026-12-31
2000  movement    -300.00  average 2026-Q4     closing 2026-12-31

Rome: EUR, in thousands

Line               Rule      Opening  Activity  Exchange  Rounding  Closing
Assets
  1000 Cash        closing         1         0         0         1        2
  1200 Loans       closing         0         0         0         0        0
Total Assets                       1         0         0         1        2
Liabilities
  2000 Deposits    closing        -2         0         0         0       -2
Total Liabilities                 -2         0         0         0       -2
Equity
  3900 Reserve     reserve         0         0         0         0        0
Total Equity                       0         0         0         0        0
9999 Rounding      rounding        1         0         0        -1        0
Total                              0         0         0         0        0

Line  Figure          EUR  Enters at           Closes at
1000  opening    1,250.00  closing 2026-09-30  closing 2026-12-31
1000  movement     300.00  average 2026-Q4     closing 2026-12-31
1200  opening      400.00  closing 2026-09-30  closing 2026-12-31
2000  opening   -1,650.00  closing 2026-09-30  closing 2026-12-31
2000  movement    -300.00  average 2026-Q4     closing 2026-12-31
