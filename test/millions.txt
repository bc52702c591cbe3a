Group statement for 2026-Q4, in millions of JPY
Debits are positive. Opening + Activity + Exchange + Rounding = Closing.

Line               Rule        Opening  Activity  Exchange  Rounding  Closing
Assets
  1000 Cash        closing       6,560       596       428         0    7,584
Total Assets                     6,560       596       428         0    7,584
Liabilities
  2000 Deposits    closing      -4,640         0      -290         0   -4,930
Total Liabilities               -4,640         0      -290         0   -4,930
Equity
  3000 Capital     historical   -1,500         0         0         0   -1,500
  Profit
    4000 Fees      average           0      -596         0         0     -596
  Total Profit                       0      -596         0         0     -596
  3900 Reserve     reserve        -420         0      -138         0     -558
Total Equity                    -1,920      -596      -138         0   -2,654
9999 Rounding      rounding          0         0         0         0        0
Total                                0         0         0         0        0

Paris: EUR to JPY, in millions

Line               Rule        Opening  Activity  Exchange  Rounding  Closing
Assets
  1000 Cash        closing       6,560       596       428         0    7,584
Total Assets                     6,560       596       428         0    7,584
Liabilities
  2000 Deposits    closing      -4,640         0      -290         0   -4,930
Total Liabilities               -4,640         0      -290         0   -4,930
Equity
  3000 Capital     historical   -1,500         0         0         0   -1,500
  Profit
    4000 Fees      average           0      -596         0         0     -596
  Total Profit                       0      -596         0         0     -596
  3900 Reserve     reserve        -420         0      -138         0     -558
Total Equity                    -1,920      -596      -138         0   -2,654
9999 Rounding      rounding          0         0         0         0        0
Total                                0         0         0         0        0

Line  Figure               EUR  Enters at              Closes at
1000  opening    41,000,000.00  closing 2026-09-30     closing 2026-12-31
1000  movement    3,610,000.00  average 2026-Q4        closing 2026-12-31
2000  opening   -29,000,000.00  closing 2026-09-30     closing 2026-12-31
3000  opening   -12,000,000.00  historical 2019-04-01  historical 2019-04-01
4000  movement   -3,610,000.00  average 2026-Q4        average 2026-Q4

Rate                   EUR to JPY
average 2026-Q4        x 165
closing 2026-09-30     x 160
closing 2026-12-31     x 170
historical 2019-04-01  x 125
