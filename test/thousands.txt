Group statement for 2026-Q4, in thousands of EUR
Debits are positive. Opening + Activity + Exchange + Rounding = Closing.

Line               Rule        Opening  Activity  Exchange  Rounding  Closing
Assets
  1000 Cash        closing       4,813       361      -294         0    4,880
Total Assets                     4,813       361      -294         0    4,880
Liabilities
  2000 Deposits    closing      -4,063         0       239         0   -3,824
Total Liabilities               -4,063         0       239         0   -3,824
Equity
  3000 Capital     historical     -960         0         0         0     -960
  Profit
    4000 Fees      average           0      -361         0         0     -361
  Total Profit                       0      -361         0         0     -361
  3900 Reserve     reserve         210         0        55         0      265
Total Equity                      -750      -361        55         0   -1,056
9999 Rounding      rounding          0         0         0         0        0
Total                                0         0         0         0        0

Tokyo: JPY to EUR, in thousands

Line               Rule        Opening  Activity  Exchange  Rounding  Closing
Assets
  1000 Cash        closing       4,813       361      -294         0    4,880
Total Assets                     4,813       361      -294         0    4,880
Liabilities
  2000 Deposits    closing      -4,063         0       239         0   -3,824
Total Liabilities               -4,063         0       239         0   -3,824
Equity
  3000 Capital     historical     -960         0         0         0     -960
  Profit
    4000 Fees      average           0      -361         0         0     -361
  Total Profit                       0      -361         0         0     -361
  3900 Reserve     reserve         210         0        55         0      265
Total Equity                      -750      -361        55         0   -1,056
9999 Rounding      rounding          0         0         0         0        0
Total                                0         0         0         0        0

Line  Figure             JPY  Enters at              Closes at
1000  opening    770,000,000  closing 2026-09-30     closing 2026-12-31
1000  movement    59,600,000  average 2026-Q4        closing 2026-12-31
2000  opening   -650,000,000  closing 2026-09-30     closing 2026-12-31
3000  opening   -120,000,000  historical 2019-04-01  historical 2019-04-01
4000  movement   -59,600,000  average 2026-Q4        average 2026-Q4

Rate                   JPY to EUR
average 2026-Q4        / 165
closing 2026-09-30     / 160
closing 2026-12-31     / 170
historical 2019-04-01  / 125
