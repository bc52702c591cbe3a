line,name,heading,rule
1000,Cash,Assets,closing
1200,Loans,Assets,closing
1500,Premises,Assets,historical
2000,Deposits,Liabilities,closing
3000,Branch capital,Equity,historical
3100,Retained earnings,Equity,retained
4000,Interest income,Equity > Profit,average
5000,Staff costs,Equity > Profit,average
3900,Translation reserve,Equity,reserve
9999,Rounding difference,,rounding
