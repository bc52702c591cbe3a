kind,when,from,to,rate
historical,2019-04-01,EUR,JPY,124.68
historical,2026-11-16,EUR,JPY,166.05
average,2026-Q3,EUR,JPY,161.87
closing,2026-09-30,EUR,JPY,163.42
average,2026-Q4,EUR,JPY,165.31
closing,2026-12-31,EUR,JPY,168.09
historical,2021-06-01,KWD,USD,3.3245
closing,2026-09-30,KWD,USD,3.2712
average,2026-Q4,KWD,USD,3.2655
closing,2026-12-31,KWD,USD,3.2581
historical,2021-06-01,EUR,USD,1.2225
closing,2026-09-30,EUR,USD,1.1043
average,2026-Q4,EUR,USD,1.0871
closing,2026-12-31,EUR,USD,1.0652
