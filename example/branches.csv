branch,currency,period
Tokyo,JPY,2026-Q4
Kuwait,KWD,2026-Q4
