currency,decimals,via
EUR,2,
USD,2,
JPY,0,
KWD,3,USD
