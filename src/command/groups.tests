// Small groups that the tests of several topics start from, in place of the example.
import ../main { change, example_rows, with_pack }
import ../packs { pack_of }

// A group with round rates, whose only branch, Tokyo, has no figures yet.
pub fn with_round_rates(scene: fn()) {
  input = pack_of(
    rates: [
      "historical,2019-04-01,EUR,JPY,100",
      "historical,2026-11-16,EUR,JPY,160",
      "closing,2026-09-30,EUR,JPY,125",
      "average,2026-Q3,EUR,JPY,125",
      "average,2026-Q4,EUR,JPY,160",
      "closing,2026-12-31,EUR,JPY,200",
    ],
    lines: example_rows("lines.csv"),
    branches: ["Tokyo,JPY,2026-Q4"],
  )
  with_pack(input, scene)
}

// Two branches that keep lira, with last year's profit and a dividend on the retained line.
pub fn with_lira(scene: fn()) {
  input = pack_of(
    currencies: ["EUR,2,", "TRY,2,"],
    rates: [
      "historical,2020-01-02,EUR,TRY,8",
      "historical,2026-05-15,EUR,TRY,44",
      "average,2025,EUR,TRY,36",
      "average,2026,EUR,TRY,45",
      "closing,2025-12-31,EUR,TRY,40",
      "closing,2026-12-31,EUR,TRY,50",
      "closing,2027-12-31,EUR,TRY,55",
    ],
    lines: [
      "1000,Cash,,closing",
      "3000,Capital,,historical",
      "3100,Retained earnings,,retained",
      "4000,Fees,,average",
      "5000,Costs,,average",
      "3900,Reserve,,reserve",
      "9999,Rounding,,rounding",
    ],
    branches: ["Istanbul,TRY,2026", "Izmir,TRY,2026"],
    opening: [
      "Istanbul,1000,44000000.00,",
      "Istanbul,3000,-8000000.00,2020-01-02",
      "Istanbul,3100,-36000000.00,average 2025",
      "Izmir,1000,4400000.00,",
      "Izmir,3000,-800000.00,2020-01-02",
      "Izmir,3100,-3600000.00,average 2025",
    ],
    movements: [
      "Istanbul,1000,79000000.30,",
      "Istanbul,3100,11000000.00,historical 2026-05-15",
      "Istanbul,4000,-135000000.15,",
      "Istanbul,5000,44999999.85,2026-03",
      "Izmir,1000,-3600000.00,",
      "Izmir,5000,3600000.00,",
    ],
  )
  with_pack(input, scene)
}

// A group with a short chart, whose branches have these figures.
pub fn with_figures(listed: [Text], opening: [Text], movements: [Text], scene: fn()) {
  input = pack_of(
    rates: [
      "historical,2019-04-01,EUR,JPY,125",
      "closing,2026-09-30,EUR,JPY,160",
      "average,2026-Q4,EUR,JPY,165",
      "closing,2026-12-31,EUR,JPY,170",
      "historical,2019-04-01,KWD,USD,3.32",
      "closing,2026-09-30,KWD,USD,3.27",
      "average,2026-Q4,KWD,USD,3.26",
      "closing,2026-12-31,KWD,USD,3.25",
      "historical,2019-04-01,EUR,USD,1.12",
      "closing,2026-09-30,EUR,USD,1.1",
      "average,2026-Q4,EUR,USD,1.09",
      "closing,2026-12-31,EUR,USD,1.07",
    ],
    lines: [
      "1000,Cash,Assets,closing",
      "1500,Premises,Assets,historical",
      "2000,Deposits,Liabilities,closing",
      "3000,Capital,Equity,historical",
      "4000,Fees,Equity > Profit,average",
      "3900,Reserve,Equity,reserve",
      "9999,Rounding,,rounding",
    ],
    branches: listed,
    opening: opening,
    movements: movements,
  )
  with_pack(input, scene)
}

// Two branches that keep euros, and have the same figures.
pub fn with_paris_and_rome(scene: fn()) {
  opening: [Text] = [
    "Paris,1000,1250.00,", "Paris,1200,400.00,", "Paris,2000,-1650.00,",
    "Rome,1000,1250.00,", "Rome,1200,400.00,", "Rome,2000,-1650.00,",
  ]
  movements: [Text] = [
    "Paris,1000,300.00,", "Paris,2000,-300.00,", "Rome,1000,300.00,", "Rome,2000,-300.00,",
  ]
  with_figures(["Paris,EUR,2026-Q4", "Rome,EUR,2026-Q4"], opening, movements, () => {
    change("lines.csv", "1500,Premises,Assets,historical", "1200,Loans,Assets,closing")
    scene()
  })
}

// Two branches that keep euros, and a chart that begins with the rounding line.
pub fn with_rounding_first(scene: fn()) {
  input = pack_of(
    lines: [
      "9999,Rounding,Equity,rounding",
      "1000,Cash,Assets,closing",
      "1200,Loans,Assets,closing",
      "2000,Deposits,Liabilities,closing",
      "3000,Capital,Equity,historical",
      "3100,Retained earnings,Equity,retained",
      "3900,Reserve,Equity,reserve",
    ],
    branches: ["Paris,EUR,2026-Q4", "Rome,EUR,2026-Q4"],
    opening: [
      "Paris,1000,1400.00,",
      "Paris,2000,-1400.00,",
      "Rome,1000,1200.00,",
      "Rome,1200,1600.00,",
      "Rome,3000,-2800.00,2019-04-01",
    ],
    movements: ["Paris,1000,400.00,", "Paris,2000,-400.00,"],
  )
  with_pack(input, scene)
}
