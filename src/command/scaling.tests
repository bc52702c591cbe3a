// Reports in thousands and in millions.
import server/scenarios { CommandResult, read_file, run_command }
import ../main {
  add_rows, names_in, needs_day, refusal, report_rows, start_next, with_example, with_pack,
}
import ../packs { pack_of }
import ./groups { with_figures, with_lira, with_paris_and_rome, with_rounding_first }

const thousands_text: Str = embed "../../test/thousands.txt"
const millions_text: Str = embed "../../test/millions.txt"
const two_branches_text: Str = embed "../../test/two_branches.txt"

test "the text report in thousands" with scenarios {
  opening: [Text] = [
    "Tokyo,1000,770000000,", "Tokyo,2000,-650000000,", "Tokyo,3000,-120000000,2019-04-01",
  ]
  movements: [Text] = ["Tokyo,1000,59600000,", "Tokyo,4000,-59600000,"]
  with_figures(["Tokyo,JPY,2026-Q4"], opening, movements, () => {
    expect run_command("in --into EUR --scale thousands")
      == CommandResult { stdout: thousands_text }
  })
}

test "the text report in millions, of a currency with no decimal places" with scenarios {
  opening: [Text] = [
    "Paris,1000,41000000.00,", "Paris,2000,-29000000.00,", "Paris,3000,-12000000.00,2019-04-01",
  ]
  movements: [Text] = ["Paris,1000,3610000.00,", "Paris,4000,-3610000.00,"]
  with_figures(["Paris,EUR,2026-Q4"], opening, movements, () => {
    expect run_command("in --into JPY --scale millions") == CommandResult { stdout: millions_text }
    expect run_command("in --into EUR --scale millions").stdout
      .contains("\nParis: EUR, in millions\n")
  })
}

test "the CSV report in thousands, with two branches" with scenarios {
  opening: [Text] = [
    "Tokyo,1000,392600000,", "Tokyo,2000,-252600000,", "Tokyo,3000,-140000000,2019-04-01",
    "Kuwait,1000,544700.000,", "Kuwait,2000,-294700.000,", "Kuwait,3000,-250000.000,2019-04-01",
  ]
  movements: [Text] = [
    "Tokyo,1000,25800000,", "Tokyo,4000,-25800000,", "Kuwait,1000,58700.000,",
    "Kuwait,4000,-58700.000,",
  ]
  with_figures(["Tokyo,JPY,2026-Q4", "Kuwait,KWD,2026-Q4"], opening, movements, () => {
    expected = """
      ,line,Assets,1000,Cash,closing,4073,332,-111,0,4294
      ,total,Assets,,,,4073,332,-111,0,4294
      ,line,Liabilities,2000,Deposits,closing,-2455,0,74,0,-2381
      ,total,Liabilities,,,,-2455,0,74,0,-2381
      ,line,Equity,3000,Capital,historical,-1861,0,0,0,-1861
      ,line,Equity > Profit,4000,Fees,average,0,-332,0,0,-332
      ,total,Equity > Profit,,,,0,-332,0,0,-332
      ,line,Equity,3900,Reserve,reserve,243,0,37,0,280
      ,total,Equity,,,,-1618,-332,37,0,-1913
      ,line,,9999,Rounding,rounding,0,0,0,0,0
      ,total,,,,,0,0,0,0,0
      Tokyo,line,Assets,1000,Cash,closing,2454,156,-149,0,2461
      Tokyo,total,Assets,,,,2454,156,-149,0,2461
      Tokyo,line,Liabilities,2000,Deposits,closing,-1579,0,93,0,-1486
      Tokyo,total,Liabilities,,,,-1579,0,93,0,-1486
      Tokyo,line,Equity,3000,Capital,historical,-1120,0,0,0,-1120
      Tokyo,line,Equity > Profit,4000,Fees,average,0,-156,0,0,-156
      Tokyo,total,Equity > Profit,,,,0,-156,0,0,-156
      Tokyo,line,Equity,3900,Reserve,reserve,245,0,56,0,301
      Tokyo,total,Equity,,,,-875,-156,56,0,-975
      Tokyo,line,,9999,Rounding,rounding,0,0,0,0,0
      Tokyo,total,,,,,0,0,0,0,0
      Kuwait,line,Assets,1000,Cash,closing,1619,176,38,0,1833
      Kuwait,total,Assets,,,,1619,176,38,0,1833
      Kuwait,line,Liabilities,2000,Deposits,closing,-876,0,-19,0,-895
      Kuwait,total,Liabilities,,,,-876,0,-19,0,-895
      Kuwait,line,Equity,3000,Capital,historical,-741,0,0,0,-741
      Kuwait,line,Equity > Profit,4000,Fees,average,0,-176,0,0,-176
      Kuwait,total,Equity > Profit,,,,0,-176,0,0,-176
      Kuwait,line,Equity,3900,Reserve,reserve,-2,0,-19,0,-21
      Kuwait,total,Equity,,,,-743,-176,-19,0,-938
      Kuwait,line,,9999,Rounding,rounding,0,0,0,0,0
      Kuwait,total,,,,,0,0,0,0,0
      """
    expect report_rows("in --into EUR --scale thousands", "EUR thousands")
      == expected.lines().map(row => Text(row))
  })
}

test "the example in millions" with scenarios {
  with_example(() => {
    expected = """
      ,line,Assets,1000,Cash,closing,1,0,0,0,1
      ,line,Assets,1200,Loans,closing,4,0,0,0,4
      ,line,Assets,1500,Premises,historical,0,0,0,0,0
      ,total,Assets,,,,5,0,0,0,5
      ,line,Liabilities,2000,Deposits,closing,-3,0,0,0,-3
      ,total,Liabilities,,,,-3,0,0,0,-3
      ,line,Equity,3000,Branch capital,historical,-1,0,0,-1,-2
      ,line,Equity > Profit,4000,Interest income,average,0,0,0,0,0
      ,line,Equity > Profit,5000,Staff costs,average,0,0,0,0,0
      ,total,Equity > Profit,,,,0,0,0,0,0
      ,line,Equity,3900,Translation reserve,reserve,0,0,0,0,0
      ,total,Equity,,,,-1,0,0,-1,-2
      ,line,,9999,Rounding difference,rounding,-1,0,0,1,0
      ,total,,,,,0,0,0,0,0
      Tokyo,line,Assets,1000,Cash,closing,0,0,0,0,0
      Tokyo,line,Assets,1200,Loans,closing,2,0,0,0,2
      Tokyo,line,Assets,1500,Premises,historical,0,0,0,0,0
      Tokyo,total,Assets,,,,2,0,0,0,2
      Tokyo,line,Liabilities,2000,Deposits,closing,-2,0,0,0,-2
      Tokyo,total,Liabilities,,,,-2,0,0,0,-2
      Tokyo,line,Equity,3000,Branch capital,historical,-1,0,0,0,-1
      Tokyo,line,Equity > Profit,4000,Interest income,average,0,0,0,0,0
      Tokyo,line,Equity > Profit,5000,Staff costs,average,0,0,0,0,0
      Tokyo,total,Equity > Profit,,,,0,0,0,0,0
      Tokyo,line,Equity,3900,Translation reserve,reserve,0,0,0,0,0
      Tokyo,total,Equity,,,,-1,0,0,0,-1
      Tokyo,line,,9999,Rounding difference,rounding,1,0,0,0,1
      Tokyo,total,,,,,0,0,0,0,0
      Kuwait,line,Assets,1000,Cash,closing,0,0,0,0,0
      Kuwait,line,Assets,1200,Loans,closing,2,0,0,0,2
      Kuwait,total,Assets,,,,2,0,0,0,2
      Kuwait,line,Liabilities,2000,Deposits,closing,-1,0,0,-1,-2
      Kuwait,total,Liabilities,,,,-1,0,0,-1,-2
      Kuwait,line,Equity,3000,Branch capital,historical,-1,0,0,0,-1
      Kuwait,line,Equity > Profit,4000,Interest income,average,0,0,0,0,0
      Kuwait,line,Equity > Profit,5000,Staff costs,average,0,0,0,0,0
      Kuwait,total,Equity > Profit,,,,0,0,0,0,0
      Kuwait,line,Equity,3900,Translation reserve,reserve,0,0,0,0,0
      Kuwait,total,Equity,,,,-1,0,0,0,-1
      Kuwait,line,,9999,Rounding difference,rounding,0,0,0,1,1
      Kuwait,total,,,,,0,0,0,0,0
      """
    expect report_rows("in --into EUR --scale millions", "EUR millions")
      == expected.lines().map(row => Text(row))
  })
}

test "halves go away from zero, and a line of zeros stays, with no minus sign" with scenarios {
  input = pack_of(
    lines: [
      "1000,Asset A,,closing",
      "2000,Debt A,,closing",
      "1001,Asset B,,closing",
      "2001,Debt B,,closing",
      "1002,Asset C,,closing",
      "2002,Debt C,,closing",
      "1003,Asset D,,closing",
      "2003,Debt D,,closing",
      "3900,Reserve,,reserve",
      "9999,Rounding,,rounding",
    ],
    branches: ["Paris,EUR,2026-Q4"],
    opening: [
      "Paris,1000,1499.99,", "Paris,2000,-1499.99,", "Paris,1001,1500.00,", "Paris,2001,-1500.00,",
      "Paris,1002,2500.00,", "Paris,2002,-2500.00,", "Paris,1003,499.99,", "Paris,2003,-499.99,",
    ],
  )
  with_pack(input, () => {
    rows = """
      ,line,,1000,Asset A,closing,1,0,0,0,1
      ,line,,2000,Debt A,closing,-1,0,0,0,-1
      ,line,,1001,Asset B,closing,2,0,0,0,2
      ,line,,2001,Debt B,closing,-2,0,0,0,-2
      ,line,,1002,Asset C,closing,3,0,0,0,3
      ,line,,2002,Debt C,closing,-3,0,0,0,-3
      ,line,,1003,Asset D,closing,0,0,0,0,0
      ,line,,2003,Debt D,closing,0,0,0,0,0
      ,line,,3900,Reserve,reserve,0,0,0,0,0
      ,line,,9999,Rounding,rounding,0,0,0,0,0
      ,total,,,,,0,0,0,0,0
      """
    expect report_rows("in --into EUR --scale thousands", "EUR thousands")
      == rows.lines().map(row => Text(row)) + rows.lines().map(row => "Paris{row}")
  })
}

test "the scaled group is rounded from its full statement, and not added up" with scenarios {
  opening: [Text] = ["A,1000,1400,", "A,2000,-1400,", "B,1000,1400,", "B,2000,-1400,"]
  with_figures(["A,EUR,2026-Q4", "B,EUR,2026-Q4"], opening, [], () => {
    rows = report_rows("in --into EUR --scale thousands", "EUR thousands")
    expect rows.filter(row => row.contains("Cash")) == [
      ",line,Assets,1000,Cash,closing,3,0,0,0,3",
      "A,line,Assets,1000,Cash,closing,1,0,0,0,1",
      "B,line,Assets,1000,Cash,closing,1,0,0,0,1",
    ]
  })
}

test "the scaled group has its own rounding column and rounding line" with scenarios {
  with_paris_and_rome(() => {
    expect run_command("in --into EUR --scale thousands")
      == CommandResult { stdout: two_branches_text }
  })
}

test "value that's left is refused in full, though it would scale to nothing" with scenarios {
  opening: [Text] = ["Tokyo,1500,200000,2019-04-01", "Tokyo,3000,-200000,2019-04-01"]
  movements: [Text] = ["Tokyo,1500,-200000,2026-11-16", "Tokyo,1000,200000,"]
  with_figures(["Tokyo,JPY,2026-Q4"], opening, movements, () => {
    add_rows("rates.csv", ["historical,2026-11-16,EUR,JPY,160"])
    expect run_command("in --into EUR --scale {each("thousands", "millions")}")
      == refusal(["Tokyo: line 1500 closes with no JPY, but 350.00 EUR is left: {needs_day}"])
  })
}

test "the example in thousands, as it starts the next period" with scenarios {
  with_example(() => {
    expected = """
      ,line,Assets,1000,Cash,closing,566,72,-1,-1,636
      ,line,Assets,1200,Loans,closing,3795,178,10,0,3983
      ,line,Assets,1500,Premises,historical,201,0,0,0,201
      ,total,Assets,,,,4562,250,9,-1,4820
      ,line,Liabilities,2000,Deposits,closing,-3134,-95,0,1,-3228
      ,total,Liabilities,,,,-3134,-95,0,1,-3228
      ,line,Equity,3000,Branch capital,historical,-1482,-120,0,0,-1602
      ,line,Equity > Profit,4000,Interest income,average,-28,-57,0,0,-85
      ,line,Equity > Profit,5000,Staff costs,average,0,24,0,0,24
      ,total,Equity > Profit,,,,-28,-33,0,0,-61
      ,line,Equity,3900,Translation reserve,reserve,82,0,-9,0,73
      ,total,Equity,,,,-1428,-153,-9,0,-1590
      ,line,,9999,Rounding difference,rounding,0,0,0,-2,-2
      ,total,,,,,0,2,0,-2,0
      Tokyo,line,Assets,1000,Cash,closing,295,96,-10,0,381
      Tokyo,line,Assets,1200,Loans,closing,1899,73,-54,0,1918
      Tokyo,line,Assets,1500,Premises,historical,201,0,0,0,201
      Tokyo,total,Assets,,,,2395,169,-64,0,2500
      Tokyo,line,Liabilities,2000,Deposits,closing,-1708,-31,48,0,-1691
      Tokyo,total,Liabilities,,,,-1708,-31,48,0,-1691
      Tokyo,line,Equity,3000,Branch capital,historical,-802,-120,0,0,-922
      Tokyo,line,Equity > Profit,4000,Interest income,average,-28,-28,0,0,-56
      Tokyo,line,Equity > Profit,5000,Staff costs,average,0,12,0,0,12
      Tokyo,total,Equity > Profit,,,,-28,-16,0,0,-44
      Tokyo,line,Equity,3900,Translation reserve,reserve,143,0,15,0,158
      Tokyo,total,Equity,,,,-687,-136,15,0,-808
      Tokyo,line,,9999,Rounding difference,rounding,0,0,0,-1,-1
      Tokyo,total,,,,,0,2,-1,-1,0
      Kuwait,line,Assets,1000,Cash,closing,270,-24,8,0,254
      Kuwait,line,Assets,1200,Loans,closing,1896,105,64,0,2065
      Kuwait,total,Assets,,,,2166,81,72,0,2319
      Kuwait,line,Liabilities,2000,Deposits,closing,-1426,-64,-48,1,-1537
      Kuwait,total,Liabilities,,,,-1426,-64,-48,1,-1537
      Kuwait,line,Equity,3000,Branch capital,historical,-680,0,0,0,-680
      Kuwait,line,Equity > Profit,4000,Interest income,average,0,-29,0,0,-29
      Kuwait,line,Equity > Profit,5000,Staff costs,average,0,12,0,0,12
      Kuwait,total,Equity > Profit,,,,0,-17,0,0,-17
      Kuwait,line,Equity,3900,Translation reserve,reserve,-61,0,-24,0,-85
      Kuwait,total,Equity,,,,-741,-17,-24,0,-782
      Kuwait,line,,9999,Rounding difference,rounding,1,0,0,-1,0
      Kuwait,total,,,,,0,0,0,0,0
      """
    expect report_rows("{start_next} --scale thousands", "EUR thousands")
      == expected.lines().map(row => Text(row))
  })
}

test "a scaled report starts the same next period, with its figures in full" with scenarios {
  opening: [Text] = [
    "Boston,1000,688700000.00,", "Boston,2000,-508700000.00,",
    "Boston,3000,-180000000.00,2019-04-01",
  ]
  movements: [Text] = ["Boston,1000,77300000.00,", "Boston,4000,-77300000.00,"]
  with_figures(["Boston,USD,2026-Q4"], opening, movements, () => {
    add_rows("rates.csv", ["closing,2027-03-31,KWD,USD,3.2"])
    rows = """
      ,line,Assets,1000,Cash,closing,211,24,1,0,236
      ,total,Assets,,,,211,24,1,0,236
      ,line,Liabilities,2000,Deposits,closing,-156,0,-1,0,-157
      ,total,Liabilities,,,,-156,0,-1,0,-157
      ,line,Equity,3000,Capital,historical,-54,0,0,0,-54
      ,line,Equity > Profit,4000,Fees,average,0,-24,0,0,-24
      ,total,Equity > Profit,,,,0,-24,0,0,-24
      ,line,Equity,3900,Reserve,reserve,-1,0,0,0,-1
      ,total,Equity,,,,-55,-24,0,0,-79
      ,line,,9999,Rounding,rounding,0,0,0,0,0
      ,total,,,,,0,0,0,0,0
      """
    expect report_rows("in --into KWD --scale millions --next 2027-Q1 --to next", "KWD millions")
      == rows.lines().map(row => Text(row)) + rows.lines().map(row => "Boston{row}")
    rows_after = """
      ,line,Assets,1000,Cash,closing,235692307.692,0.000,3682692.308,0.000,239375000.000
      ,total,Assets,,,,235692307.692,0.000,3682692.308,0.000,239375000.000
      ,line,Liabilities,2000,Deposits,closing,-156523076.923,0.000,-2445673.077,0.000,-158968750.000
      ,total,Liabilities,,,,-156523076.923,0.000,-2445673.077,0.000,-158968750.000
      ,line,Equity,3000,Capital,historical,-54216867.470,0.000,0.000,0.000,-54216867.470
      ,line,Equity > Profit,4000,Fees,average,-23711656.442,0.000,0.000,0.000,-23711656.442
      ,total,Equity > Profit,,,,-23711656.442,0.000,0.000,0.000,-23711656.442
      ,line,Equity,3900,Reserve,reserve,-1240706.858,0.000,-1237019.231,0.001,-2477726.088
      ,total,Equity,,,,-79169230.770,0.000,-1237019.231,0.001,-80406250.000
      ,line,,9999,Rounding,rounding,0.001,0.000,0.000,-0.001,0.000
      ,total,,,,,0.000,0.000,0.000,0.000,0.000
      """
    expect report_rows("next --into KWD", "KWD")
      == rows_after.lines().map(row => Text(row)) + rows_after.lines().map(row => "Boston{row}")
  })
}

test "scaling doesn't change the new folder, and each line opens where it closed" with scenarios {
  with_lira(() => {
    for (options, folder) in [("", "next"), (" --year-end", "closed")] {
      expect run_command("in --into EUR --next 2027{options} --to {folder}").exit_code == 0
      expect run_command(
        "in --into EUR --next 2027{options} --to {folder}2 --scale millions"
      ).exit_code == 0
      for name in names_in("next") {
        expect read_file("{folder}2/{name}") == read_file("{folder}/{name}")
      }
    }

    unit = each("thousands", "millions")
    before = report_rows("in --into EUR --scale {unit}", "EUR {unit}")
    after = report_rows("next --into EUR --scale {unit}", "EUR {unit}")
    expect after.map(row => row.split(',').get(6)) == before.map(row => row.split(',').get(10))
  })
}

test "the rounding line balances each statement, wherever it stands" with scenarios {
  with_rounding_first(() => {
    expected = """
      ,line,Equity,9999,Rounding,rounding,-1,0,0,1,0
      ,line,Equity,3000,Capital,historical,-3,0,0,0,-3
      ,line,Equity,3900,Reserve,reserve,0,0,0,0,0
      ,total,Equity,,,,-4,0,0,1,-3
      ,line,Assets,1000,Cash,closing,3,0,0,0,3
      ,line,Assets,1200,Loans,closing,2,0,0,0,2
      ,total,Assets,,,,5,0,0,0,5
      ,line,Liabilities,2000,Deposits,closing,-1,0,0,-1,-2
      ,total,Liabilities,,,,-1,0,0,-1,-2
      ,total,,,,,0,0,0,0,0
      Paris,line,Equity,9999,Rounding,rounding,0,0,0,0,0
      Paris,line,Equity,3900,Reserve,reserve,0,0,0,0,0
      Paris,total,Equity,,,,0,0,0,0,0
      Paris,line,Assets,1000,Cash,closing,1,0,0,1,2
      Paris,total,Assets,,,,1,0,0,1,2
      Paris,line,Liabilities,2000,Deposits,closing,-1,0,0,-1,-2
      Paris,total,Liabilities,,,,-1,0,0,-1,-2
      Paris,total,,,,,0,0,0,0,0
      Rome,line,Equity,9999,Rounding,rounding,0,0,0,0,0
      Rome,line,Equity,3000,Capital,historical,-3,0,0,0,-3
      Rome,line,Equity,3900,Reserve,reserve,0,0,0,0,0
      Rome,total,Equity,,,,-3,0,0,0,-3
      Rome,line,Assets,1000,Cash,closing,1,0,0,0,1
      Rome,line,Assets,1200,Loans,closing,2,0,0,0,2
      Rome,total,Assets,,,,3,0,0,0,3
      Rome,total,,,,,0,0,0,0,0
      """
    expect report_rows("in --into EUR --scale thousands", "EUR thousands")
      == expected.lines().map(row => Text(row))
  })
}
