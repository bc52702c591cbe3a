// What the text report and the CSV report show.
import csv
import server/scenarios { CommandResult, run_command }
import ../main { change, example_rows, report_rows, with_example, with_pack }
import ../pack { Pack }
import ../packs { pack_of }

const example_text: Str = embed "../../test/example.txt"

test "the example's report" with scenarios {
  with_example(() => {
    expect run_command("in --into EUR") == CommandResult { stdout: example_text }
  })
}

test "a branch that keeps the reporting currency has no table of rates" with scenarios {
  input = pack_of(lines: example_rows("lines.csv"), branches: ["Paris,EUR,2026"], opening: [
    "Paris,1000,5,", "Paris,2000,-5,",
  ])
  with_pack(input, () => {
    report = run_command("in --into EUR").stdout
    expect report.contains("\nParis: EUR\n")
    expect report.ends_with("\n2000  opening  -5.00  closing 2025-12-31  closing 2026-12-31\n")
  })
}

test "the workings show each step of a long route" with scenarios {
  input = pack_of(
    currencies: ["EUR,2,", "USD,2,", "INR,2,USD", "BTN,2,INR"],
    rates: ["BTN,INR,1", "USD,INR,80", "USD,EUR,0.9"].map(quote => "historical,2019-04-01,{quote}"),
    lines: example_rows("lines.csv"),
    branches: ["Thimphu,BTN,2026"],
    opening: ["Thimphu,1500,800,2019-04-01", "Thimphu,3000,-800,2019-04-01"],
  )
  with_pack(input, () => {
    report = run_command("in --into EUR").stdout.lines().map(row => row.words().list().join(" "))
    expect report.has("1500 Premises historical 9.00 0.00 0.00 0.00 9.00")
    expect report.last_items(2)
      == ["Rate BTN to INR INR to USD USD to EUR", "historical 2019-04-01 x 1 / 80 x 0.9"]
  })
}

test "a name can't add a row to the report, or control the terminal" with scenarios {
  with_example(() => {
    change("lines.csv", "Cash", "\"C\n\u{1b}h\"")
    expect run_command("in --into EUR").stdout == example_text.replace("Cash", "C\u{fffd}\u{fffd}h")
  })
}

test "both reports show every level of a deep heading" with scenarios {
  with_example(() => {
    change("lines.csv", "Staff costs,Equity > Profit", "Staff costs,Equity > Profit > Costs > Pay")
    text = run_command("in --into EUR").stdout
    labels = text.lines()[16..23].map(row => row.first_bytes(24).trim_end())
    expect labels == [
      "    Costs",
      "      Pay",
      "        5000 Staff costs",
      "      Total Pay",
      "    Total Costs",
      "  Total Profit",
      "  3900 Translation reser",
    ]

    cells = csv.rows(run_command("in --into EUR --format csv").stdout, ',')
    expect cells[9..13].map(row => "{row[3]} {row[4]} {row[12]}") == [
      "line Equity > Profit > Costs > Pay 24126.84",
      "total Equity > Profit > Costs > Pay 24126.84",
      "total Equity > Profit > Costs 24126.84",
      "total Equity > Profit -61146.19",
    ]
  })
}

test "the report as CSV, in a currency with no decimal places" with scenarios {
  input = pack_of(
    rates: example_rows("rates.csv"),
    lines: example_rows("lines.csv"),
    branches: ["Paris,EUR,2026-Q4"],
    opening: ["Paris,1000,1,", "Paris,4000,-1,2026-Q3"],
  )
  with_pack(input, () => {
    rows = """
      line,Assets,1000,Cash,closing,163,0,5,0,168
      total,Assets,,,,163,0,5,0,168
      line,Equity > Profit,4000,Interest income,average,-162,0,0,0,-162
      total,Equity > Profit,,,,-162,0,0,0,-162
      line,Equity,3900,Translation reserve,reserve,-2,0,-5,1,-6
      total,Equity,,,,-164,0,-5,1,-168
      line,,9999,Rounding difference,rounding,1,0,0,-1,0
      total,,,,,0,0,0,0,0
      """
    var expected = "period,currency,branch,row,heading,line,name,rule,"
      + "opening,activity,exchange,rounding,closing\n"
    for branch in ["", "Paris"] {
      for row in rows.lines() { expected.add("2026-Q4,JPY,{branch},{row}\n") }
    }

    run = run_command("in --into JPY --format csv")
    expect (run.exit_code, run.stderr) == (0, "")
    expect csv.rows(run.stdout, ',') == csv.rows(expected, ',')
  })
}

test "a name can't run as a spreadsheet's formula" with scenarios {
  with_example(() => {
    change("lines.csv", "Cash", "=1+1")
    expect run_command("in --into EUR --format csv").stdout.contains("'=1+1")
  })
}

test "a spreadsheet can't take a code or a name for a number or a date" with scenarios {
  label = each("0100", "1.10", "1-2", "1E5", "1234567890123456789")
  input = pack_of(lines: example_rows("lines.csv"), branches: ["{label},EUR,2026"], opening: [
    "{label},{label},-5,",
    "{label},2000,5,",
  ])
  with_pack(input, () => {
    change("lines.csv", "1000,Cash,Assets", "{label},{label},{label}")

    // The labels are marked as text, and the amounts are still numbers.
    kept = "'{label}"
    rows = csv.rows(run_command("in --into EUR --format csv").stdout, ',')
    expect rows.map(cells => cells.join(",")).filter(row => row.contains("{label},line")).first()
      == "2026,EUR,{kept},line,{kept},{kept},{kept},closing,-5.00,0.00,0.00,0.00,-5.00"
  })
}

test "a CSV report that isn't all ASCII says that it's UTF-8" with scenarios {
  name = each("Trésorerie", "現金")
  with_example(() => {
    plain = run_command("in --into EUR --format csv").stdout
    expect plain.starts_with("period,")

    change("lines.csv", "Cash", name)
    report = run_command("in --into EUR --format csv").stdout
    expect report.starts_with("\u{feff}period,")
    expect csv.rows(report, ',') == csv.rows(plain.replace("Cash", name), ',')
  })
}

test "a year from April, by a long route, from files that a spreadsheet saved" with scenarios {
  input = pack_of(
    currencies: ["EUR,2,", "USD,2,", "INR,2,USD", "BTN,2,INR", "XOF,0,EUR"],
    rates: [
      "closing,2026-03-31,BTN,INR,1",
      "closing,2026-03-31,USD,INR,80",
      "closing,2026-03-31,USD,EUR,0.9",
      "closing,2026-03-31,EUR,XOF,655.957",
      "closing,2026-03-31,BTN,XOF,7",
      "average,2026-04-01..2027-03-31,BTN,INR,1",
      "average,2026-04-01..2027-03-31,USD,INR,82",
      "average,2026-04-01..2027-03-31,USD,EUR,0.92",
      "average,2026-04-01..2027-03-31,EUR,XOF,655.957",
      "average,2026-04-01..2027-03-31,BTN,XOF,7",
      "closing,2027-03-31,BTN,INR,1",
      "closing,2027-03-31,USD,INR,84",
      "closing,2027-03-31,USD,EUR,0.95",
      "closing,2027-03-31,EUR,XOF,655.957",
      "closing,2027-03-31,BTN,XOF,7",
    ],
    branches: ["Thimphu,BTN,2026-04-01..2027-03-31"],
    opening: [
      "Thimphu,1000,800000.00,",
      "Thimphu,1100,160000.00,",
      "Thimphu,1200,2400000.00,",
      "Thimphu,2000,-3360000.00,",
    ],
  )
  lines = """
    line,name,heading,rule,note
    1000,Cash,Assets > Liquid,closing,"Notes and coins,
    and balances at banks"
    2000,Deposits,Liabilities,closing,
    1200,Loans,Assets,closing,
    1100,Bonds,Assets > Liquid,closing,
    4000,Fees,Equity,average,
    3900,Reserve,Equity,reserve,
    9999,Rounding,,rounding,
    """
  movements = "\u{feff}When,Amount,Memo,Line,Branch\r\n"
    + "2026-05,41000,\"fees, May\", 1000 ,Thimphu\r\n,,,,\r\n2026-05,-41000.0,,4000,Thimphu\r\n"
  with_pack(Pack { ..input, lines, movements }, () => {
    rows = """
      ,line,Assets > Liquid,1000,Cash,closing,5903613,301740,33657,0,6239010
      ,line,Assets > Liquid,1100,Bonds,closing,1180723,0,6247,0,1186970
      ,total,Assets > Liquid,,,,7084336,301740,39904,0,7425980
      ,line,Assets,1200,Loans,closing,17710839,0,93708,0,17804547
      ,total,Assets,,,,24795175,301740,133612,0,25230527
      ,line,Liabilities,2000,Deposits,closing,-24795175,0,-131191,0,-24926366
      ,total,Liabilities,,,,-24795175,0,-131191,0,-24926366
      ,line,Equity,4000,Fees,average,0,-301740,0,0,-301740
      ,line,Equity,3900,Reserve,reserve,0,0,-2421,0,-2421
      ,total,Equity,,,,0,-301740,-2421,0,-304161
      ,line,,9999,Rounding,rounding,0,0,0,0,0
      ,total,,,,,0,0,0,0,0
      """
    expect report_rows("in --into XOF", "XOF")
      == rows.lines().map(row => Text(row)) + rows.lines().map(row => "Thimphu{row}")
  })
}

test "the CSV report to the byte, with its byte-order mark and its quotes" with scenarios {
  input = pack_of(
    lines: [
      "0100,Trésorerie,,closing",
      "2000,=1+1,,closing",
      "3900,Reserve,,reserve",
      "9999,Rounding,,rounding",
    ],
    branches: ["Paris,EUR,2026"],
    opening: ["Paris,0100,5,", "Paris,2000,-5,"],
  )
  with_pack(input, () => {
    rows = """
      period,currency,branch,row,heading,line,name,rule,opening,activity,exchange,rounding,closing
      "2026","EUR","","line","","'0100","Trésorerie","closing","5.00","0.00","0.00","0.00","5.00"
      "2026","EUR","","line","","2000","'=1+1","closing","-5.00","0.00","0.00","0.00","-5.00"
      2026,EUR,,line,,3900,Reserve,reserve,0.00,0.00,0.00,0.00,0.00
      2026,EUR,,line,,9999,Rounding,rounding,0.00,0.00,0.00,0.00,0.00
      2026,EUR,,total,,,,,0.00,0.00,0.00,0.00,0.00
      "2026","EUR","Paris","line","","'0100","Trésorerie","closing","5.00","0.00","0.00","0.00","5.00"
      "2026","EUR","Paris","line","","2000","'=1+1","closing","-5.00","0.00","0.00","0.00","-5.00"
      2026,EUR,Paris,line,,3900,Reserve,reserve,0.00,0.00,0.00,0.00,0.00
      2026,EUR,Paris,line,,9999,Rounding,rounding,0.00,0.00,0.00,0.00,0.00
      2026,EUR,Paris,total,,,,,0.00,0.00,0.00,0.00,0.00
      """
    expect run_command("in --into EUR --format csv") == CommandResult { stdout: "\u{feff}{rows}\n" }
  })
}
