// What the text report and the CSV report show.
import csv
import server/scenarios { CommandResult, run_command }
import ../main { change, example_rows, with_example, with_pack }
import ../packs { pack_of }

const example_text: Str = embed "../../test/example.txt"

test "the example's report" with scenarios {
  with_example(() => {
    expect run_command("in --into EUR") == CommandResult { stdout: example_text }
  })
}

test "a branch that keeps the reporting currency has no table of rates" with scenarios {
  input = pack_of(lines: example_rows("lines.csv"), branches: ["Paris,EUR,2026"], opening: [
    "Paris,1000,5,", "Paris,2000,-5,",
  ])
  with_pack(input, () => {
    report = run_command("in --into EUR").stdout
    expect report.contains("\nParis: EUR\n")
    expect report.ends_with("\n2000  opening  -5.00  closing 2025-12-31  closing 2026-12-31\n")
  })
}

test "the workings show each step of a long route" with scenarios {
  input = pack_of(
    currencies: ["EUR,2,", "USD,2,", "INR,2,USD", "BTN,2,INR"],
    rates: ["BTN,INR,1", "USD,INR,80", "USD,EUR,0.9"].map(quote => "historical,2019-04-01,{quote}"),
    lines: example_rows("lines.csv"),
    branches: ["Thimphu,BTN,2026"],
    opening: ["Thimphu,1500,800,2019-04-01", "Thimphu,3000,-800,2019-04-01"],
  )
  with_pack(input, () => {
    report = run_command("in --into EUR").stdout.lines().map(row => row.words().list().join(" "))
    expect report.has("1500 Premises historical 9.00 0.00 0.00 0.00 9.00")
    expect report.last_items(2)
      == ["Rate BTN to INR INR to USD USD to EUR", "historical 2019-04-01 x 1 / 80 x 0.9"]
  })
}

test "a name can't add a row to the report, or control the terminal" with scenarios {
  with_example(() => {
    change("lines.csv", "Cash", "\"C\n\u{1b}h\"")
    expect run_command("in --into EUR").stdout == example_text.replace("Cash", "C\u{fffd}\u{fffd}h")
  })
}

test "both reports show every level of a deep heading" with scenarios {
  with_example(() => {
    change("lines.csv", "Staff costs,Equity > Profit", "Staff costs,Equity > Profit > Costs > Pay")
    text = run_command("in --into EUR").stdout
    labels = text.lines()[16..23].map(row => row.first_bytes(24).trim_end())
    expect labels == [
      "    Costs",
      "      Pay",
      "        5000 Staff costs",
      "      Total Pay",
      "    Total Costs",
      "  Total Profit",
      "  3900 Translation reser",
    ]

    cells = csv.rows(run_command("in --into EUR --format csv").stdout, ',')
    expect cells[9..13].map(row => "{row[3]} {row[4]} {row[12]}") == [
      "line Equity > Profit > Costs > Pay 24126.84",
      "total Equity > Profit > Costs > Pay 24126.84",
      "total Equity > Profit > Costs 24126.84",
      "total Equity > Profit -61146.19",
    ]
  })
}

test "the report as CSV, in a currency with no decimal places" with scenarios {
  input = pack_of(
    rates: example_rows("rates.csv"),
    lines: example_rows("lines.csv"),
    branches: ["Paris,EUR,2026-Q4"],
    opening: ["Paris,1000,1,", "Paris,4000,-1,2026-Q3"],
  )
  with_pack(input, () => {
    rows = """
      line,Assets,1000,Cash,closing,163,0,5,0,168
      total,Assets,,,,163,0,5,0,168
      line,Equity > Profit,4000,Interest income,average,-162,0,0,0,-162
      total,Equity > Profit,,,,-162,0,0,0,-162
      line,Equity,3900,Translation reserve,reserve,-2,0,-5,1,-6
      total,Equity,,,,-164,0,-5,1,-168
      line,,9999,Rounding difference,rounding,1,0,0,-1,0
      total,,,,,0,0,0,0,0
      """
    var expected = "period,currency,branch,row,heading,line,name,rule,"
      + "opening,activity,exchange,rounding,closing\n"
    for branch in ["", "Paris"] {
      for row in rows.lines() { expected.add("2026-Q4,JPY,{branch},{row}\n") }
    }

    run = run_command("in --into JPY --format csv")
    expect (run.exit_code, run.stderr) == (0, "")
    expect csv.rows(run.stdout, ',') == csv.rows(expected, ',')
  })
}

test "a name can't run as a spreadsheet's formula" with scenarios {
  with_example(() => {
    change("lines.csv", "Cash", "=1+1")
    expect run_command("in --into EUR --format csv").stdout.contains("'=1+1")
  })
}

test "a spreadsheet can't take a code or a name for a number or a date" with scenarios {
  label = each("0100", "1.10", "1-2", "1E5", "1234567890123456789")
  input = pack_of(lines: example_rows("lines.csv"), branches: ["{label},EUR,2026"], opening: [
    "{label},{label},-5,",
    "{label},2000,5,",
  ])
  with_pack(input, () => {
    change("lines.csv", "1000,Cash,Assets", "{label},{label},{label}")

    // The labels are marked as text, and the amounts are still numbers.
    kept = "'{label}"
    rows = csv.rows(run_command("in --into EUR --format csv").stdout, ',')
    expect rows.map(cells => cells.join(",")).filter(row => row.contains("{label},line")).first()
      == "2026,EUR,{kept},line,{kept},{kept},{kept},closing,-5.00,0.00,0.00,0.00,-5.00"
  })
}

test "a CSV report that isn't all ASCII says that it's UTF-8" with scenarios {
  name = each("Trésorerie", "現金")
  with_example(() => {
    plain = run_command("in --into EUR --format csv").stdout
    expect plain.starts_with("period,")

    change("lines.csv", "Cash", name)
    report = run_command("in --into EUR --format csv").stdout
    expect report.starts_with("\u{feff}period,")
    expect csv.rows(report, ',') == csv.rows(plain.replace("Cash", name), ',')
  })
}
