// Opening values that do or don't match carried.csv.
import io
import server/scenarios { main_host, read_file, run_command, write_file }
import ../main {
  add_rows, change, contents_of, needs_day, refusal, report_rows, run_in_vain, start_next,
  with_example,
}
import ./groups { with_paris_and_rome, with_rounding_first }

const how_to_restate = "to restate on purpose, carried.csv must be corrected or deleted"
const other_direction = "closing,2026-12-31,JPY,EUR,0.00595"

// The example, and the folder `next` that it starts, with that period's rates.
fn with_next_started(scene: fn()) {
  with_example(() => {
    add_rows("rates.csv", [
      "closing,2027-03-31,EUR,JPY,168.09",
      "closing,2027-03-31,KWD,USD,3.2581",
      "closing,2027-03-31,EUR,USD,1.0652",
    ])
    expect run_command(start_next).exit_code == 0
    scene()
  })
}

test "a line whose rule has changed can't open at another value" with scenarios {
  with_next_started(() => {
    change("lines.csv", "Premises,Assets,historical", "Premises,Assets,closing", folder: "next")
    expect run_command("next --into EUR") == refusal([
      "Tokyo: line 1500 opens at 148729.85 EUR, but 200513.31 EUR was carried",
      how_to_restate,
    ])
  })
}

test "the other direction of an old rate can't move the opening values" with scenarios {
  with_next_started(() => {
    add_rows("rates.csv", [other_direction], folder: "next")
    expect run_command("next --into EUR") == refusal([
      "Tokyo: line 1000 opens at 381542.09 EUR, but 381490.40 EUR was carried",
      "Tokyo: line 1200 opens at 1918280.00 EUR, but 1918020.11 EUR was carried",
      "Tokyo: line 2000 opens at -1691189.49 EUR, but -1690960.36 EUR was carried",
      how_to_restate,
    ])
  })
}

test "last quarter's opening figures don't pass for this one's" with scenarios {
  with_next_started(() => {
    write_file("next/opening.csv", contents_of("opening.csv"))
    expect run_command("next --into EUR") == refusal([
      "Tokyo: line 1000 opens at 287050.39 EUR, but 381490.40 EUR was carried",
      "Tokyo: line 1200 opens at 1846629.78 EUR, but 1918020.11 EUR was carried",
      "Tokyo: line 2000 opens at -1660599.38 EUR, but -1690960.36 EUR was carried",
      "Tokyo: line 3000 opens at -802053.26 EUR, but -922498.91 EUR was carried",
      "Tokyo: line 4000 opens at -27924.57 EUR, but -56422.81 EUR was carried",
      "Kuwait: line 1000 opens at 279105.19 EUR, but 254267.21 EUR was carried",
      "Kuwait: line 1200 opens at 1957551.63 EUR, but 2064605.24 EUR was carried",
      "Kuwait: line 2000 opens at -1471988.22 EUR, but -1537444.61 EUR was carried",
      "Tokyo: line 5000 opens at 0.00 EUR, but 11735.53 EUR was carried",
      "Kuwait: line 4000 opens at 0.00 EUR, but -28850.22 EUR was carried",
      "Kuwait: line 5000 opens at 0.00 EUR, but 12391.31 EUR was carried",
      how_to_restate,
    ])
  })
}

test "a cent that was carried can't vanish with its branch, at any scale" with scenarios {
  with_paris_and_rome(() => {
    write_file("in/carried.csv", "branch,line,currency,value\n")
    add_rows("carried.csv", [
      "Paris,1000,EUR,1250.00", "Paris,1200,EUR,400.00", "Paris,2000,EUR,-1650.00",
      "Rome,1000,EUR,1250.00", "Rome,1200,EUR,400.00", "Rome,2000,EUR,-1650.00",
      "Lisbon,1000,EUR,0.01", "Lisbon,2000,EUR,-0.01",
    ])
    expect run_command("in --into EUR{each("", " --scale millions")}") == refusal([
      "Lisbon: line 1000 opens at 0.00 EUR, but 0.01 EUR was carried",
      "Lisbon: line 2000 opens at 0.00 EUR, but -0.01 EUR was carried",
      how_to_restate,
    ])
  })
}

test "openings may be restated by correcting carried.csv, or by deleting it" with scenarios {
  with_next_started(() => {
    add_rows("rates.csv", [other_direction], folder: "next")
    if each(true, false) {
      change("carried.csv", "381490.40", "381542.09", folder: "next")
      change("carried.csv", "1918020.11", "1918280.00", folder: "next")
      change("carried.csv", "-1690960.36", "-1691189.49", folder: "next")
      add_rows("carried.csv", ["Tokyo,1000,USD,1.00"], folder: "next")
    } else {
      main_host().run_function(() => io.remove("next/carried.csv") catch _ { panic("it's there") })
    }

    expected = """
      ,line,Assets,1000,Cash,closing,635809.30,0.00,-51.69,0.00,635757.61
      ,line,Assets,1200,Loans,closing,3982885.24,0.00,-259.89,0.00,3982625.35
      ,line,Assets,1500,Premises,historical,200513.31,0.00,0.00,0.00,200513.31
      ,total,Assets,,,,4819207.85,0.00,-311.58,0.00,4818896.27
      ,line,Liabilities,2000,Deposits,closing,-3228634.10,0.00,229.13,0.00,-3228404.97
      ,total,Liabilities,,,,-3228634.10,0.00,229.13,0.00,-3228404.97
      ,line,Equity,3000,Branch capital,historical,-1602355.76,0.00,0.00,0.00,-1602355.76
      ,line,Equity > Profit,4000,Interest income,average,-85273.03,0.00,0.00,0.00,-85273.03
      ,line,Equity > Profit,5000,Staff costs,average,24126.84,0.00,0.00,0.00,24126.84
      ,total,Equity > Profit,,,,-61146.19,0.00,0.00,0.00,-61146.19
      ,line,Equity,3900,Translation reserve,reserve,72928.19,0.00,82.46,0.00,73010.65
      ,total,Equity,,,,-1590573.76,0.00,82.46,0.00,-1590491.30
      ,line,,9999,Rounding difference,rounding,0.01,0.00,0.00,-0.01,0.00
      ,total,,,,,0.00,0.00,0.01,-0.01,0.00
      Tokyo,line,Assets,1000,Cash,closing,381542.09,0.00,-51.69,0.00,381490.40
      Tokyo,line,Assets,1200,Loans,closing,1918280.00,0.00,-259.89,0.00,1918020.11
      Tokyo,line,Assets,1500,Premises,historical,200513.31,0.00,0.00,0.00,200513.31
      Tokyo,total,Assets,,,,2500335.40,0.00,-311.58,0.00,2500023.82
      Tokyo,line,Liabilities,2000,Deposits,closing,-1691189.49,0.00,229.13,0.00,-1690960.36
      Tokyo,total,Liabilities,,,,-1691189.49,0.00,229.13,0.00,-1690960.36
      Tokyo,line,Equity,3000,Branch capital,historical,-922498.91,0.00,0.00,0.00,-922498.91
      Tokyo,line,Equity > Profit,4000,Interest income,average,-56422.81,0.00,0.00,0.00,-56422.81
      Tokyo,line,Equity > Profit,5000,Staff costs,average,11735.53,0.00,0.00,0.00,11735.53
      Tokyo,total,Equity > Profit,,,,-44687.28,0.00,0.00,0.00,-44687.28
      Tokyo,line,Equity,3900,Translation reserve,reserve,158040.27,0.00,82.46,0.00,158122.73
      Tokyo,total,Equity,,,,-809145.92,0.00,82.46,0.00,-809063.46
      Tokyo,line,,9999,Rounding difference,rounding,0.01,0.00,0.00,-0.01,0.00
      Tokyo,total,,,,,0.00,0.00,0.01,-0.01,0.00
      Kuwait,line,Assets,1000,Cash,closing,254267.21,0.00,0.00,0.00,254267.21
      Kuwait,line,Assets,1200,Loans,closing,2064605.24,0.00,0.00,0.00,2064605.24
      Kuwait,total,Assets,,,,2318872.45,0.00,0.00,0.00,2318872.45
      Kuwait,line,Liabilities,2000,Deposits,closing,-1537444.61,0.00,0.00,0.00,-1537444.61
      Kuwait,total,Liabilities,,,,-1537444.61,0.00,0.00,0.00,-1537444.61
      Kuwait,line,Equity,3000,Branch capital,historical,-679856.85,0.00,0.00,0.00,-679856.85
      Kuwait,line,Equity > Profit,4000,Interest income,average,-28850.22,0.00,0.00,0.00,-28850.22
      Kuwait,line,Equity > Profit,5000,Staff costs,average,12391.31,0.00,0.00,0.00,12391.31
      Kuwait,total,Equity > Profit,,,,-16458.91,0.00,0.00,0.00,-16458.91
      Kuwait,line,Equity,3900,Translation reserve,reserve,-85112.08,0.00,0.00,0.00,-85112.08
      Kuwait,total,Equity,,,,-781427.84,0.00,0.00,0.00,-781427.84
      Kuwait,line,,9999,Rounding difference,rounding,0.00,0.00,0.00,0.00,0.00
      Kuwait,total,,,,,0.00,0.00,0.00,0.00,0.00
      """
    expect report_rows("next --into EUR", "EUR") == expected.lines().map(row => Text(row))
  })
}

test "a mismatch is listed after value that's left, and before a wrong --next" with scenarios {
  with_next_started(() => {
    change("carried.csv", "200513.31", "200513.30", folder: "next")
    wrong_next = "next --into EUR --next 2028 --to later"
    expect run_in_vain(wrong_next) == refusal([
      "Tokyo: line 1500 opens at 200513.31 EUR, but 200513.30 EUR was carried",
      how_to_restate,
    ])

    sale: [Text] = ["Tokyo,1500,-25000000,2026-11-16", "Tokyo,3000,25000000,2026-11-16"]
    add_rows("movements.csv", sale, folder: "next")
    expect run_in_vain(wrong_next)
      == refusal(["Tokyo: line 1500 closes with no JPY, but 49956.25 EUR is left: {needs_day}"])
  })
}

test "in another currency nothing is compared, and only that one is carried on" with scenarios {
  with_paris_and_rome(() => {
    write_file("in/carried.csv", "branch,line,currency,value\nParis,1000,EUR,1.00\n")
    expect run_command("in --into JPY --next 2027-Q1 --to next").exit_code == 0
    expect read_file("next/carried.csv")?.lines() == [
      "branch,line,currency,value",
      "Paris,1000,JPY,263500", "Paris,1200,JPY,68000", "Paris,2000,JPY,-331500",
      "Rome,1000,JPY,263500", "Rome,1200,JPY,68000", "Rome,2000,JPY,-331500",
    ]
  })
}

test "a carried.csv that can't be read isn't taken for a missing one" with scenarios {
  with_example(() => {
    write_file(each("in/carried.csv", "in/carried.csv/inside"), [u8(0xff)])
    run = run_command("in --into EUR")
    expect (run.exit_code, run.stdout) == (2, "")
  })
}

test "rows in other currencies, listed or not, leave the report as it was" with scenarios {
  with_rounding_first(() => {
    expected = report_rows("in --into EUR", "EUR")
    write_file("in/carried.csv", "branch,line,currency,value\n")
    add_rows("carried.csv", ["Paris,1000,JPY,1", "Lisbon,1000,DEM,1.2345"])
    expect report_rows("in --into EUR", "EUR") == expected
  })
}

test "a carried value that's given twice is a bad row, though both are right" with scenarios {
  with_rounding_first(() => {
    write_file("in/carried.csv", "branch,line,currency,value\n")
    add_rows("carried.csv", [
      "Paris,1000,EUR,1400.00",
      "Paris,2000,EUR,-1400.00",
      "Rome,1000,EUR,1200.00",
      "Rome,1200,EUR,1600.00",
      "Rome,3000,EUR,-2800.00",
      "Paris,1000,EUR,1400.00",
    ])
    expect run_command("in --into EUR")
      == refusal(["carried.csv:7: line 1000 of Paris is given twice in EUR"])
  })
}
