// These tests run the real main on a simulated machine, whose folder `in` is a copy of example/.
import csv
import io
import server/scenarios { CommandResult, main_host, read_file, run_command, write_file }
import ./command/groups { with_lira }
import ./packs { pack_of, text_of }

const example: [(Str, [u8])] = embed "../example/"
const next_text: Str = embed "../test/example_next.txt"
const thousands_text: Str = embed "../test/thousands.txt"
const millions_text: Str = embed "../test/millions.txt"
const two_branches_text: Str = embed "../test/two_branches.txt"

pub fn with_example(scene: fn()) {
  scenarios.run(main, autostart: false, () => {
    for (name, contents) in example { write_file("in/{name}", contents) }
    scene()
  })
}

// The same, with these files in place of the example's.
pub fn with_pack(files: Pack, scene: fn()) {
  scenarios.run(main, autostart: false, () => {
    write_file("in/currencies.csv", files.currencies)
    write_file("in/rates.csv", files.rates)
    write_file("in/lines.csv", files.lines)
    write_file("in/branches.csv", files.branches)
    write_file("in/opening.csv", files.opening)
    write_file("in/movements.csv", files.movements)
    scene()
  })
}

// The rows below the header of one of the example's files.
pub fn example_rows(name: Str) -> List<Text> {
  (_, contents) = example.first_where(file => file.0 == name) else panic("the example has it")
  contents.utf8_lossy().lines()[1..].map(row => Text(row))
}

pub fn contents_of(name: Str, folder: Str = "in") -> Text {
  read_file("{folder}/{name}") else panic("the folder has that file")
}

pub fn change(name: Str, before: Str, after: Str, folder: Str = "in") {
  contents = contents_of(name, folder)
  expect contents.contains(before)
  write_file("{folder}/{name}", contents.replace(before, after))
}

pub fn add_rows(name: Str, rows: [Text], folder: Str = "in") {
  write_file("{folder}/{name}", contents_of(name, folder) + text_of(rows))
}

fn names_in(folder: Path) -> List<Text> {
  main_host().run_function(() => io.list_names(folder) catch _ { panic("that's a folder") })
}

// Runs a command that mustn't create anything, even a temporary folder.
pub fn run_in_vain(arguments: Str) -> CommandResult {
  before = names_in(".")
  run = run_command(arguments)
  expect names_in(".") == before
  run
}

pub fn refusal(problems: [Text]) -> CommandResult {
  CommandResult { exit_code: 1, stderr: text_of(problems.map(problem => "translate: {problem}")) }
}

// Runs the command for a CSV report. Checks each row's currency, and returns the cells after it.
fn report_cells(arguments: Str, currency: Str) -> List<List<Text>> {
  run = run_command("{arguments} --format csv")
  expect (run.exit_code, run.stderr) == (0, "")
  rows = csv.rows(run.stdout, ',')
  expect rows[1..].all(row => row[1] == currency)
  rows[1..].map(row => copy row[2..])
}

// The same, with each row's cells joined by commas.
fn report_rows(arguments: Str, currency: Str) -> List<Text> {
  report_cells(arguments, currency).map(row => row.join(","))
}

// Each line of each branch, with its five amounts in euros.
pub fn branch_lines(folder: Str = "in") -> List<Text> {
  report_cells("{folder} --into EUR", "EUR")
    .filter(row => not row[0].is_empty() and row[1] == "line")
    .map(row => "{row[0]} {row[3]} {row[6..].join(" ")}")
}

pub const needs_day = "a disposal needs the day of the figure that it reverses"

pub const start_next = "in --into EUR --next 2027-Q1 --to next"

const rates_of_next: [Text] = [
  "closing,2027-03-31,EUR,JPY,170.25",
  "closing,2027-03-31,KWD,USD,3.2602",
  "closing,2027-03-31,EUR,USD,1.0714",
]

test "the next period is started, and the report is the same as without it" with scenarios {
  format = each("text", "csv")
  with_example(() => {
    add_rows("rates.csv", rates_of_next)
    expect run_command("{start_next} --format {format}")
      == run_command("in --into EUR --format {format}")
    expect run_command("next --into EUR") == CommandResult { stdout: next_text }
  })
}

test "the new folder needs no new rate, and has exact copies of three files" with scenarios {
  with_example(() => {
    change("currencies.csv", "currency", "\u{feff}Currency")
    change("rates.csv", "\n", ",\r\n")
    change("lines.csv", "Cash", " Trésorerie ")
    before = example.map(((name, _)) => read_file("in/{name}"))
    expect run_command(start_next).exit_code == 0
    expect example.map(((name, _)) => read_file("in/{name}")) == before
    expect names_in("next") == (names_in("in") + ["carried.csv"]).sorted()
    for name in ["currencies.csv", "rates.csv", "lines.csv"] {
      expect read_file("next/{name}") == read_file("in/{name}")
    }

    expect read_file("next/branches.csv")
      == "branch,currency,period\nTokyo,JPY,2027-Q1\nKuwait,KWD,2027-Q1\n"
    expect read_file("next/movements.csv") == "branch,line,amount,when\n"
    expect run_command("next --into EUR") == refusal([
      "Tokyo: rates.csv has no closing 2027-03-31 rate from JPY to EUR",
      "Kuwait: rates.csv has no closing 2027-03-31 rate from KWD to USD",
      "Kuwait: rates.csv has no closing 2027-03-31 rate from USD to EUR",
    ])
  })
}

test "nothing that exists is written over" with scenarios {
  with_example(() => {
    expect run_command(start_next).exit_code == 0
    write_file("next/movements.csv", "mine")
    taken = each("next", "next/movements.csv", "in")
    expect run_in_vain("in --into EUR --next 2027-Q1 --to {taken}")
      == CommandResult { exit_code: 2, stderr: "translate: {taken} already exists\n" }
    expect read_file("next/movements.csv") == "mine"
  })
}

test "a next period that leaves a gap is refused, and creates nothing" with scenarios {
  with_example(() => {
    expect run_in_vain("in --into EUR --next 2027-Q2 --to next") == refusal([
      "the period after 2026-Q4 has to begin on 2027-01-01, but 2027-Q2 begins on 2027-04-01",
    ])
  })
}

test "what refuses a report refuses the next period too, and creates nothing" with scenarios {
  rows = each(
    "Tokyo,1001,0,",
    "Tokyo,1000,1,",
    "Tokyo,1500,0,2026-12-01",
    "Tokyo,1500,-25000000,2026-11-16\nTokyo,1000,25000000,",
  )
  with_example(() => {
    add_rows("movements.csv", [rows])
    run = run_in_vain(start_next)
    expect run.exit_code == 1
    expect run == run_command("in --into EUR")
  })
}

test "a new folder that can't be written exits with 3, and gets no report" with scenarios {
  with_example(() => {
    main_host().edit_disk((edit disk) => { disk.free_bytes = each(0, 100, 1000) })
    run = run_in_vain(start_next)
    expect (run.exit_code, run.stdout) == (3, "")
  })
}

test "the new folder is whole or missing, whenever the run is cut short" with scenarios {
  with_example(() => {
    add_rows("rates.csv", rates_of_next)
    scenarios.check_all_or_nothing(start_next, reads: ["next --into EUR"])
  })
}

test "two runs that name the same new folder don't mix their files" with scenarios {
  with_example(() => {
    scenarios.check_concurrent(start_next, "in --into EUR --next 2027 --to next", busy: ["busy"])
  })
}

// A group with a short chart, whose branches have these figures.
fn with_figures(listed: [Text], opening: [Text], movements: [Text], scene: fn()) {
  input = pack_of(
    rates: [
      "historical,2019-04-01,EUR,JPY,125",
      "closing,2026-09-30,EUR,JPY,160",
      "average,2026-Q4,EUR,JPY,165",
      "closing,2026-12-31,EUR,JPY,170",
      "historical,2019-04-01,KWD,USD,3.32",
      "closing,2026-09-30,KWD,USD,3.27",
      "average,2026-Q4,KWD,USD,3.26",
      "closing,2026-12-31,KWD,USD,3.25",
      "historical,2019-04-01,EUR,USD,1.12",
      "closing,2026-09-30,EUR,USD,1.1",
      "average,2026-Q4,EUR,USD,1.09",
      "closing,2026-12-31,EUR,USD,1.07",
    ],
    lines: [
      "1000,Cash,Assets,closing",
      "1500,Premises,Assets,historical",
      "2000,Deposits,Liabilities,closing",
      "3000,Capital,Equity,historical",
      "4000,Fees,Equity > Profit,average",
      "3900,Reserve,Equity,reserve",
      "9999,Rounding,,rounding",
    ],
    branches: listed,
    opening: opening,
    movements: movements,
  )
  with_pack(input, scene)
}

test "the text report in thousands" with scenarios {
  opening: [Text] = [
    "Tokyo,1000,770000000,", "Tokyo,2000,-650000000,", "Tokyo,3000,-120000000,2019-04-01",
  ]
  movements: [Text] = ["Tokyo,1000,59600000,", "Tokyo,4000,-59600000,"]
  with_figures(["Tokyo,JPY,2026-Q4"], opening, movements, () => {
    expect run_command("in --into EUR --scale thousands")
      == CommandResult { stdout: thousands_text }
  })
}

test "the text report in millions, of a currency with no decimal places" with scenarios {
  opening: [Text] = [
    "Paris,1000,41000000.00,", "Paris,2000,-29000000.00,", "Paris,3000,-12000000.00,2019-04-01",
  ]
  movements: [Text] = ["Paris,1000,3610000.00,", "Paris,4000,-3610000.00,"]
  with_figures(["Paris,EUR,2026-Q4"], opening, movements, () => {
    expect run_command("in --into JPY --scale millions") == CommandResult { stdout: millions_text }
    expect run_command("in --into EUR --scale millions").stdout
      .contains("\nParis: EUR, in millions\n")
  })
}

test "the CSV report in thousands, with two branches" with scenarios {
  opening: [Text] = [
    "Tokyo,1000,392600000,", "Tokyo,2000,-252600000,", "Tokyo,3000,-140000000,2019-04-01",
    "Kuwait,1000,544700.000,", "Kuwait,2000,-294700.000,", "Kuwait,3000,-250000.000,2019-04-01",
  ]
  movements: [Text] = [
    "Tokyo,1000,25800000,", "Tokyo,4000,-25800000,", "Kuwait,1000,58700.000,",
    "Kuwait,4000,-58700.000,",
  ]
  with_figures(["Tokyo,JPY,2026-Q4", "Kuwait,KWD,2026-Q4"], opening, movements, () => {
    expected = """
      ,line,Assets,1000,Cash,closing,4073,332,-111,0,4294
      ,total,Assets,,,,4073,332,-111,0,4294
      ,line,Liabilities,2000,Deposits,closing,-2455,0,74,0,-2381
      ,total,Liabilities,,,,-2455,0,74,0,-2381
      ,line,Equity,3000,Capital,historical,-1861,0,0,0,-1861
      ,line,Equity > Profit,4000,Fees,average,0,-332,0,0,-332
      ,total,Equity > Profit,,,,0,-332,0,0,-332
      ,line,Equity,3900,Reserve,reserve,243,0,37,0,280
      ,total,Equity,,,,-1618,-332,37,0,-1913
      ,line,,9999,Rounding,rounding,0,0,0,0,0
      ,total,,,,,0,0,0,0,0
      Tokyo,line,Assets,1000,Cash,closing,2454,156,-149,0,2461
      Tokyo,total,Assets,,,,2454,156,-149,0,2461
      Tokyo,line,Liabilities,2000,Deposits,closing,-1579,0,93,0,-1486
      Tokyo,total,Liabilities,,,,-1579,0,93,0,-1486
      Tokyo,line,Equity,3000,Capital,historical,-1120,0,0,0,-1120
      Tokyo,line,Equity > Profit,4000,Fees,average,0,-156,0,0,-156
      Tokyo,total,Equity > Profit,,,,0,-156,0,0,-156
      Tokyo,line,Equity,3900,Reserve,reserve,245,0,56,0,301
      Tokyo,total,Equity,,,,-875,-156,56,0,-975
      Tokyo,line,,9999,Rounding,rounding,0,0,0,0,0
      Tokyo,total,,,,,0,0,0,0,0
      Kuwait,line,Assets,1000,Cash,closing,1619,176,38,0,1833
      Kuwait,total,Assets,,,,1619,176,38,0,1833
      Kuwait,line,Liabilities,2000,Deposits,closing,-876,0,-19,0,-895
      Kuwait,total,Liabilities,,,,-876,0,-19,0,-895
      Kuwait,line,Equity,3000,Capital,historical,-741,0,0,0,-741
      Kuwait,line,Equity > Profit,4000,Fees,average,0,-176,0,0,-176
      Kuwait,total,Equity > Profit,,,,0,-176,0,0,-176
      Kuwait,line,Equity,3900,Reserve,reserve,-2,0,-19,0,-21
      Kuwait,total,Equity,,,,-743,-176,-19,0,-938
      Kuwait,line,,9999,Rounding,rounding,0,0,0,0,0
      Kuwait,total,,,,,0,0,0,0,0
      """
    expect report_rows("in --into EUR --scale thousands", "EUR thousands")
      == expected.lines().map(row => Text(row))
  })
}

test "halves go away from zero, and a line of zeros stays, with no minus sign" with scenarios {
  input = pack_of(
    lines: [
      "1000,Asset A,,closing",
      "2000,Debt A,,closing",
      "1001,Asset B,,closing",
      "2001,Debt B,,closing",
      "1002,Asset C,,closing",
      "2002,Debt C,,closing",
      "1003,Asset D,,closing",
      "2003,Debt D,,closing",
      "3900,Reserve,,reserve",
      "9999,Rounding,,rounding",
    ],
    branches: ["Paris,EUR,2026-Q4"],
    opening: [
      "Paris,1000,1499.99,", "Paris,2000,-1499.99,", "Paris,1001,1500.00,", "Paris,2001,-1500.00,",
      "Paris,1002,2500.00,", "Paris,2002,-2500.00,", "Paris,1003,499.99,", "Paris,2003,-499.99,",
    ],
  )
  with_pack(input, () => {
    rows = """
      ,line,,1000,Asset A,closing,1,0,0,0,1
      ,line,,2000,Debt A,closing,-1,0,0,0,-1
      ,line,,1001,Asset B,closing,2,0,0,0,2
      ,line,,2001,Debt B,closing,-2,0,0,0,-2
      ,line,,1002,Asset C,closing,3,0,0,0,3
      ,line,,2002,Debt C,closing,-3,0,0,0,-3
      ,line,,1003,Asset D,closing,0,0,0,0,0
      ,line,,2003,Debt D,closing,0,0,0,0,0
      ,line,,3900,Reserve,reserve,0,0,0,0,0
      ,line,,9999,Rounding,rounding,0,0,0,0,0
      ,total,,,,,0,0,0,0,0
      """
    expect report_rows("in --into EUR --scale thousands", "EUR thousands")
      == rows.lines().map(row => Text(row)) + rows.lines().map(row => "Paris{row}")
  })
}

test "a scaled report starts the same next period, with its figures in full" with scenarios {
  opening: [Text] = [
    "Boston,1000,688700000.00,", "Boston,2000,-508700000.00,",
    "Boston,3000,-180000000.00,2019-04-01",
  ]
  movements: [Text] = ["Boston,1000,77300000.00,", "Boston,4000,-77300000.00,"]
  with_figures(["Boston,USD,2026-Q4"], opening, movements, () => {
    add_rows("rates.csv", ["closing,2027-03-31,KWD,USD,3.2"])
    rows = """
      ,line,Assets,1000,Cash,closing,211,24,1,0,236
      ,total,Assets,,,,211,24,1,0,236
      ,line,Liabilities,2000,Deposits,closing,-156,0,-1,0,-157
      ,total,Liabilities,,,,-156,0,-1,0,-157
      ,line,Equity,3000,Capital,historical,-54,0,0,0,-54
      ,line,Equity > Profit,4000,Fees,average,0,-24,0,0,-24
      ,total,Equity > Profit,,,,0,-24,0,0,-24
      ,line,Equity,3900,Reserve,reserve,-1,0,0,0,-1
      ,total,Equity,,,,-55,-24,0,0,-79
      ,line,,9999,Rounding,rounding,0,0,0,0,0
      ,total,,,,,0,0,0,0,0
      """
    expect report_rows("in --into KWD --scale millions --next 2027-Q1 --to next", "KWD millions")
      == rows.lines().map(row => Text(row)) + rows.lines().map(row => "Boston{row}")
    rows_after = """
      ,line,Assets,1000,Cash,closing,235692307.692,0.000,3682692.308,0.000,239375000.000
      ,total,Assets,,,,235692307.692,0.000,3682692.308,0.000,239375000.000
      ,line,Liabilities,2000,Deposits,closing,-156523076.923,0.000,-2445673.077,0.000,-158968750.000
      ,total,Liabilities,,,,-156523076.923,0.000,-2445673.077,0.000,-158968750.000
      ,line,Equity,3000,Capital,historical,-54216867.470,0.000,0.000,0.000,-54216867.470
      ,line,Equity > Profit,4000,Fees,average,-23711656.442,0.000,0.000,0.000,-23711656.442
      ,total,Equity > Profit,,,,-23711656.442,0.000,0.000,0.000,-23711656.442
      ,line,Equity,3900,Reserve,reserve,-1240706.858,0.000,-1237019.231,0.001,-2477726.088
      ,total,Equity,,,,-79169230.770,0.000,-1237019.231,0.001,-80406250.000
      ,line,,9999,Rounding,rounding,0.001,0.000,0.000,-0.001,0.000
      ,total,,,,,0.000,0.000,0.000,0.000,0.000
      """
    expect report_rows("next --into KWD", "KWD")
      == rows_after.lines().map(row => Text(row)) + rows_after.lines().map(row => "Boston{row}")
  })
}

test "scaling doesn't change the new folder, and each line opens where it closed" with scenarios {
  with_lira(() => {
    for (options, folder) in [("", "next"), (" --year-end", "closed")] {
      expect run_command("in --into EUR --next 2027{options} --to {folder}").exit_code == 0
      expect run_command(
        "in --into EUR --next 2027{options} --to {folder}2 --scale millions"
      ).exit_code == 0
      for name in names_in("next") {
        expect read_file("{folder}2/{name}") == read_file("{folder}/{name}")
      }
    }

    unit = each("thousands", "millions")
    before = report_rows("in --into EUR --scale {unit}", "EUR {unit}")
    after = report_rows("next --into EUR --scale {unit}", "EUR {unit}")
    expect after.map(row => row.split(',').get(6)) == before.map(row => row.split(',').get(10))
  })
}

test "value that's left is refused in full, though it would scale to nothing" with scenarios {
  opening: [Text] = ["Tokyo,1500,200000,2019-04-01", "Tokyo,3000,-200000,2019-04-01"]
  movements: [Text] = ["Tokyo,1500,-200000,2026-11-16", "Tokyo,1000,200000,"]
  with_figures(["Tokyo,JPY,2026-Q4"], opening, movements, () => {
    add_rows("rates.csv", ["historical,2026-11-16,EUR,JPY,160"])
    expect run_command("in --into EUR --scale {each("thousands", "millions")}")
      == refusal(["Tokyo: line 1500 closes with no JPY, but 350.00 EUR is left: {needs_day}"])
  })
}

test "the scaled group is rounded from its full statement, and not added up" with scenarios {
  opening: [Text] = ["A,1000,1400,", "A,2000,-1400,", "B,1000,1400,", "B,2000,-1400,"]
  with_figures(["A,EUR,2026-Q4", "B,EUR,2026-Q4"], opening, [], () => {
    rows = report_rows("in --into EUR --scale thousands", "EUR thousands")
    expect rows.filter(row => row.contains("Cash")) == [
      ",line,Assets,1000,Cash,closing,3,0,0,0,3",
      "A,line,Assets,1000,Cash,closing,1,0,0,0,1",
      "B,line,Assets,1000,Cash,closing,1,0,0,0,1",
    ]
  })
}

test "the example in millions" with scenarios {
  with_example(() => {
    expected = """
      ,line,Assets,1000,Cash,closing,1,0,0,0,1
      ,line,Assets,1200,Loans,closing,4,0,0,0,4
      ,line,Assets,1500,Premises,historical,0,0,0,0,0
      ,total,Assets,,,,5,0,0,0,5
      ,line,Liabilities,2000,Deposits,closing,-3,0,0,0,-3
      ,total,Liabilities,,,,-3,0,0,0,-3
      ,line,Equity,3000,Branch capital,historical,-1,0,0,-1,-2
      ,line,Equity > Profit,4000,Interest income,average,0,0,0,0,0
      ,line,Equity > Profit,5000,Staff costs,average,0,0,0,0,0
      ,total,Equity > Profit,,,,0,0,0,0,0
      ,line,Equity,3900,Translation reserve,reserve,0,0,0,0,0
      ,total,Equity,,,,-1,0,0,-1,-2
      ,line,,9999,Rounding difference,rounding,-1,0,0,1,0
      ,total,,,,,0,0,0,0,0
      Tokyo,line,Assets,1000,Cash,closing,0,0,0,0,0
      Tokyo,line,Assets,1200,Loans,closing,2,0,0,0,2
      Tokyo,line,Assets,1500,Premises,historical,0,0,0,0,0
      Tokyo,total,Assets,,,,2,0,0,0,2
      Tokyo,line,Liabilities,2000,Deposits,closing,-2,0,0,0,-2
      Tokyo,total,Liabilities,,,,-2,0,0,0,-2
      Tokyo,line,Equity,3000,Branch capital,historical,-1,0,0,0,-1
      Tokyo,line,Equity > Profit,4000,Interest income,average,0,0,0,0,0
      Tokyo,line,Equity > Profit,5000,Staff costs,average,0,0,0,0,0
      Tokyo,total,Equity > Profit,,,,0,0,0,0,0
      Tokyo,line,Equity,3900,Translation reserve,reserve,0,0,0,0,0
      Tokyo,total,Equity,,,,-1,0,0,0,-1
      Tokyo,line,,9999,Rounding difference,rounding,1,0,0,0,1
      Tokyo,total,,,,,0,0,0,0,0
      Kuwait,line,Assets,1000,Cash,closing,0,0,0,0,0
      Kuwait,line,Assets,1200,Loans,closing,2,0,0,0,2
      Kuwait,total,Assets,,,,2,0,0,0,2
      Kuwait,line,Liabilities,2000,Deposits,closing,-1,0,0,-1,-2
      Kuwait,total,Liabilities,,,,-1,0,0,-1,-2
      Kuwait,line,Equity,3000,Branch capital,historical,-1,0,0,0,-1
      Kuwait,line,Equity > Profit,4000,Interest income,average,0,0,0,0,0
      Kuwait,line,Equity > Profit,5000,Staff costs,average,0,0,0,0,0
      Kuwait,total,Equity > Profit,,,,0,0,0,0,0
      Kuwait,line,Equity,3900,Translation reserve,reserve,0,0,0,0,0
      Kuwait,total,Equity,,,,-1,0,0,0,-1
      Kuwait,line,,9999,Rounding difference,rounding,0,0,0,1,1
      Kuwait,total,,,,,0,0,0,0,0
      """
    expect report_rows("in --into EUR --scale millions", "EUR millions")
      == expected.lines().map(row => Text(row))
  })
}

test "the example in thousands, as it starts the next period" with scenarios {
  with_example(() => {
    expected = """
      ,line,Assets,1000,Cash,closing,566,72,-1,-1,636
      ,line,Assets,1200,Loans,closing,3795,178,10,0,3983
      ,line,Assets,1500,Premises,historical,201,0,0,0,201
      ,total,Assets,,,,4562,250,9,-1,4820
      ,line,Liabilities,2000,Deposits,closing,-3134,-95,0,1,-3228
      ,total,Liabilities,,,,-3134,-95,0,1,-3228
      ,line,Equity,3000,Branch capital,historical,-1482,-120,0,0,-1602
      ,line,Equity > Profit,4000,Interest income,average,-28,-57,0,0,-85
      ,line,Equity > Profit,5000,Staff costs,average,0,24,0,0,24
      ,total,Equity > Profit,,,,-28,-33,0,0,-61
      ,line,Equity,3900,Translation reserve,reserve,82,0,-9,0,73
      ,total,Equity,,,,-1428,-153,-9,0,-1590
      ,line,,9999,Rounding difference,rounding,0,0,0,-2,-2
      ,total,,,,,0,2,0,-2,0
      Tokyo,line,Assets,1000,Cash,closing,295,96,-10,0,381
      Tokyo,line,Assets,1200,Loans,closing,1899,73,-54,0,1918
      Tokyo,line,Assets,1500,Premises,historical,201,0,0,0,201
      Tokyo,total,Assets,,,,2395,169,-64,0,2500
      Tokyo,line,Liabilities,2000,Deposits,closing,-1708,-31,48,0,-1691
      Tokyo,total,Liabilities,,,,-1708,-31,48,0,-1691
      Tokyo,line,Equity,3000,Branch capital,historical,-802,-120,0,0,-922
      Tokyo,line,Equity > Profit,4000,Interest income,average,-28,-28,0,0,-56
      Tokyo,line,Equity > Profit,5000,Staff costs,average,0,12,0,0,12
      Tokyo,total,Equity > Profit,,,,-28,-16,0,0,-44
      Tokyo,line,Equity,3900,Translation reserve,reserve,143,0,15,0,158
      Tokyo,total,Equity,,,,-687,-136,15,0,-808
      Tokyo,line,,9999,Rounding difference,rounding,0,0,0,-1,-1
      Tokyo,total,,,,,0,2,-1,-1,0
      Kuwait,line,Assets,1000,Cash,closing,270,-24,8,0,254
      Kuwait,line,Assets,1200,Loans,closing,1896,105,64,0,2065
      Kuwait,total,Assets,,,,2166,81,72,0,2319
      Kuwait,line,Liabilities,2000,Deposits,closing,-1426,-64,-48,1,-1537
      Kuwait,total,Liabilities,,,,-1426,-64,-48,1,-1537
      Kuwait,line,Equity,3000,Branch capital,historical,-680,0,0,0,-680
      Kuwait,line,Equity > Profit,4000,Interest income,average,0,-29,0,0,-29
      Kuwait,line,Equity > Profit,5000,Staff costs,average,0,12,0,0,12
      Kuwait,total,Equity > Profit,,,,0,-17,0,0,-17
      Kuwait,line,Equity,3900,Translation reserve,reserve,-61,0,-24,0,-85
      Kuwait,total,Equity,,,,-741,-17,-24,0,-782
      Kuwait,line,,9999,Rounding difference,rounding,1,0,0,-1,0
      Kuwait,total,,,,,0,0,0,0,0
      """
    expect report_rows("{start_next} --scale thousands", "EUR thousands")
      == expected.lines().map(row => Text(row))
  })
}

// Two branches that keep euros, and have the same figures.
fn with_paris_and_rome(scene: fn()) {
  opening: [Text] = [
    "Paris,1000,1250.00,", "Paris,1200,400.00,", "Paris,2000,-1650.00,",
    "Rome,1000,1250.00,", "Rome,1200,400.00,", "Rome,2000,-1650.00,",
  ]
  movements: [Text] = [
    "Paris,1000,300.00,", "Paris,2000,-300.00,", "Rome,1000,300.00,", "Rome,2000,-300.00,",
  ]
  with_figures(["Paris,EUR,2026-Q4", "Rome,EUR,2026-Q4"], opening, movements, () => {
    change("lines.csv", "1500,Premises,Assets,historical", "1200,Loans,Assets,closing")
    scene()
  })
}

test "the scaled group has its own rounding column and rounding line" with scenarios {
  with_paris_and_rome(() => {
    expect run_command("in --into EUR --scale thousands")
      == CommandResult { stdout: two_branches_text }
  })
}

// The example, and the folder `next` that it starts, with that period's rates.
fn with_next_started(scene: fn()) {
  with_example(() => {
    add_rows("rates.csv", [
      "closing,2027-03-31,EUR,JPY,168.09",
      "closing,2027-03-31,KWD,USD,3.2581",
      "closing,2027-03-31,EUR,USD,1.0652",
    ])
    expect run_command(start_next).exit_code == 0
    scene()
  })
}

const how_to_restate = "to restate on purpose, carried.csv must be corrected or deleted"
const other_direction = "closing,2026-12-31,JPY,EUR,0.00595"

test "a line whose rule has changed can't open at another value" with scenarios {
  with_next_started(() => {
    change("lines.csv", "Premises,Assets,historical", "Premises,Assets,closing", folder: "next")
    expect run_command("next --into EUR") == refusal([
      "Tokyo: line 1500 opens at 148729.85 EUR, but 200513.31 EUR was carried",
      how_to_restate,
    ])
  })
}

test "the other direction of an old rate can't move the opening values" with scenarios {
  with_next_started(() => {
    add_rows("rates.csv", [other_direction], folder: "next")
    expect run_command("next --into EUR") == refusal([
      "Tokyo: line 1000 opens at 381542.09 EUR, but 381490.40 EUR was carried",
      "Tokyo: line 1200 opens at 1918280.00 EUR, but 1918020.11 EUR was carried",
      "Tokyo: line 2000 opens at -1691189.49 EUR, but -1690960.36 EUR was carried",
      how_to_restate,
    ])
  })
}

test "last quarter's opening figures don't pass for this one's" with scenarios {
  with_next_started(() => {
    write_file("next/opening.csv", contents_of("opening.csv"))
    expect run_command("next --into EUR") == refusal([
      "Tokyo: line 1000 opens at 287050.39 EUR, but 381490.40 EUR was carried",
      "Tokyo: line 1200 opens at 1846629.78 EUR, but 1918020.11 EUR was carried",
      "Tokyo: line 2000 opens at -1660599.38 EUR, but -1690960.36 EUR was carried",
      "Tokyo: line 3000 opens at -802053.26 EUR, but -922498.91 EUR was carried",
      "Tokyo: line 4000 opens at -27924.57 EUR, but -56422.81 EUR was carried",
      "Kuwait: line 1000 opens at 279105.19 EUR, but 254267.21 EUR was carried",
      "Kuwait: line 1200 opens at 1957551.63 EUR, but 2064605.24 EUR was carried",
      "Kuwait: line 2000 opens at -1471988.22 EUR, but -1537444.61 EUR was carried",
      "Tokyo: line 5000 opens at 0.00 EUR, but 11735.53 EUR was carried",
      "Kuwait: line 4000 opens at 0.00 EUR, but -28850.22 EUR was carried",
      "Kuwait: line 5000 opens at 0.00 EUR, but 12391.31 EUR was carried",
      how_to_restate,
    ])
  })
}

test "a cent that was carried can't vanish with its branch, at any scale" with scenarios {
  with_paris_and_rome(() => {
    write_file("in/carried.csv", "branch,line,currency,value\n")
    add_rows("carried.csv", [
      "Paris,1000,EUR,1250.00", "Paris,1200,EUR,400.00", "Paris,2000,EUR,-1650.00",
      "Rome,1000,EUR,1250.00", "Rome,1200,EUR,400.00", "Rome,2000,EUR,-1650.00",
      "Lisbon,1000,EUR,0.01", "Lisbon,2000,EUR,-0.01",
    ])
    expect run_command("in --into EUR{each("", " --scale millions")}") == refusal([
      "Lisbon: line 1000 opens at 0.00 EUR, but 0.01 EUR was carried",
      "Lisbon: line 2000 opens at 0.00 EUR, but -0.01 EUR was carried",
      how_to_restate,
    ])
  })
}

test "openings may be restated by correcting carried.csv, or by deleting it" with scenarios {
  with_next_started(() => {
    add_rows("rates.csv", [other_direction], folder: "next")
    if each(true, false) {
      change("carried.csv", "381490.40", "381542.09", folder: "next")
      change("carried.csv", "1918020.11", "1918280.00", folder: "next")
      change("carried.csv", "-1690960.36", "-1691189.49", folder: "next")
      add_rows("carried.csv", ["Tokyo,1000,USD,1.00"], folder: "next")
    } else {
      main_host().run_function(() => io.remove("next/carried.csv") catch _ { panic("it's there") })
    }

    expected = """
      ,line,Assets,1000,Cash,closing,635809.30,0.00,-51.69,0.00,635757.61
      ,line,Assets,1200,Loans,closing,3982885.24,0.00,-259.89,0.00,3982625.35
      ,line,Assets,1500,Premises,historical,200513.31,0.00,0.00,0.00,200513.31
      ,total,Assets,,,,4819207.85,0.00,-311.58,0.00,4818896.27
      ,line,Liabilities,2000,Deposits,closing,-3228634.10,0.00,229.13,0.00,-3228404.97
      ,total,Liabilities,,,,-3228634.10,0.00,229.13,0.00,-3228404.97
      ,line,Equity,3000,Branch capital,historical,-1602355.76,0.00,0.00,0.00,-1602355.76
      ,line,Equity > Profit,4000,Interest income,average,-85273.03,0.00,0.00,0.00,-85273.03
      ,line,Equity > Profit,5000,Staff costs,average,24126.84,0.00,0.00,0.00,24126.84
      ,total,Equity > Profit,,,,-61146.19,0.00,0.00,0.00,-61146.19
      ,line,Equity,3900,Translation reserve,reserve,72928.19,0.00,82.46,0.00,73010.65
      ,total,Equity,,,,-1590573.76,0.00,82.46,0.00,-1590491.30
      ,line,,9999,Rounding difference,rounding,0.01,0.00,0.00,-0.01,0.00
      ,total,,,,,0.00,0.00,0.01,-0.01,0.00
      Tokyo,line,Assets,1000,Cash,closing,381542.09,0.00,-51.69,0.00,381490.40
      Tokyo,line,Assets,1200,Loans,closing,1918280.00,0.00,-259.89,0.00,1918020.11
      Tokyo,line,Assets,1500,Premises,historical,200513.31,0.00,0.00,0.00,200513.31
      Tokyo,total,Assets,,,,2500335.40,0.00,-311.58,0.00,2500023.82
      Tokyo,line,Liabilities,2000,Deposits,closing,-1691189.49,0.00,229.13,0.00,-1690960.36
      Tokyo,total,Liabilities,,,,-1691189.49,0.00,229.13,0.00,-1690960.36
      Tokyo,line,Equity,3000,Branch capital,historical,-922498.91,0.00,0.00,0.00,-922498.91
      Tokyo,line,Equity > Profit,4000,Interest income,average,-56422.81,0.00,0.00,0.00,-56422.81
      Tokyo,line,Equity > Profit,5000,Staff costs,average,11735.53,0.00,0.00,0.00,11735.53
      Tokyo,total,Equity > Profit,,,,-44687.28,0.00,0.00,0.00,-44687.28
      Tokyo,line,Equity,3900,Translation reserve,reserve,158040.27,0.00,82.46,0.00,158122.73
      Tokyo,total,Equity,,,,-809145.92,0.00,82.46,0.00,-809063.46
      Tokyo,line,,9999,Rounding difference,rounding,0.01,0.00,0.00,-0.01,0.00
      Tokyo,total,,,,,0.00,0.00,0.01,-0.01,0.00
      Kuwait,line,Assets,1000,Cash,closing,254267.21,0.00,0.00,0.00,254267.21
      Kuwait,line,Assets,1200,Loans,closing,2064605.24,0.00,0.00,0.00,2064605.24
      Kuwait,total,Assets,,,,2318872.45,0.00,0.00,0.00,2318872.45
      Kuwait,line,Liabilities,2000,Deposits,closing,-1537444.61,0.00,0.00,0.00,-1537444.61
      Kuwait,total,Liabilities,,,,-1537444.61,0.00,0.00,0.00,-1537444.61
      Kuwait,line,Equity,3000,Branch capital,historical,-679856.85,0.00,0.00,0.00,-679856.85
      Kuwait,line,Equity > Profit,4000,Interest income,average,-28850.22,0.00,0.00,0.00,-28850.22
      Kuwait,line,Equity > Profit,5000,Staff costs,average,12391.31,0.00,0.00,0.00,12391.31
      Kuwait,total,Equity > Profit,,,,-16458.91,0.00,0.00,0.00,-16458.91
      Kuwait,line,Equity,3900,Translation reserve,reserve,-85112.08,0.00,0.00,0.00,-85112.08
      Kuwait,total,Equity,,,,-781427.84,0.00,0.00,0.00,-781427.84
      Kuwait,line,,9999,Rounding difference,rounding,0.00,0.00,0.00,0.00,0.00
      Kuwait,total,,,,,0.00,0.00,0.00,0.00,0.00
      """
    expect report_rows("next --into EUR", "EUR") == expected.lines().map(row => Text(row))
  })
}

test "a moved opening is listed after value that's left, and before a wrong --next" with scenarios {
  with_next_started(() => {
    change("carried.csv", "200513.31", "200513.30", folder: "next")
    wrong_next = "next --into EUR --next 2028 --to later"
    expect run_in_vain(wrong_next) == refusal([
      "Tokyo: line 1500 opens at 200513.31 EUR, but 200513.30 EUR was carried",
      how_to_restate,
    ])

    sale: [Text] = ["Tokyo,1500,-25000000,2026-11-16", "Tokyo,3000,25000000,2026-11-16"]
    add_rows("movements.csv", sale, folder: "next")
    expect run_in_vain(wrong_next)
      == refusal(["Tokyo: line 1500 closes with no JPY, but 49956.25 EUR is left: {needs_day}"])
  })
}

test "in another currency nothing is compared, and only that one is carried on" with scenarios {
  with_paris_and_rome(() => {
    write_file("in/carried.csv", "branch,line,currency,value\nParis,1000,EUR,1.00\n")
    expect run_command("in --into JPY --next 2027-Q1 --to next").exit_code == 0
    expect read_file("next/carried.csv")?.lines() == [
      "branch,line,currency,value",
      "Paris,1000,JPY,263500", "Paris,1200,JPY,68000", "Paris,2000,JPY,-331500",
      "Rome,1000,JPY,263500", "Rome,1200,JPY,68000", "Rome,2000,JPY,-331500",
    ]
  })
}

test "a carried.csv that can't be read isn't taken for a missing one" with scenarios {
  with_example(() => {
    write_file(each("in/carried.csv", "in/carried.csv/inside"), [u8(0xff)])
    run = run_command("in --into EUR")
    expect (run.exit_code, run.stdout) == (2, "")
  })
}
