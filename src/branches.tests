import ./helpers { problems_of }

const two_branches = "Tokyo,JPY,2026-Q4\nKuwait,KWD,2026-10-01..2026-12-31\n"
const balanced = "Tokyo,cash,100,\nTokyo,loan,-100,\nKuwait,cash,1.005,\nKuwait,loan,-1.005,\n"

fn short_chart() -> Chart {
  chart.read(
    "line,name,heading,rule\ncash,,,closing\nloan,,,closing\nfx,,,reserve\nodd,,,rounding\n"
  )
}

fn sent_by(listed: Str) -> Branches {
  currency_table = currencies.read("currency,decimals,via\nJPY,0,\nKWD,3,\n")
  read("branch,currency,period\n" + listed, currency_table)
}

fn statements(listed: Str, opening: Str, movements: Str) -> List<Statement> {
  chart = short_chart()
  var sent = sent_by(listed)
  sent.read_figures(:opening, "branch,line,amount,when\n" + opening, chart)
  sent.read_figures(:movement, "branch,line,amount,when\n" + movements, chart)
  sent.into_statements()
}

fn problems(listed: Str, opening: Str, movements: Str) -> List<Text> {
  problems_of(() => _ = statements(listed, opening, movements))
}

test "each branch gets its own figures" {
  found = statements(two_branches, balanced, "Tokyo,cash,7,\nTokyo,cash,-7,2026-11\n")
  expect found.map(one => "{one.branch} {one.figures.map(figure => "{figure.units}").join(" ")}")
    == ["Tokyo 100 -100 7 -7", "Kuwait 1005 -1005"]
}

test "a statement that's out by one unit is refused" {
  expect problems(two_branches, balanced + "Kuwait,cash,0.001,\n", "Tokyo,loan,-1,\n") == [
    "Tokyo: the movements don't balance: credits exceed debits by 1 JPY",
    "Kuwait: the opening figures don't balance: debits exceed credits by 0.001 KWD",
  ]
}

test "a movement can't make up for the opening figures" {
  expect problems(two_branches, balanced + "Tokyo,cash,5,\n", "Tokyo,cash,-5,\n") == [
    "Tokyo: the opening figures don't balance: debits exceed credits by 5 JPY",
    "Tokyo: the movements don't balance: credits exceed debits by 5 JPY",
  ]
}

test "a branch that sent nothing isn't left out quietly" {
  expect problems(two_branches + "Osaka,JPY,2026-Q4\n", balanced, "")
    == ["Osaka: the statement has no figures"]
}

test "bad branches are refused" {
  expect problems("", "", "") == ["branches.csv: no branch is listed"]
  expect problems(two_branches + "Tokyo,JPY,2026-Q4\nOslo,NOK,2026-Q4\nOsaka,JPY,2026-Q3\n", "", "")
    == [
      "branches.csv:4: Tokyo is listed twice",
      "branches.csv:5: NOK isn't in currencies.csv",
      "branches.csv:6: Osaka reports 2026-Q3, but the first branch reports 2026-Q4",
    ]
}

test "branches are only combined if their periods have just the same days" {
  periods: [Str] = ["2026", "2026-Q4", "2026-10", "2026-12", "2026-12-31", "2025-Q4"]
  first = periods[each(0..periods.size)]
  second = periods[each(0..periods.size)]
  found = problems("Tokyo,JPY,{first}\nKuwait,KWD,{second}\n", balanced, "")
  if first == second {
    expect found.is_empty()
  } else {
    expect found
      == ["branches.csv:3: Kuwait reports {second}, but the first branch reports {first}"]
  }
}

test "bad figures are refused" {
  rows = "Oslo,cash,1,\nTokyo,gold,1,\nTokyo,fx,1,\nTokyo,cash,1.5,\nTokyo,cash,1,2027-01\n"
  expect problems(two_branches, balanced, rows) == [
    "movements.csv:2: Oslo isn't in branches.csv",
    "movements.csv:3: line gold isn't in lines.csv",
    "movements.csv:4: line fx is worked out by the translation, and takes no figures",
    `movements.csv:5: "1.5" isn't a plain amount in JPY, which has 0 decimal places`,
    "movements.csv:6: a movement dated 2027-01 isn't within 2026-Q4",
  ]
}

type CellPosition = Int where 0 <= it <= 5

fn with_ditto(row: Str, ditto: CellPosition?) -> Text {
  var cells = row.split(',').map(cell => Text(cell))
  if ditto is some(at) { cells[at] = "\"" }
  cells.join(",")
}

test "wherever ditto marks are, a file that's accepted has lost no row" (
  in_header: CellPosition?,
  in_rows: List<CellPosition?>,
  origin: Origin,
  is_crlf: Bool,
) {
  // Each row is a figure of zero, so no imbalance gives away that one was lost.
  rows = [with_ditto("memo,branch,line,amount,when,note", in_header)]
    + in_rows.map(ditto => with_ditto("x,Tokyo,cash,0,,x", ditto))
  text = rows.join(if is_crlf { "\r\n" } else { "\n" })

  var sent = sent_by(two_branches)
  sent.read_figures(origin, text, short_chart()) catch _ {
    expect text.contains("\"")
    return
  }

  expect sent.drafts["Tokyo"].figures.size == in_rows.size
}
