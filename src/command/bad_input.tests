// Rows that are bad, and statements that don't balance.
import server/scenarios { run_command, write_file }
import ../main { add_rows, change, contents_of, refusal, with_example }

const periods = "2026, 2026-Q4, 2026-12, 2026-12-31 or 2026-04-01..2027-03-31"

const broken_cell = "a cell of an extra column has a line break: "
  + "write each note on one line, and use no \" as a ditto mark"

test "a statement that doesn't balance gets no report" with scenarios {
  with_example(() => {
    change("opening.csv", "91250.375", "91250.376")
    expect run_command("in --into EUR")
      == refusal(["Kuwait: the opening figures don't balance: debits exceed credits by 0.001 KWD"])
  })
}

test "a bad row in any file gets no report, though the other rows would make one" with scenarios {
  (name, row, problem) = each(
    ("currencies.csv", "EUR,0,", "EUR is listed twice"),
    (
      "rates.csv",
      "closing,2026-12-31,EUR,JPY,1",
      "the closing 2026-12-31 rate from EUR to JPY is given twice",
    ),
    (
      "rates.csv",
      "historical,2019-04-01,EUR,JPY,1",
      "the historical 2019-04-01 rate from EUR to JPY is given twice",
    ),
    ("lines.csv", "1000,Cash,Assets,average", "line 1000 is listed twice"),
    ("branches.csv", "Tokyo,KWD,2026-Q4", "Tokyo is listed twice"),
    ("opening.csv", "Osaka,1000,5,", "Osaka isn't in branches.csv"),
    (
      "opening.csv",
      "Tokyo,9999,0,",
      "line 9999 is worked out by the translation, and takes no figures",
    ),
    ("movements.csv", "Tokyo,1001,5,", "line 1001 isn't in lines.csv"),
    ("movements.csv", "Tokyo,1000,0,01/11/2025", `"01/11/2025" isn't a period such as ` + periods),
  )

  with_example(() => {
    // The row is there three times, and each is listed.
    last = contents_of(name).count("\n")
    add_rows(name, [row, row, row])
    expect run_command("in --into EUR --format {each("text", "csv")}")
      == refusal([1, 2, 3].map(count => "{name}:{last + count}: {problem}"))
  })
}

test "an unquoted thousands separator can't cut an amount short" with scenarios {
  with_example(() => {
    change("movements.csv", "Tokyo,5000,1940000,", "Tokyo,5000,1,940,000,")
    expect run_command("in --into EUR")
      == refusal(["movements.csv:7: a row has a different number of cells than the header"])
  })
}

test "a row that isn't valid CSV doesn't hide the bad rows after it" with scenarios {
  with_example(() => {
    change("movements.csv", "Tokyo,1200,12000000,", "Tokyo,1200,12,000,000,")
    change("movements.csv", "Tokyo,5000,1940000,", "Tokyo,5000,1940000\",")
    change("movements.csv", "Kuwait,1200,35000.000,", "Kuwait,1200,35000.000")
    change("movements.csv", "Kuwait,5000", "Kuwait,5001")
    expect run_command("in --into EUR") == refusal([
      "movements.csv:3: a row has a different number of cells than the header",
      "movements.csv:7: an unquoted cell contains a quote",
      "movements.csv:9: a row has a different number of cells than the header",
      "movements.csv:12: line 5001 isn't in lines.csv",
    ])
  })
}

test "ditto marks in an extra column can't swallow the rows between them" with scenarios {
  with_example(() => {
    write_file("in/movements.csv", "branch,line,amount,when,note\n")
    add_rows("movements.csv", [
      "Tokyo,1000,5000000,,interest",
      "Tokyo,4000,-5000000,,\"",
      "Tokyo,1000,7000000,,interest",
      "Tokyo,4000,-7000000,,\"",
    ])
    expect run_command("in --into EUR") == refusal(["movements.csv:3: {broken_cell}"])
  })
}

test "opening figures and movements that are out by opposite amounts get no report" with scenarios {
  with_example(() => {
    change("opening.csv", "91250.375", "91250.376")
    change("movements.csv", "-8120.505", "-8120.506")
    expect run_command("in --into EUR") == refusal([
      "Kuwait: the opening figures don't balance: debits exceed credits by 0.001 KWD",
      "Kuwait: the movements don't balance: credits exceed debits by 0.001 KWD",
    ])
  })
}
