// The folder that --next writes, and the runs that mustn't write one.
import server/scenarios { CommandResult, main_host, read_file, run_command, write_file }
import ../main {
  add_rows, change, example, names_in, refusal, run_in_vain, start_next, with_example,
}

const next_text: Str = embed "../../test/example_next.txt"

const rates_of_next: [Text] = [
  "closing,2027-03-31,EUR,JPY,170.25",
  "closing,2027-03-31,KWD,USD,3.2602",
  "closing,2027-03-31,EUR,USD,1.0714",
]

test "the next period is started, and the report is the same as without it" with scenarios {
  format = each("text", "csv")
  with_example(() => {
    add_rows("rates.csv", rates_of_next)
    expect run_command("{start_next} --format {format}")
      == run_command("in --into EUR --format {format}")
    expect run_command("next --into EUR") == CommandResult { stdout: next_text }
  })
}

test "the new folder needs no new rate, and has exact copies of three files" with scenarios {
  with_example(() => {
    change("currencies.csv", "currency", "\u{feff}Currency")
    change("rates.csv", "\n", ",\r\n")
    change("lines.csv", "Cash", " Trésorerie ")
    before = example.map(((name, _)) => read_file("in/{name}"))
    expect run_command(start_next).exit_code == 0
    expect example.map(((name, _)) => read_file("in/{name}")) == before
    expect names_in("next") == (names_in("in") + ["carried.csv"]).sorted()
    for name in ["currencies.csv", "rates.csv", "lines.csv"] {
      expect read_file("next/{name}") == read_file("in/{name}")
    }

    expect read_file("next/branches.csv")
      == "branch,currency,period\nTokyo,JPY,2027-Q1\nKuwait,KWD,2027-Q1\n"
    expect read_file("next/movements.csv") == "branch,line,amount,when\n"
    expect run_command("next --into EUR") == refusal([
      "Tokyo: rates.csv has no closing 2027-03-31 rate from JPY to EUR",
      "Kuwait: rates.csv has no closing 2027-03-31 rate from KWD to USD",
      "Kuwait: rates.csv has no closing 2027-03-31 rate from USD to EUR",
    ])
  })
}

test "nothing that exists is written over" with scenarios {
  with_example(() => {
    expect run_command(start_next).exit_code == 0
    write_file("next/movements.csv", "mine")
    taken = each("next", "next/movements.csv", "in")
    expect run_in_vain("in --into EUR --next 2027-Q1 --to {taken}")
      == CommandResult { exit_code: 2, stderr: "translate: {taken} already exists\n" }
    expect read_file("next/movements.csv") == "mine"
  })
}

test "a next period that leaves a gap is refused, and creates nothing" with scenarios {
  with_example(() => {
    expect run_in_vain("in --into EUR --next 2027-Q2 --to next") == refusal([
      "the period after 2026-Q4 has to begin on 2027-01-01, but 2027-Q2 begins on 2027-04-01",
    ])
  })
}

test "what refuses a report refuses the next period too, and creates nothing" with scenarios {
  rows = each(
    "Tokyo,1001,0,",
    "Tokyo,1000,1,",
    "Tokyo,1500,0,2026-12-01",
    "Tokyo,1500,-25000000,2026-11-16\nTokyo,1000,25000000,",
  )
  with_example(() => {
    add_rows("movements.csv", [rows])
    run = run_in_vain(start_next)
    expect run.exit_code == 1
    expect run == run_command("in --into EUR")
  })
}

test "a new folder that can't be written exits with 3, and gets no report" with scenarios {
  with_example(() => {
    main_host().edit_disk((edit disk) => { disk.free_bytes = each(0, 100, 1000) })
    run = run_in_vain(start_next)
    expect (run.exit_code, run.stdout) == (3, "")
  })
}

test "the new folder is whole or missing, whenever the run is cut short" with scenarios {
  with_example(() => {
    add_rows("rates.csv", rates_of_next)
    scenarios.check_all_or_nothing(start_next, reads: ["next --into EUR"])
  })
}

test "two runs that name the same new folder don't mix their files" with scenarios {
  with_example(() => {
    scenarios.check_concurrent(start_next, "in --into EUR --next 2027 --to next", busy: ["busy"])
  })
}
