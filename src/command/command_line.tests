// The options that are rejected, and the exit codes for trouble outside the input.
import server/scenarios { CommandResult, run_command, start_command }
import ../main { run_in_vain, start_next, with_example }

test "a wrong command line, or a file that can't be read, exits with 2" with scenarios {
  with_example(() => {
    expect run_command("in").exit_code == 2
    expect run_command("in --into EUR --into USD").exit_code == 2
    expect run_command("x --into EUR") == CommandResult {
      exit_code: 2,
      stderr: "translate: \"x/currencies.csv\": no such file or folder\n",
    }

    expect run_command("--help").stdout.contains("usage")
  })
}

test "options that don't go together, or a bad period, exit with 2" with scenarios {
  options = each(
    "--next 2027-Q1",
    "--to next",
    "--next 2027-Q5 --to next",
    "--year-end",
    "--year-end --next 2027-Q1",
    "--year-end --to next",
  )
  with_example(() => {
    run = run_in_vain("in --into EUR {options}")
    expect (run.exit_code, run.stdout) == (2, "")
  })
}

test "any other scale, or none, exits with 2" with scenarios {
  option = each(
    "--scale hundreds",
    "--scale thousand",
    "--scale Millions",
    "--scale none",
    "--scale=",
    "--scale",
    "--scale --format csv",
    "--scale thousands --scale millions",
  )
  with_example(() => {
    run = run_in_vain("{start_next} {option}")
    expect (run.exit_code, run.stdout) == (2, "")
    expect run.stderr.contains("--scale")
  })
}

test "a report that couldn't be written exits with 3" with scenarios {
  with_example(() => {
    process = start_command("in --into EUR")
    process.close_output()
    expect process.wait_for_exit(1m) == 3
  })
}
