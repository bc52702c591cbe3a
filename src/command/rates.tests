// Rates that are missing, or that are given in both directions.
import server/scenarios { run_command }
import ../main { add_rows, branch_lines, change, refusal, with_example }
import ./groups { with_round_rates }

const must_agree = "multiplied together, they must be from 0.999 to 1.001"

test "rates of the wrong period get no report" with scenarios {
  with_example(() => {
    change("rates.csv", "average,2026-Q4,EUR", "average,2026-Q2,EUR")
    expect run_command("in --into EUR") == refusal([
      "Tokyo: rates.csv has no average 2026-Q4 rate from JPY to EUR",
      "Kuwait: rates.csv has no average 2026-Q4 rate from USD to EUR",
    ])
  })
}

test "a rate that's typed backwards beside the right one gets no report" with scenarios {
  with_example(() => {
    add_rows("rates.csv", ["closing,2026-12-31,JPY,EUR,168.09"])
    expect run_command("in --into EUR --format {each("text", "csv")}") == refusal([
      "rates.csv:16: the closing 2026-12-31 rate from JPY to EUR is 168.09, "
        + "but from EUR to JPY it's 168.09: {must_agree}",
    ])
  })
}

test "two directions that only just agree are accepted, and the branch's is used" with scenarios {
  with_round_rates(() => {
    add_rows("opening.csv", ["Tokyo,1000,1000000,", "Tokyo,3000,-1000000,2019-04-01"])
    add_rows("rates.csv", [
      "closing,2026-09-30,JPY,EUR,0.007992",
      "closing,2026-12-31,JPY,EUR,0.005005",
    ])
    expect branch_lines() == [
      "Tokyo 1000 7992.00 0.00 -2987.00 0.00 5005.00",
      "Tokyo 3000 -10000.00 0.00 0.00 0.00 -10000.00",
      "Tokyo 3900 2008.00 0.00 2987.00 0.00 4995.00",
      "Tokyo 9999 0.00 0.00 0.00 0.00 0.00",
    ]
  })
}

test "two directions that only just disagree are refused, needed or not" with scenarios {
  with_round_rates(() => {
    add_rows("opening.csv", ["Tokyo,1000,1000000,", "Tokyo,3000,-1000000,2019-04-01"])
    change("rates.csv", "rate\n", "rate\nhistorical,2019-04-01,JPY,EUR,0.00998999\n")
    add_rows("rates.csv", [
      "average,2026-Q4,EUR,USD,1.25",
      "average,2026-10-01..2026-12-31,USD,EUR,0.80080001",
    ])
    expect run_command("in --into EUR --format csv") == refusal([
      "rates.csv:3: the historical 2019-04-01 rate from EUR to JPY is 100, "
        + "but from JPY to EUR it's 0.00998999: {must_agree}",
      "rates.csv:10: the average 2026-Q4 rate from USD to EUR is 0.80080001, "
        + "but from EUR to USD it's 1.25: {must_agree}",
    ])
  })
}

test "neither yesterday's closing rate nor the day's historical rate stands in" with scenarios {
  with_example(() => {
    change("rates.csv", "closing,2026-12-31,KWD", "closing,2026-12-30,KWD")
    add_rows("rates.csv", ["historical,2026-12-31,KWD,USD,3.2581"])
    expect run_command("in --into EUR")
      == refusal(["Kuwait: rates.csv has no closing 2026-12-31 rate from KWD to USD"])
  })
}
