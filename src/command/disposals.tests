// Value that's left on a historical line once it's empty in the branch's currency.
import server/scenarios { run_command }
import ../main { add_rows, branch_lines, change, needs_day, refusal, with_example }
import ./groups { with_round_rates }

test "premises that are sold at the rate of the day of the sale get no report" with scenarios {
  with_example(() => {
    add_rows("movements.csv", ["Tokyo,1500,-25000000,2026-11-16", "Tokyo,1000,25000000,"])
    expect run_command("in --into EUR --format {each("text", "csv")}")
      == refusal(["Tokyo: line 1500 closes with no JPY, but 49956.25 EUR is left: {needs_day}"])
  })
}

test "a cent that's left is refused, with no movements or though others cancel it" with scenarios {
  with_round_rates(() => {
    add_rows("branches.csv", ["Osaka,JPY,2026-Q4"])
    add_rows("rates.csv", ["historical,2020-01-06,EUR,JPY,160"])
    add_rows("opening.csv", [
      "Tokyo,1500,2,2019-04-01",
      "Tokyo,3000,-2,2019-04-01",
      "Osaka,3000,0,2019-04-01",
      "Osaka,1500,-2,2019-04-01",
      "Osaka,1500,2,2020-01-06",
    ])
    add_rows("movements.csv", ["Tokyo,1500,-2,2026-11-16", "Tokyo,1000,2,"])
    expect run_command("in --into EUR --format csv") == refusal([
      "Tokyo: line 1500 closes with no JPY, but 0.01 EUR is left: {needs_day}",
      "Osaka: line 1500 closes with no JPY, but -0.01 EUR is left: {needs_day}",
    ])
  })
}

test "value that's left isn't listed while any branch lacks a rate" with scenarios {
  with_example(() => {
    add_rows("movements.csv", ["Tokyo,1500,-25000000,2026-11-16", "Tokyo,1000,25000000,"])
    change("rates.csv", "average,2026-Q4,KWD", "average,2026-Q2,KWD")
    expect run_command("in --into EUR")
      == refusal(["Kuwait: rates.csv has no average 2026-Q4 rate from KWD to USD"])
  })
}

test "a disposal at its original rate, or one that leaves no cent, is accepted" with scenarios {
  with_round_rates(() => {
    add_rows("lines.csv", ["1600,Equipment,Assets,historical"])
    add_rows("opening.csv", [
      "Tokyo,1500,1000000,2019-04-01",
      "Tokyo,3000,-1000000,2019-04-01",
      "Tokyo,1600,1,2019-04-01",
      "Tokyo,3000,-1,2019-04-01",
    ])
    add_rows("movements.csv", [
      "Tokyo,1500,-1000000,2019-04-01",
      "Tokyo,1600,-1,2026-11-16",
      "Tokyo,1000,1000001,",
    ])
    expect branch_lines() == [
      "Tokyo 1000 0.00 6250.01 -1250.00 0.00 5000.01",
      "Tokyo 1500 10000.00 -10000.00 0.00 0.00 0.00",
      "Tokyo 1600 0.01 -0.01 0.00 0.00 0.00",
      "Tokyo 3000 -10000.01 0.00 0.00 0.00 -10000.01",
      "Tokyo 3900 0.00 0.00 5000.00 0.00 5000.00",
      "Tokyo 9999 0.00 0.00 0.00 0.00 0.00",
    ]
  })
}

test "a part disposal, an emptied average line and a sale in euros are accepted" with scenarios {
  with_round_rates(() => {
    add_rows("branches.csv", ["Paris,EUR,2026-Q4"])
    add_rows("opening.csv", [
      "Tokyo,1500,1000000,2019-04-01",
      "Tokyo,4000,-1000000,2026-Q3",
      "Paris,1500,500.00,2019-04-01",
      "Paris,3000,-500.00,2019-04-01",
    ])
    add_rows("movements.csv", [
      "Tokyo,1500,-800000,2026-11-16",
      "Tokyo,4000,1000000,",
      "Tokyo,1000,-200000,",
      "Paris,1500,-500.00,2026-11-16",
      "Paris,1000,500.00,",
    ])
    expect branch_lines() == [
      "Tokyo 1000 0.00 -1250.00 250.00 0.00 -1000.00",
      "Tokyo 1500 10000.00 -5000.00 0.00 0.00 5000.00",
      "Tokyo 4000 -8000.00 6250.00 0.00 0.00 -1750.00",
      "Tokyo 3900 -2000.00 0.00 -250.00 0.00 -2250.00",
      "Tokyo 9999 0.00 0.00 0.00 0.00 0.00",
      "Paris 1000 0.00 500.00 0.00 0.00 500.00",
      "Paris 1500 500.00 -500.00 0.00 0.00 0.00",
      "Paris 3000 -500.00 0.00 0.00 0.00 -500.00",
      "Paris 3900 0.00 0.00 0.00 0.00 0.00",
      "Paris 9999 0.00 0.00 0.00 0.00 0.00",
    ]
  })
}
