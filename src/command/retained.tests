// The retained line, and --year-end, which moves the profit to it.
import server/scenarios { read_file, run_command, write_file }
import ../main { add_rows, branch_lines, change, refusal, run_in_vain, start_next, with_example }
import ./groups { with_lira, with_rounding_first }

const end_year = "in --into EUR --next 2027 --to next --year-end"

test "the retained line has no exchange movement" with scenarios {
  with_lira(() => {
    expect branch_lines() == [
      "Istanbul 1000 1100000.00 1755555.56 -395555.56 0.01 2460000.01",
      "Istanbul 3000 -1000000.00 0.00 0.00 0.00 -1000000.00",
      "Istanbul 3100 -1000000.00 250000.00 0.00 0.00 -750000.00",
      "Istanbul 4000 0.00 -3000000.00 0.00 0.00 -3000000.00",
      "Istanbul 5000 0.00 1000000.00 0.00 0.00 1000000.00",
      "Istanbul 3900 900000.00 0.00 390000.00 0.00 1290000.00",
      "Istanbul 9999 0.00 0.00 0.00 -0.01 -0.01",
      "Izmir 1000 110000.00 -80000.00 -14000.00 0.00 16000.00",
      "Izmir 3000 -100000.00 0.00 0.00 0.00 -100000.00",
      "Izmir 3100 -100000.00 0.00 0.00 0.00 -100000.00",
      "Izmir 5000 0.00 80000.00 0.00 0.00 80000.00",
      "Izmir 3900 90000.00 0.00 14000.00 0.00 104000.00",
      "Izmir 9999 0.00 0.00 0.00 0.00 0.00",
    ]
  })
}

test "a bare date on the retained line is a bad row" with scenarios {
  with_lira(() => {
    change("opening.csv", "-36000000.00,average 2025", "-36000000.00,2025")
    expect run_command("in --into EUR") == refusal([
      "opening.csv:4: a figure on the retained line needs its rate, "
        + "such as average 2025 or historical 2026-11-16",
    ])
  })
}

test "the retained line may be empty and still have value" with scenarios {
  with_lira(() => {
    add_rows("movements.csv", ["Izmir,3100,3600000,average 2026", "Izmir,1000,-3600000,"])
    expect branch_lines().has("Izmir 3100 -100000.00 80000.00 0.00 0.00 -20000.00")
  })
}

test "the year's profit goes to the retained line, and keeps its value" with scenarios {
  with_lira(() => {
    expect run_command("{end_year} --format csv") == run_command("in --into EUR --format csv")
    expect branch_lines("next") == [
      "Istanbul 1000 2460000.01 0.00 -223636.36 -0.01 2236363.64",
      "Istanbul 3000 -1000000.00 0.00 0.00 0.00 -1000000.00",
      "Istanbul 3100 -2750000.01 0.00 0.00 0.00 -2750000.01",
      "Istanbul 3900 1290000.00 0.00 223636.36 0.00 1513636.36",
      "Istanbul 9999 0.00 0.00 0.00 0.01 0.01",
      "Izmir 1000 16000.00 0.00 -1454.55 0.00 14545.45",
      "Izmir 3000 -100000.00 0.00 0.00 0.00 -100000.00",
      "Izmir 3100 -20000.00 0.00 0.00 0.00 -20000.00",
      "Izmir 3900 104000.00 0.00 1454.55 0.00 105454.55",
      "Izmir 9999 0.00 0.00 0.00 0.00 0.00",
    ]
  })
}

test "profit joins the retained rows at its rate, before zeros are left out" with scenarios {
  with_lira(() => {
    add_rows("opening.csv", ["Izmir,5000,3600000,2025", "Izmir,1000,-3600000,"])
    expect run_command(end_year).exit_code == 0
    expect read_file("next/opening.csv")?.lines() == [
      "branch,line,amount,when",
      "Istanbul,1000,123000000.30,",
      "Istanbul,3000,-8000000.00,2020-01-02",
      "Istanbul,3100,-36000000.00,average 2025",
      "Istanbul,3100,-90000000.30,average 2026",
      "Istanbul,3100,11000000.00,historical 2026-05-15",
      "Izmir,1000,-2800000.00,",
      "Izmir,3000,-800000.00,2020-01-02",
      "Izmir,3100,3600000.00,average 2026",
    ]
  })
}

test "the retained line is carried with the year's profit, and rounded once" with scenarios {
  with_lira(() => {
    expect run_command(end_year).exit_code == 0
    expect read_file("next/carried.csv")?.lines() == [
      "branch,line,currency,value",
      "Istanbul,1000,EUR,2460000.01",
      "Istanbul,3000,EUR,-1000000.00",
      "Istanbul,3100,EUR,-2750000.01",
      "Izmir,1000,EUR,16000.00",
      "Izmir,3000,EUR,-100000.00",
      "Izmir,3100,EUR,-20000.00",
    ]
  })
}

test "a year can't be closed without a retained line" with scenarios {
  with_example(() => {
    change("lines.csv", "3100,Retained earnings,Equity,retained\n", "")
    expect run_in_vain("{start_next} --year-end")
      == refusal(["--year-end needs a line with the rule retained in lines.csv"])
  })
}

test "a retained movement may begin before the period, but can't end after it" with scenarios {
  with_rounding_first(() => {
    write_file("in/movements.csv", "branch,line,amount,when\n")
    add_rows("movements.csv", [
      "Rome,3100,100.00,average 2026",
      "Rome,3100,100.00,historical 2027-01-01",
      "Rome,1000,-200.00,",
    ])
    expect run_command("in --into EUR")
      == refusal(["movements.csv:3: a movement at historical 2027-01-01 ends after 2026-Q4"])
  })
}
