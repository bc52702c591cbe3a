import ./helpers { problems_of, shown }
import ./packs { pack_of }

// One branch, called B, reports 2026-Q4.
fn branch_in(currency: Str, quotes: [Text], opening: [Text], movements: [Text]) -> Pack {
  pack_of(
    currencies: ["EUR,2,", "USD,2,", "JPY,0,", "KWD,3,JPY"],
    rates: quotes,
    lines: [
      "cash,,,closing",
      "loans,,,closing",
      "capital,,,historical",
      "fees,,,average",
      "fx,,,reserve",
      "odd,,,rounding",
    ],
    branches: ["B,{currency},2026-Q4"],
    opening: opening.map(row => "B,{row}"),
    movements: movements.map(row => "B,{row}"),
  )
}

fn values(input: Pack, into: Str) -> List<Text> {
  group = input.translate(into)
  group.branches[0].values.map(
    value => "{group.chart.lines[value.line].code} {shown(value.bridge)}"
  )
}

fn steady(pair_and_rate: Str) -> List<Text> {
  ["closing,2026-09-30", "average,2026-Q4", "closing,2026-12-31"].map(
    basis => "{basis},{pair_and_rate}"
  )
}

const moving: [Text] = [
  "historical,2020-01-15,USD,EUR,0.5",
  "average,2026-Q3,USD,EUR,0.6",
  "closing,2026-09-30,USD,EUR,0.7",
  "average,2026-Q4,USD,EUR,0.8",
  "historical,2026-11-02,USD,EUR,0.85",
  "closing,2026-12-31,USD,EUR,0.9",
]

const brought_forward: [Text] = ["cash,110,", "capital,-100,2020-01-15", "fees,-10,2026-Q3"]
const posted: [Text] = ["cash,60,", "capital,-40,2026-11-02", "fees,-20,"]

test "each line follows its rule, and the reserve takes the difference" {
  expect values(branch_in("USD", moving, brought_forward, posted), "EUR") == [
    "cash 7700 4800 2800 0 15300",
    "capital -5000 -3400 0 0 -8400",
    "fees -600 -1600 0 0 -2200",
    "fx -2100 0 -2600 0 -4700",
    "odd 0 0 0 0 0",
  ]
}

test "without any one of its rates, a statement is refused" {
  var quotes = copy moving
  cells = quotes.remove(each(0..moving.size)).split(',').list()
  expect problems_of(() => _ = branch_in("USD", quotes, brought_forward, posted).translate("EUR"))
    == ["B: rates.csv has no {cells[0]} {cells[1]} rate from USD to EUR"]
}

test "every missing rate is listed" {
  expect problems_of(() => _ = branch_in("KWD", [], brought_forward, posted).translate("EUR")).size
    == 12
}

test "at a steady rate, what's left over is rounding and not the reserve" {
  input = branch_in("JPY", steady("JPY,EUR,0.004"), [], ["cash,1,", "loans,1,", "fees,-2,"])
  expect values(input, "EUR")
    == ["cash 0 0 0 0 0", "loans 0 0 0 0 0", "fees 0 -1 0 0 -1", "fx 0 0 0 0 0", "odd 0 0 0 1 1"]
}

test "nothing is rounded in an intermediate currency" {
  // 0.001 KWD is 0.4 JPY, which would round to nothing.
  quotes = steady("KWD,JPY,400") + steady("EUR,JPY,0.1")
  input = branch_in("KWD", quotes, ["cash,0.001,", "loans,-0.001,"], [])
  expect values(input, "EUR")[0] == "cash 400 0 0 0 400"
}

test "a statement in the reporting currency is unchanged, and needs no rates" {
  expect values(branch_in("KWD", [], brought_forward, posted), "KWD") == [
    "cash 110000 60000 0 0 170000",
    "capital -100000 -40000 0 0 -140000",
    "fees -10000 -20000 0 0 -30000",
    "fx 0 0 0 0 0",
    "odd 0 0 0 0 0",
  ]
}

test "the reporting currency has to be listed" {
  expect problems_of(() => _ = branch_in("USD", moving, brought_forward, posted).translate("CHF"))
    == ["the reporting currency CHF isn't in currencies.csv"]
}

test "codes are matched exactly, apart from any kind of space around them" {
  plain = branch_in("USD", moving, brought_forward, posted)
  spaced = Pack {
    ..plain,
    opening: plain.opening.replace("B,cash,110", "\u{a0}B,cash\u{3000}, 110"),
  }

  expect values(spaced, "EUR") == values(plain, "EUR")
  expect problems_of(() => _ = branch_in("usd", moving, brought_forward, posted).translate("EUR"))
    == ["branches.csv:2: usd isn't in currencies.csv"]
}
