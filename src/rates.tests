import ./helpers { fraction, period_of, problems_of }
import ./model { written }

const header = "kind,when,from,to,rate\n"

fn closing(day: Str) -> Basis { :closing(period_of(day).last) }

// The rate as a fraction, or the rates that are missing.
fn rate(rows: Str, basis: Basis, route: List<Text>) -> Text {
  rate_table = read(header + rows) catch _ { panic("those are valid") }
  legs = rate_table.legs(basis, route) catch e {
    return e.keys.map(key => key.description()).join("; ")
  }

  fraction(product(legs))
}

fn problems(rows: Str) -> List<Text> { problems_of(() => _ = read(header + rows)) }

test "a rate is inverted only if its own direction isn't quoted" {
  day = closing("2026-12-31")
  opposite = "closing,2026-12-31,EUR,JPY,163\n"
  expect rate(opposite, day, ["JPY", "EUR"]) == "1/163"
  expect rate(opposite + "closing,2026-12-31,JPY,EUR,0.00613\n", day, ["JPY", "EUR"])
    == "613/100000"
}

test "a route's rates are multiplied, and a direct rate doesn't cut it short" {
  rows = "average,2026,KWD,USD,3.25\naverage,2026,EUR,USD,1.1\naverage,2026,KWD,EUR,3\n"
  expect rate(rows, :average(period_of("2026")), ["KWD", "USD", "EUR"]) == "3250/1100"
}

test "the reporting currency needs no rate" {
  expect rate("", closing("2026-12-31"), ["EUR"]) == "1/1"
}

test "a rate of another day or kind never stands in" {
  other =
    each("closing,2026-12-30", "closing,2027-01-01", "historical,2026-12-31", "average,2026-12-31")
  expect rate("{other},JPY,EUR,0.006\n", closing("2026-12-31"), ["JPY", "EUR"])
    == "closing 2026-12-31 rate from JPY to EUR"
}

test "the average of an overlapping period never stands in" {
  other = each("2026", "2026-12", "2026-Q3", "2025-Q4", "2026-10-01..2026-12-30")
  expect rate("average,{other},JPY,EUR,0.006\n", :average(period_of("2026-Q4")), ["JPY", "EUR"])
    == "average 2026-Q4 rate from JPY to EUR"
}

test "each step of a route needs its own rate for the day" {
  rows = "closing,2026-12-31,KWD,USD,3.25\nclosing,2026-09-30,USD,EUR,0.9\n"
  expect rate(rows, closing("2026-12-31"), ["KWD", "USD", "EUR"])
    == "closing 2026-12-31 rate from USD to EUR"
}

test "bad rates are refused" {
  rows = """
    average,2026-Q4,JPY,EUR,0.006
    average,2026-10-01..2026-12-31,JPY,EUR,0.007
    closing,2026-Q4,JPY,EUR,0.006
    spot,2026-12-31,JPY,EUR,0.006
    closing,2026-12-31,EUR,EUR,1
    closing,2026-12-31,JPY,EUR,0
    closing,31/12/2026,JPY,EUR,1
    """
  expect problems(rows) == [
    "rates.csv:3: the average 2026-Q4 rate from JPY to EUR is given twice",
    "rates.csv:4: a closing rate is for one day, such as 2026-12-31",
    "rates.csv:5: the kind must be closing, average or historical",
    "rates.csv:6: a rate needs two different currencies",
    `rates.csv:7: "0" isn't a plain number above zero`,
    `rates.csv:8: "31/12/2026" isn't a period such as `
      + "2026, 2026-Q4, 2026-12, 2026-12-31 or 2026-04-01..2027-03-31",
  ]
}

test "a rate for a longer period never stands in for a day's" {
  kind = each("closing", "historical")
  when = each("2026", "2026-12", "2026-12-30..2026-12-31", "2025-12-31..2026-12-31")
  expect problems("{kind},{when},JPY,EUR,0.006\n")
    == ["rates.csv:2: a {kind} rate is for one day, such as 2026-12-31"]
}

// A row of a table with two kinds of rate and three currencies. Its rate is close to 1, so that two
// directions often agree and often don't.
data Sample { is_average: Bool, is_spelled_out: Bool, pair: Pair, ten_thousandths: NearOne }
type NearOne = Int where 9985 <= it <= 10_015

table Pair | source: Str | target: Str {
  eur_usd  | "EUR"       | "USD"
  usd_eur  | "USD"       | "EUR"
  usd_chf  | "USD"       | "CHF"
  chf_usd  | "CHF"       | "USD"
}

fn Sample.row(self) -> Text {
  kind = if @is_average { "average" } else { "closing" }
  when = if @is_spelled_out { "2026-12-31..2026-12-31" } else { "2026-12-31" }
  "{kind},{when},{@pair.source},{@pair.target},{written(@ten_thousandths, 4)}\n"
}

test "a row is bad just when it repeats or contradicts an earlier one" (samples: List<Sample>) {
  var bad_places = List<Text>()
  for at, this in samples {
    earlier = samples[..at].filter(that => that.is_average == this.is_average)
    opposite = earlier.first_where(
      that => (that.pair.source, that.pair.target) == (this.pair.target, this.pair.source)
    )
    contradicts = opposite is some(that)
      and not (99_900_000 <= this.ten_thousandths * that.ten_thousandths <= 100_100_000)
    if contradicts or earlier.any(that => that.pair == this.pair) {
      bad_places.push("rates.csv:{at + 2}:")
    }
  }

  found = problems(samples.map(sample => sample.row()).join(""))
  expect found.map(problem => Text(problem.cut(' ').0)) == bad_places
}
