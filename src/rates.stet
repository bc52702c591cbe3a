// The rate tables. A rate is found by its exact kind and date, or not at all.
import time { Date }
import ./period { Period }
import ./ratio { Fraction, Ratio }
import ./sheet { BadRow, Row }

pub const file = "rates.csv"

// Which rate is meant.
pub type Basis = closing(Date) | average(Period) | historical(Date)

pub Basis is Shown {
  fn text(self) -> Text {
    match self {
      :closing(day) => "closing {day}"
      :average(span) => "average {span}"
      :historical(day) => "historical {day}"
    }
  }
}

// The first and last days that the rate is for.
pub fn Basis.days(self) -> (Date, Date) {
  match self {
    :closing(day) | :historical(day) => (day, day)
    :average(span) => (span.first, span.last)
  }
}

pub data Key { basis: Basis, source: Text, target: Text }

// One unit of the source currency buys `ratio` of the target.
pub data Quote { ratio: Ratio, written: Text }

pub type Rates { pub readonly quotes: Map<Key, Quote> }
  // No two rates contradict each other, so it hardly matters which direction is used.
  claim every key, there in @quotes {
    if quote_back(@quotes, key) is some(back) { is_round_trip_fair(there.ratio, back.ratio) }
  }

spec fn quote_back(quotes: Map<Key, Quote>, key: Key) -> Quote? {
  try quotes.get(Key { basis: key.basis, source: key.target, target: key.source })
}

// Whether money that's changed at one rate, and back at the other, gains or loses at most a
// thousandth.
spec fn is_round_trip_fair(there: Ratio, back: Ratio) -> Bool {
  trip = there.fraction().times(back.fraction())
  1000 * (trip.top - trip.bottom).abs() <= trip.bottom
}

// One step of a route. It's inverted if the table only quotes the opposite direction.
pub data Leg { quote: Quote, is_inverted: Bool }

// The steps of a route for which the table has no rate.
pub data Missing { keys: List<Key> }

pub fn read(text: Str) -> Rates {
  // A row that contradicts another is left out of the table, but it still counts as given.
  var rate_table = Rates { quotes: Map() }, contradicting = Set<Key>()
  sheet.each_row(file, text, ["kind", "when", "from", "to", "rate"], row => {
    key = Key { basis: read_basis(row), source: row.required("from"), target: row.required("to") }
    if key.source == key.target {
      fail BadRow { message: "a rate needs two different currencies" }
    }

    if rate_table.quotes.has(key) or contradicting.has(key) {
      fail BadRow { message: "the {key.description()} is given twice" }
    }

    written = row.required("rate")
    ratio = Ratio.read(written)
      else fail BadRow { message: "\"{written}\" isn't a plain number above zero" }
    rate_table.add(key, Quote { ratio, written }) catch bad {
      contradicting.add(key)
      fail bad
    }
  })

  rate_table
}

fn Rates.add(edit self, key: Key, take quote: Quote) {
  require key.source != key.target

  // Only a contradiction keeps a rate out.
  claim fails
    == (quote_back(old @quotes, key) is some(back)
      and not is_round_trip_fair(old quote.ratio, back.ratio))

  if @quotes.get(key.opposite()) is some(back) and not agree(quote.ratio, back.ratio) {
    fail BadRow {
      message: "the {key.description()} is {quote.written}, "
        + "but from {key.target} to {key.source} it's {back.written}: "
        + "multiplied together, they must be from 0.999 to 1.001",
    }
  }

  @quotes[key] = quote
}

// One direction is often a rounded inverse of the other, so their product needn't be exactly 1.
fn agree(there: Ratio, back: Ratio) -> Bool {
  trip = there.times(back)
  thousandths = trip.numerator.mul_int(1000)
  thousandths.compare(trip.denominator.mul_int(999)) >= 0
    and thousandths.compare(trip.denominator.mul_int(1001)) <= 0
}

fn read_basis(row: Row) -> Basis {
  when = period.read_cell(row.required("when"))
  kind = row.cell("kind")
  match (kind, when.only_day()) {
    ("average", _) => :average(when)
    ("closing", some(day)) => :closing(day)
    ("historical", some(day)) => :historical(day)
    ("closing" | "historical", none) => fail BadRow {
      message: "a {kind} rate is for one day, such as {when.last}",
    }
    else => fail BadRow { message: "the kind must be closing, average or historical" }
  }
}

pub fn Key.description(self) -> Text { "{@basis} rate from {@source} to {@target}" }

fn Key.opposite(self) -> Key { Key { basis: @basis, source: @target, target: @source } }

fn Rates.leg(self, key: Key) -> Leg? {
  if @quotes.get(key) is some(quote) { return Leg { quote, is_inverted: false } }
  Leg { quote: try @quotes.get(key.opposite()), is_inverted: true }
}

// Whether the table has this leg's quote for just this kind of rate, date and pair of currencies.
spec fn Rates.gives(self, leg: Leg, basis: Basis, source: Text, target: Text) -> Bool {
  if leg.is_inverted {
    @quotes.get(Key { basis, source: target, target: source }) == some(leg.quote)
  } else {
    @quotes.get(Key { basis, source, target }) == some(leg.quote)
  }
}

spec fn Rates.covers(self, basis: Basis, source: Text, target: Text) -> Bool {
  @quotes.has(Key { basis, source, target })
    or @quotes.has(Key { basis, source: target, target: source })
}

// Whether every step of the route has a rate of this kind for this date.
pub spec fn Rates.covers_route(self, basis: Basis, route: [Text]) -> Bool {
  opaque
  every at in 1..route.size { @covers(basis, route[at - 1], route[at]) }
}

// The table's rate for one step. The opposite direction only counts if this one isn't quoted.
spec fn Rates.rate(self, basis: Basis, source: Text, target: Text) -> Fraction {
  if @quotes.get(Key { basis, source, target }) is some(direct) { return direct.ratio.fraction() }
  opposite = @quotes.get(Key { basis, source: target, target: source })
    else return Fraction { top: 0, bottom: 1 }
  opposite.ratio.fraction().inverse()
}

// How much of the route's last currency one of its first buys, by the table.
pub spec fn Rates.rate_along(self, basis: Basis, route: [Text]) -> Fraction {
  claim result.bottom > 0

  if route.size <= 1 { return Fraction { top: 1, bottom: 1 } }
  last = route.size - 1
  @rate_along(basis, route[..last]).times(@rate(basis, route[last - 1], route[last]))
}

pub spec fn rate_of(legs: [Leg]) -> Fraction {
  last = legs.last() else return Fraction { top: 1, bottom: 1 }
  quoted = last.quote.ratio.fraction()
  rate_of(legs[..legs.size - 1]).times(if last.is_inverted { quoted.inverse() } else { quoted })
}

// Finds the rate for each step of a route.
pub fn Rates.legs(self, basis: Basis, route: [Text]) -> List<Leg> {
  require not route.is_empty()

  // It fails if any step has no rate of this kind for this date, whatever else the table holds.
  claim succeeds == @covers_route(basis, route)
  claim if succeeds {
    result.size == route.size - 1
      and every at, leg in result { @gives(leg, basis, route[at], route[at + 1]) }
  }

  claim if succeeds { rate_of(result) == @rate_along(basis, route) }

  // A refusal names at least one rate, so a caller that collects them can't miss it.
  claim if fails Missing(refusal) { not refusal.keys.is_empty() }

  var legs = List<Leg>(), missing = List<Key>()
  for at in 1..route.size {
    invariant legs.size + missing.size == at - 1
    invariant if missing.is_empty() {
      every done, leg in legs { @gives(leg, basis, route[done], route[done + 1]) }
    }

    invariant if missing.is_empty() { rate_of(legs) == @rate_along(basis, route[..at]) }

    key = Key { basis, source: route[at - 1], target: route[at] }
    if @leg(key) is some(leg) { legs.push(leg) } else { missing.push(key) }
  }

  if not missing.is_empty() { fail Missing { keys: missing } }

  legs
}

// The exact rate over a whole route, so nothing is rounded in an intermediate currency.
pub fn product(legs: [Leg]) -> Ratio {
  claim result.fraction() == rate_of(legs)

  var ratio = Ratio.power_of_ten(0)
  for at, leg in legs {
    invariant ratio.fraction() == rate_of(legs[..at])

    ratio = ratio.times(if leg.is_inverted { leg.quote.ratio.inverse() } else { leg.quote.ratio })
  }

  ratio
}
