// A slow, plain translation of generated statements. It shares no code with the program.
import big { Integer }

pub table Money | code: Str | places: Int {
  yen           | "JPY"     | 0
  euro          | "EUR"     | 2
  dinar         | "KWD"     | 3
}

pub table Account | heading: Str      | rule: Str {
  cash            | "Assets"          | "closing"
  land            | "Assets"          | "historical"
  debt            | "Claims"          | "closing"
  capital         | "Claims > Equity" | "historical"
  fees            | "Claims > Equity" | "average"
  earnings        | "Claims > Equity" | "retained"
}

pub table Fixing | cells: Str {
  founding       | "historical,2020-01-15"
  november       | "historical,2026-11-02"
  q3_average     | "average,2026-Q3"
  q3_closing     | "closing,2026-09-30"
  q4_average     | "average,2026-Q4"
  q4_closing     | "closing,2026-12-31"
}

pub table Magnitude | size: Int {
  thousands         | 1_000
  millions          | 1_000_000
}

pub type Hundredths = Int where 1 <= it <= 999

// The yen is quoted in euros, and the euro in dinars. So yen reach dinars through euros, and the
// way back divides.
pub data Market { yen_in_euros: Hundredths, euro_in_dinars: Hundredths }

// A double entry in the books of the branch that keeps this currency.
pub data Posting { books: Money, is_opening: Bool, debit: Account, credit: Account, units: i32 }

pub data World { markets: [Market; 6], first: Posting, others: List<Posting>, into: Money }

pub fn World.postings(self) -> List<Posting> { [@first] + @others }

pub fn World.branches(self) -> List<Money> {
  Money.all.filter(money => @postings().any(posting => posting.books == money))
}

// The same world, after every branch has reversed all its postings to the account in November.
pub fn World.emptied(self, account: Account) -> World {
  reversals = @postings()
    .filter(one => one.debit == account or one.credit == account)
    .map(one => Posting { ..one, is_opening: false, debit: one.credit, credit: one.debit })
  World { ..self, others: @others + reversals }
}

pub fn written(units: Int, places: Int) -> Text {
  if places == 0 { return "{units}" }
  sign = if units < 0 { "-" } else { "" }
  one = Int(10).pow(places)
  "{sign}{units.abs() / one}.{(units.abs() % one).zero_pad(places)}"
}

data Fraction { top: Integer, bottom: Integer }

fn fraction(top: Int, bottom: Int) -> Fraction {
  Fraction { top: Integer.from_int(top), bottom: Integer.from_int(bottom) }
}

fn Fraction.times(self, top: Int, bottom: Int) -> Fraction {
  Fraction { top: @top.mul_int(top), bottom: @bottom.mul_int(bottom) }
}

fn Fraction.plus(self, other: Fraction) -> Fraction {
  top = @top.mul(other.bottom).add(other.top.mul(@bottom))
  Fraction { top, bottom: @bottom.mul(other.bottom) }
}

fn Fraction.minus(self, other: Fraction) -> Fraction { @plus(other.times(-1, 1)) }

fn Fraction.nearest(self) -> Int {
  plus_half = @top.abs().mul_int(2).add(@bottom)
  division = plus_half.div_rem_floor(@bottom.mul_int(2)) else panic("it isn't zero")
  @top.sign() * (division.quotient.to_int() else panic("it's small"))
}

// What one unit is worth in euros, as a numerator and a denominator.
fn Market.euros(self, money: Money) -> (Int, Int) {
  match money {
    :yen => (@yen_in_euros, 100)
    :euro => (1, 1)
    :dinar => (100, @euro_in_dinars)
  }
}

fn World.convert(self, units: Int, source: Money, fixing: Fixing) -> Fraction {
  (source_top, source_bottom) = @markets[Int(fixing)].euros(source)
  (target_top, target_bottom) = @markets[Int(fixing)].euros(@into)
  fraction(units, Int(10).pow(source.places))
    .times(source_top, source_bottom)
    .times(target_bottom, target_top)
    .times(Int(10).pow(@into.places), 1)
}

// An account's opening figure and movement, in the branch's own currency.
fn World.booked(self, books: Money, account: Account) -> (Int, Int) {
  var opening = 0, moved = 0
  for posting in @postings().filter(one => one.books == books) {
    units = (Int(posting.debit == account) - Int(posting.credit == account)) * posting.units
    if posting.is_opening { opening += units } else { moved += units }
  }

  (opening, moved)
}

// An account's exact opening value, activity and closing value.
fn World.exact(self, books: Money, account: Account) -> (Fraction, Fraction, Fraction) {
  (opening, moved) = @booked(books, account)
  fixings: (Fixing, Fixing) = match account.rule {
    "closing" => (:q3_closing, :q4_average)
    "average" => (:q3_average, :q4_average)
    "retained" => (:q3_average, :november)
    else => (:founding, :november)
  }

  start = @convert(opening, books, fixings.0)
  activity = @convert(moved, books, fixings.1)
  if account.rule != "closing" { return (start, activity, start.plus(activity)) }
  (start, activity, @convert(opening + moved, books, :q4_closing))
}

// Why the run is refused, in no particular order. It's empty if there's a report.
pub fn World.problems(self) -> List<Text> {
  var problems = List<Text>()
  for books in @branches() {
    for account in Account.all.filter(one => one.rule == "historical") {
      (opening, moved) = @booked(books, account)
      left = @exact(books, account).2.nearest()
      if opening + moved != 0 or left == 0 { continue }
      problems.push(
        "{books.name}: line {account.name} closes with no {books.code}, "
          + "but {written(left, @into.places)} {@into.code} is left: "
          + "a disposal needs the day of the figure that it reverses"
      )
    }
  }

  problems
}

data Row { heading: Text, labels: Text, amounts: [Int; 5] }

fn shown(start: Fraction, activity: Fraction, end: Fraction) -> [Int; 5] {
  exchange = end.minus(start).minus(activity).nearest()
  rounding = end.nearest() - start.nearest() - activity.nearest() - exchange
  [start.nearest(), activity.nearest(), exchange, rounding, end.nearest()]
}

// Rounds a row of the full report, and puts down to rounding whatever then doesn't add up.
fn in_steps(full: [Int; 5], step: Int) -> [Int; 5] {
  near = full.map(units => fraction(units, step).nearest())
  [near[0], near[1], near[2], near[4] - near[0] - near[1] - near[2], near[4]]
}

// A branch's rows in full, without the rounding line.
fn World.rows(self, books: Money) -> List<Row> {
  own = @postings().filter(one => one.books == books)
  var rows = List<Row>(), start = fraction(0, 1), end = fraction(0, 1)
  for account in Account.all {
    if not own.any(one => one.debit == account or one.credit == account) { continue }
    (opening, activity, closing) = @exact(books, account)
    labels = "{account.name},,{account.rule}"
    rows.push(Row { heading: account.heading, labels, amounts: shown(opening, activity, closing) })
    start = start.minus(opening)
    end = end.minus(closing)
  }

  reserve = shown(start, fraction(0, 1), end)
  rows.push(Row { heading: "Claims > Equity", labels: "fx,,reserve", amounts: reserve })
  rows
}

// The group's rows in full, without the rounding line.
fn World.group_rows(self) -> List<Row> {
  var sums = Map<Text, Row>()
  for row in @branches().flat_map(books => @rows(books)) {
    edit sum = sums.get_or_insert(row.labels, Row { ..row, amounts: [0; 5] })
    for column in 0..5 { sum.amounts[column] += row.amounts[column] }
  }

  sums.values()
}

// Scales a statement's rows, and then balances them with the rounding line.
fn World.statement(self, take rows: List<Row>, magnitude: Magnitude?) -> List<Row> {
  if magnitude is some(unit) {
    step = unit.size * Int(10).pow(@into.places)
    for edit row in rows { row.amounts = in_steps(row.amounts, step) }
  }

  before = -rows.sum(row => row.amounts[0])
  after = -rows.sum(row => row.amounts[4])
  rows.push(Row {
    heading: "",
    labels: "odd,,rounding",
    amounts: [before, 0, 0, after - before, after],
  })

  rows
}

// The CSV report's rows, in no particular order.
pub fn World.expected(self, magnitude: Magnitude? = none) -> List<Text> {
  var report = @summed("", @statement(@group_rows(), magnitude), magnitude)
  for books in @branches() {
    report.extend(@summed(books.name, @statement(@rows(books), magnitude), magnitude))
  }

  report
}

// Adds each row to its own line, to every heading above it, and to the grand total.
fn World.summed(self, branch: Str, rows: [Row], magnitude: Magnitude?) -> List<Text> {
  var sums = Map<Text, [Int; 5]>()
  for row in rows {
    var keys: List<Text> = ["line,{row.heading},{row.labels}"]
    for heading in ["", "Assets", "Claims", "Claims > Equity"] {
      if row.heading.starts_with(heading) { keys.push("total,{heading},,,") }
    }

    for key in keys {
      for column in 0..5 {
        sums.get_or_insert(key, [0; 5])[column] += row.amounts[column]
      }
    }
  }

  places = if magnitude is none { @into.places } else { 0 }
  currency = if magnitude is some(unit) { "{@into.code} {unit.name}" } else { "{@into.code}" }
  sums.map((key, amounts) => {
    cells = amounts.map(units => written(units, places)).join(",")
    "2026-Q4,{currency},{branch},{key},{cells}"
  })
}

// What a branch's retained line opens at after the year end, which is rounded only once.
pub fn World.retained_with_profit(self, books: Money) -> Int {
  @exact(books, :earnings).2.plus(@exact(books, :fees).2).nearest()
}

// The next period's opening.csv.
pub fn World.next_opening(self, is_year_end: Bool) -> Text {
  var file = "branch,line,amount,when\n"
  for books in @branches() {
    for row in @kept_balances(books, is_year_end) {
      file.add("{books.name},{row.account.name},{written(row.units, books.places)},{row.when}\n")
    }
  }

  file
}

// The next period's carried.csv.
pub fn World.next_carried(self, is_year_end: Bool) -> Text {
  var file = "branch,line,currency,value\n"
  for books in @branches() {
    for account in Set.of(@kept_balances(books, is_year_end).map(row => row.account)) {
      value = if is_year_end and account == :earnings {
        @retained_with_profit(books)
      } else {
        @exact(books, account).2.nearest()
      }

      file.add("{books.name},{account.name},{@into.code},{written(value, @into.places)}\n")
    }
  }

  file
}

data Balance { account: Account, when: Text, units: Int }

fn World.kept_balances(self, books: Money, is_year_end: Bool) -> List<Balance> {
  rows = @balances(books, is_year_end)
  kept = rows.filter(row => row.units != 0)
  if kept.is_empty() { [rows[0]] } else { kept }
}

table next_when(rule: Str, is_opening: Bool) -> Str {
  "historical" | true  => "2020-01-15"
  "historical" | false => "2026-11-02"
  "average"    | true  => "2026-Q3"
  "average"    | false => "2026-Q4"
  "retained"   | true  => "average 2026-Q3"
  "retained"   | false => "historical 2026-11-02"
  _            | _     => ""
}

// A branch's rows, zeros included.
fn World.balances(self, books: Money, is_year_end: Bool) -> List<Balance> {
  var sums = Map<(Account, Text), Int>()
  for posting in @postings().filter(one => one.books == books) {
    for (account, sign) in [(posting.debit, 1), (posting.credit, -1)] {
      when = next_when(account.rule, posting.is_opening)
      key: (Account, Text) = if is_year_end and account == :fees {
        (:earnings, "average {when}")
      } else {
        (account, when)
      }

      sums.get_or_insert(key, 0) += sign * posting.units
    }
  }

  // The report begins with equity, which the reserve's row of lines.csv mentions first. These few
  // dates sort as they're spelled.
  order: [Account] = [:capital, :fees, :earnings, :debt, :cash, :land]
  rows = sums.map(((account, when), units) => Balance { account, when, units })
  order.flat_map(account => rows.filter(row => row.account == account).sorted_by(row => row.when))
}
