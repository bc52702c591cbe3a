import unicode
import ./helpers { period_of, problems_of }
import ./model { Account, Fixing, Hundredths, Money, Posting, World, written }
import ./model_files { files_of, group_of }
import ./packs { pack_of }

// The rates that 2027-Q1 closes at.
const later_rates = "closing,2027-03-31,JPY,EUR,3\nclosing,2027-03-31,EUR,KWD,7\n"

// Each line of each branch that isn't zero in this column.
fn amounts(group: Group, column: Int) -> Map<(Text, Text), Text> {
  var found = Map<(Text, Text), Text>()
  for branch in group.branches {
    for value in branch.values {
      units = value.bridge.columns()[column]
      if units.is_zero() { continue }
      found[(branch.branch, group.chart.lines[value.line].code)] = "{units}"
    }
  }

  found
}

fn openings(group: Group) -> Map<(Text, Text), Text> { amounts(group, 0) }

fn closings(group: Group) -> Map<(Text, Text), Text> { amounts(group, 4) }

fn check_next(world: World, is_year_end: Bool) {
  this = files_of(world)
  group = group_of(this, world) else return
  var next = make(this, group, period_of("2027-Q1"), is_year_end)
  expect next == Pack {
    ..this,
    branches: this.branches.replace("2026-Q4", "2027-Q1"),
    opening: world.next_opening(is_year_end),
    movements: "branch,line,amount,when\n",
    carried: world.next_carried(is_year_end),
  }

  next.rates.add(later_rates)
  var opened = openings(next.translate(world.into.code)), expected = closings(group)
  if is_year_end {
    opened.retain((key, _) => key.1 != "odd")
    expected.retain((key, _) => not ["fees", "earnings", "odd"].has(key.1))
    for books in world.branches() {
      kept = world.retained_with_profit(books)
      if kept != 0 { expected[(books.name, "earnings")] = "{kept}" }
    }
  }

  expect opened == expected
}

test "the next pack matches a plain model, and opens where this one closed" (world: World) {
  check_next(world, is_year_end: each(false, true))
}

test "so it does after a line has been emptied" (world: World, account: Account) {
  check_next(world.emptied(account), is_year_end: each(false, true))
}

// What someone might do to a new folder. Each can leave its files sound and balanced.
type Edit =
  | closing_rule(Account)
  | old_rate(Fixing, Hundredths)
  | other_direction(Fixing)
  | old_opening
  | more_opening(Posting)
  | currency(Money, Money)
  | drop_branch(Money)

fn without_branch(file: Str, books: Money) -> Text {
  file.lines().filter(row => not row.starts_with(books.name)).map(row => "{row}\n").join("")
}

fn Edit.apply(self, edit next: Pack, world: World) {
  match self {
    :closing_rule(account) => {
      row = "{account.name},,{account.heading}"
      next.lines = next.lines.replace("{row},{account.rule}", "{row},closing")
    }
    :old_rate(fixing, yen_in_euros) => {
      var changed = world
      changed.markets[Int(fixing)].yen_in_euros = yen_in_euros
      next.rates = files_of(changed).rates + later_rates
    }
    :other_direction(fixing) => {
      inverse = written(1_000_000 / world.markets[Int(fixing)].euro_in_dinars + 1, 4)
      next.rates.add("{fixing.cells},KWD,EUR,{inverse}\n")
    }
    :old_opening => next.opening = files_of(world).opening
    :more_opening(posting) => {
      alone = World { ..world, first: Posting { ..posting, is_opening: true }, others: [] }
      next.opening.add(files_of(alone).opening.trim_prefix("branch,line,amount,when\n"))
    }
    :currency(books, other) => next.branches = next.branches.replace(books.code, other.code)
    :drop_branch(books) => {
      next.branches = without_branch(next.branches, books)
      next.opening = without_branch(next.opening, books)
    }
  }
}

// Leaves out the reserve and rounding lines. It's none if the files are refused.
fn posted_openings(files: Pack, into: Money) -> Map<(Text, Text), Text>? {
  var opened = openings(files.translate(into.code) catch _ { return none })
  opened.retain((key, _) => not ["fx", "odd"].has(key.1))
  opened
}

test "however a new folder is edited, it gets a report only if it opens as it did" (
  world: World,
  first: Edit,
  second: Edit?,
  is_year_end: Bool,
) {
  this = files_of(world)
  group = group_of(this, world) else return
  var next = make(this, group, period_of("2027-Q1"), is_year_end)
  next.rates.add(later_rates)
  untouched = posted_openings(next, world.into) else panic("it lacks no rate")

  first.apply(edit next, world)
  if second is some(more) { more.apply(edit next, world) }
  opened = posted_openings(next, world.into)
  if opened is some(values) { expect values == untouched }

  // An edit that moves no opening value is accepted.
  unchecked = posted_openings(Pack { ..next, carried: none }, world.into)
  if unchecked == untouched { expect opened == untouched }
}

fn quoted(cell: Str) -> Text { "\"{cell.replace("\"", "\"\"")}\"" }

// A pack that needs no rates. Its branch, its currency and its only line are all called `name`.
fn all_called(name: Str, reported: Str) -> Pack {
  cell = quoted(name)
  pack_of(
    currencies: ["{cell},2,"],
    lines: ["{cell},,,closing", "{quoted("{name}1")},,,reserve", "{quoted("{name}2")},,,rounding"],
    branches: ["{cell},{cell},{reported}"],
    opening: ["{cell},{cell},0,"],
  )
}

fn check_name(name: Str) {
  this = all_called(name, "2026")
  group = make(this, this.translate(name), period_of("2027"), is_year_end: false).translate(name)
  branch = group.branches[0]
  expect [branch.branch, branch.currency.code, group.chart.lines[branch.figures[0].line].code]
    == [name, name, name]
}

test "a name that a spreadsheet or CSV treats specially reads back as it was" {
  check_name(
    each("0100", "'0100", "=1+1", "a, b", "\"a\"", "a\nb", "a\r\nb", "a\rb", "\u{feff}現金")
  )
}

test "any name reads back as it was" (text: Text) {
  name = unicode.trim(text)
  check_name(if name.is_empty() { "blank" } else { name })
}

fn problems_after(reported: Str, next: Str, is_year_end: Bool = false) -> List<Text> {
  this = all_called("B", reported)
  problems_of(() => _ = make(this, this.translate("B"), period_of(next), is_year_end))
}

test "the next period may have any length" {
  next = each("2027", "2027-Q1", "2027-01", "2027-01-01", "2027-01-01..2028-03-31")
  expect problems_after(each("2026", "2026-12-31"), next) == []
  expect problems_after("2028-02-28", "2028-02-29") == []
}

test "a gap or an overlap between the periods is refused" {
  day = each("2027-01-02", "2026-12-31", "2026-01-01", "0001-01-01")
  expect problems_after("2026", day)
    == ["the period after 2026 has to begin on 2027-01-01, but {day} begins on {day}"]
}

test "nothing follows the calendar's last day" {
  expect problems_after("9999", "9999-12-31")
    == ["no period can follow 9999, as it would have to begin on 10000-01-01"]
}

test "a wrong period and a missing retained line are both listed" {
  expect problems_after("2026", "2028", is_year_end: true) == [
    "the period after 2026 has to begin on 2027-01-01, but 2028 begins on 2028-01-01",
    "--year-end needs a line with the rule retained in lines.csv",
  ]
}
