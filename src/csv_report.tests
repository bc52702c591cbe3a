// Runs generated statements from the input files to the report.
import ./model { Account, Magnitude, World, written }
import ./model_files { files_of, group_of }
import ./pack { Pack }

// The cells of one column, in all rows or just those with this rule.
fn column(report: Str, name: Str, rule: Str? = none) -> List<Text> {
  var reader = csv.named_reader(report, ','), cells = List<Text>()
  while reader.next() {
    if rule is none or reader.get("rule") == rule {
      cells.push(reader.get(name) else panic("no such column"))
    }
  }

  cells
}

fn compare_with_model(world: World) {
  group = group_of(files_of(world), world) else return
  rows = csv.rows(write(group), ',')
  expect rows[1..].map(cells => cells.join(",")).sorted() == world.expected().sorted()
}

test "the report matches a plain model" (world: World) { compare_with_model(world) }

test "a scaled report matches the model, and has the full report's rows" (
  world: World,
  unit: Magnitude,
) {
  group = group_of(files_of(world), world) else return
  rows = csv.rows(write(group, Scale.from_name(unit.name)), ',')
  expect rows[1..].map(cells => cells.join(",")).sorted() == world.expected(unit).sorted()
  expect rows.map(cells => cells[2..8].join(","))
    == csv.rows(write(group), ',').map(cells => cells[2..8].join(","))
}

test "a line that's emptied is refused or reported as the model says" (
  world: World,
  account: Account,
) {
  compare_with_model(world.emptied(account))
}

test "if no rate ever moves, there's no exchange movement and no reserve" (world: World) {
  steady = World { ..world, markets: [world.markets[0]; 6] }
  report = write(files_of(steady).translate(world.into.code))
  zero = written(0, world.into.places)
  expect column(report, "exchange").all(cell => cell == zero)
  expect column(report, "closing", rule: "reserve").all(cell => cell == zero)
}

test "the next period opens where this one closed" (world: World) {
  this = files_of(world)
  var next = Pack {
    ..this,
    branches: this.branches.replace("2026-Q4", "2027-Q1"),
    rates: this.rates + "closing,2027-03-31,JPY,EUR,3\nclosing,2027-03-31,EUR,KWD,7\n",
    movements: "branch,line,amount,when\n",
  }

  for row in this.movements.lines()[1..] {
    next.opening.add(if row.ends_with(",") { "{row}2026-Q4\n" } else { "{row}\n" })
  }

  // Value that's left on an emptied line refuses both periods.
  opening = group_of(next, world).map(group => column(write(group), "opening"))
  expect opening == group_of(this, world).map(group => column(write(group), "closing"))
}
