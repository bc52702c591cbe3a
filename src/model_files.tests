// Writes a generated world as the files that the program reads.
import ./model { Account, Fixing, World, written }
import ./pack { Group, Pack }
import ./packs { pack_of }

pub fn files_of(world: World) -> Pack {
  var files = pack_of(currencies: ["JPY,0,EUR", "EUR,2,", "KWD,3,"], lines: [
    "odd,,,rounding",
    "fx,,Claims > Equity,reserve",
  ])

  for fixing in Fixing.all {
    market = world.markets[Int(fixing)]
    files.rates.add("{fixing.cells},JPY,EUR,{written(market.yen_in_euros, 2)}\n")
    files.rates.add("{fixing.cells},EUR,KWD,{written(market.euro_in_dinars, 2)}\n")
  }

  for account in Account.all {
    files.lines.add("{account.name},,{account.heading},{account.rule}\n")
  }

  for books in world.branches() { files.branches.add("{books.name},{books.code},2026-Q4\n") }
  for posting in world.postings() {
    edit file = if posting.is_opening { files.opening } else { files.movements }
    for (account, sign) in [(posting.debit, 1), (posting.credit, -1)] {
      units = written(sign * posting.units, posting.books.places)
      dated = when(account.rule, posting.is_opening)
      file.add("{posting.books.name},{account.name},{units},{dated}\n")
    }
  }

  files
}

// Checks that the files are refused just as the model refuses the world, and then returns none.
pub fn group_of(files: Pack, world: World) -> Group? {
  group = files.translate(world.into.code) catch refusal {
    expect refusal.problems.sorted() == world.problems().sorted()
    expect not refusal.problems.is_empty()
    return none
  }

  expect world.problems() == []
  group
}

table when(rule: Str, is_opening: Bool) -> Str {
  "historical" | true  => "2020-01-15"
  "historical" | false => "2026-11-02"
  "average"    | true  => "2026-Q3"
  "retained"   | true  => "average 2026-Q3"
  "retained"   | false => "historical 2026-11-02"
  _            | _     => ""
}
