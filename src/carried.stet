// What each line of each branch was worth when the last period handed it over. A line that opens at
// another value is a mismatch, which refuses the run.
import big { Integer }
import ./amount
import ./chart { Chart }
import ./currencies { Currencies, Currency }
import ./sheet { BadRow, Refusal }
import ./translation { LineValue, Translation }

pub const file = "carried.csv"
pub const columns: [Str] = ["branch", "line", "currency", "value"]

// `line` is a code, and not a position, since the chart may no longer have it.
pub data Place { branch: Text, line: Text }

// The file's values in the reporting currency.
pub data Carried { values: Map<Place, Integer> = Map() }

data Mismatch { place: Place, opening: Integer, carried: Integer }

pub fn read(text: Str, currency_table: Currencies, target: Currency) -> Carried {
  var values = Map<Place, Integer>(), given = Set<(Place, Text)>()
  sheet.each_row(file, text, columns, row => {
    place = Place { branch: row.required("branch"), line: row.required("line") }
    code = row.required("currency")
    if given.has((place, code)) {
      fail BadRow { message: "line {place.line} of {place.branch} is given twice in {code}" }
    }

    given.add((place, code))
    written = row.required("value")
    if currency_table.get(code) is some(currency) {
      units = currency.read_amount(written)
      if code == target.code { values[place] = units }
    } else if amount.read_number(written) is none {
      fail BadRow { message: "\"{written}\" isn't a plain amount" }
    }
  })

  Carried { values }
}

spec fn Carried.value_at(self, place: Place) -> Int {
  if @values.get(place) is some(units) { units.value() } else { 0 }
}

spec fn is_at(place: Place, branch: Translation, value: LineValue, chart: Chart) -> Bool {
  branch.branch == place.branch and chart.lines.get(value.line)?.code == place.line
}

// Whether it's the reserve or the rounding line, which the translation works out.
spec fn is_worked_out(place: Place, chart: Chart) -> Bool {
  any at in [chart.reserve, chart.rounding] { chart.lines[at].code == place.line }
}

// Whether each line opens at its carried value, where what's missing on either side counts as zero.
pub spec fn Carried.matches(self, branches: [Translation], chart: Chart) -> Bool {
  opaque
  if @values.is_empty() { return true }
  all_match = every branch in branches {
    every value in branch.values { @matches_line(branch, value, chart) }
  }

  none_is_lost = every place, units in @values {
    is_worked_out(place, chart) or units.value() == 0 or is_reported(place, branches, chart)
  }

  all_match and none_is_lost
}

spec fn Carried.matches_line(self, branch: Translation, value: LineValue, chart: Chart) -> Bool {
  line = chart.lines.get(value.line) else return false
  place = Place { branch: branch.branch, line: line.code }
  is_worked_out(place, chart) or value.bridge.opening.value() == @value_at(place)
}

spec fn is_reported(place: Place, branches: [Translation], chart: Chart) -> Bool {
  any branch in branches {
    any value in branch.values { is_at(place, branch, value, chart) }
  }
}

pub fn Carried.check(self, branches: [Translation], chart: Chart, target: Currency) {
  claim succeeds == @matches(branches, chart)

  found = @mismatches(branches, chart)
  if found.is_empty() { return }
  var problems = found.map(one => {
    opening = amount.text(one.opening, target.decimals)
    carried = amount.text(one.carried, target.decimals)
    "{one.place.branch}: line {one.place.line} opens at {opening} {target.code}, "
      + "but {carried} {target.code} was carried"
  })

  problems.push("to restate on purpose, {file} must be corrected or deleted")
  fail Refusal { problems }
}

fn Carried.mismatches(self, branches: [Translation], chart: Chart) -> List<Mismatch> {
  claim result.is_empty() == @matches(branches, chart)

  if @values.is_empty() { return [] }

  var found = List<Mismatch>(), reported = Set<Place>()
  for count, branch in branches {
    invariant found.is_empty() == every done in branches[..count] {
      every value in done.values { @matches_line(done, value, chart) }
    }

    invariant every place: Place {
      reported.has(place) == is_reported(place, branches[..count], chart)
    }

    spec was_empty = found.is_empty()
    spec earlier = reported
    for at, value in branch.values {
      invariant found.is_empty()
        == (was_empty and every done in branch.values[..at] { @matches_line(branch, done, chart) })
      invariant every place: Place {
        reported.has(place)
          == (earlier.has(place)
            or any done in branch.values[..at] { is_at(place, branch, done, chart) })
      }

      place = Place { branch: branch.branch, line: chart.lines[value.line].code }
      carried = @values.get(place) else amount.zero()
      if is_compared(place, chart) and value.bridge.opening.compare(carried) != 0 {
        found.push(Mismatch { place, opening: value.bridge.opening, carried })
      }

      reported.add(place)
    }
  }

  for place, carried in @values {
    if is_compared(place, chart) and not reported.has(place) and not carried.is_zero() {
      found.push(Mismatch { place, opening: amount.zero(), carried })
    }
  }

  found
}

fn is_compared(place: Place, chart: Chart) -> Bool {
  place.line != chart.lines[chart.reserve].code and place.line != chart.lines[chart.rounding].code
}
