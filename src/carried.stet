// What each line of each branch was worth when the last period handed it over.
import big { Integer }
import ./amount
import ./chart { Chart }
import ./currencies { Currencies, Currency }
import ./sheet { BadRow }
import ./translation { Translation }

pub const file = "carried.csv"
pub const columns: [Str] = ["branch", "line", "currency", "value"]

// `line` is a code, and not a position, since the chart may no longer have it.
pub data Place { branch: Text, line: Text }

// The file's values in the reporting currency.
pub data Carried { values: Map<Place, Integer> = Map() }

pub data Mismatch { place: Place, opening: Integer, carried: Integer }

pub fn read(text: Str, known: Currencies, target: Currency) -> Carried {
  var values = Map<Place, Integer>(), given = Set<(Place, Text)>()
  sheet.each_row(file, text, columns, row => {
    place = Place { branch: row.required("branch"), line: row.required("line") }
    code = row.required("currency")
    if given.has((place, code)) {
      fail BadRow { message: "line {place.line} of {place.branch} is given twice in {code}" }
    }

    given.add((place, code))
    written = row.required("value")
    if known.get(code) is some(currency) {
      units = currency.read_amount(written)
      if code == target.code { values[place] = units }
    } else if amount.read_number(written) is none {
      fail BadRow { message: "\"{written}\" isn't a plain amount" }
    }
  })

  Carried { values }
}

// The lines that open at other than their carried values. What's missing on either side counts as
// zero there, unless nothing at all was carried.
pub fn Carried.mismatches(self, branches: [Translation], lines: Chart) -> List<Mismatch> {
  if @values.is_empty() { return [] }

  var found = List<Mismatch>(), reported = Set<Place>()
  for branch in branches {
    for value in branch.values {
      place = Place { branch: branch.branch, line: lines.lines[value.line].code }
      carried = @values.get(place) else amount.zero()
      if is_compared(place, lines) and value.bridge.opening.compare(carried) != 0 {
        found.push(Mismatch { place, opening: value.bridge.opening, carried })
      }

      reported.add(place)
    }
  }

  for place, carried in @values {
    if is_compared(place, lines) and not reported.has(place) and not carried.is_zero() {
      found.push(Mismatch { place, opening: amount.zero(), carried })
    }
  }

  found
}

fn is_compared(place: Place, lines: Chart) -> Bool {
  place.line != lines.lines[lines.reserve].code and place.line != lines.lines[lines.rounding].code
}
