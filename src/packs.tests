// Builds the input files of a test from their rows.
import ./pack { Pack }

const usual_currencies: [Text] = ["EUR,2,", "USD,2,", "JPY,0,", "KWD,3,USD"]

const usual_lines: [Text] = [
  "cash,,,closing",
  "loans,,,closing",
  "debt,,,closing",
  "fx,,,reserve",
  "odd,,,rounding",
]

pub fn text_of(rows: [Text]) -> Text { rows.map(row => "{row}\n").join("") }

// Each argument has the rows below that file's header.
pub fn pack_of(
  currencies: [Text] = usual_currencies,
  rates: [Text] = [],
  lines: [Text] = usual_lines,
  branches: [Text] = [],
  opening: [Text] = [],
  movements: [Text] = [],
) -> Pack {
  Pack {
    currencies: "currency,decimals,via\n" + text_of(currencies),
    rates: "kind,when,from,to,rate\n" + text_of(rates),
    lines: "line,name,heading,rule\n" + text_of(lines),
    branches: "branch,currency,period\n" + text_of(branches),
    opening: "branch,line,amount,when\n" + text_of(opening),
    movements: "branch,line,amount,when\n" + text_of(movements),
  }
}
