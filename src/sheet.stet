// Reads the rows of an input file, and gathers what's wrong with them.
import csv
import unicode

// Why the input can't be translated. Each problem is a sentence for the user.
pub data Refusal { problems: List<Text> }

// What's wrong with the row that's being read.
pub data BadRow { message: Text }

pub type Row { reader: read csv.Reader }

// The cell in one of the columns that `each_row` was given, without the spaces around it.
pub fn Row.cell(self, column: Str) -> Str {
  from self

  unicode.trim(@reader.get(column) else panic("the header was checked"))
}

pub fn Row.required(self, column: Str) -> Str {
  from self

  text = @cell(column)
  if text.is_empty() { fail BadRow { message: "the column \"{column}\" is blank" } }
  text
}

pub fn refuse_if_any(take problems: List<Text>) {
  claim fails == (old problems.size > 0)

  if not problems.is_empty() { fail Refusal { problems } }
}

// Passes each row to `handle`, and then refuses the file if any row was bad, so that one run lists
// them all. Every column has to be there, or a misspelled one would pass for a blank one.
pub fn each_row(file: Str, text: Str, columns: [Str], handle: fn(Row) fails BadRow) {
  var problems = List<Text>()
  {
    var reader = csv.named_reader(text, ',')
    reader.rename_columns(name => unicode.trim(name).lower_ascii())
    missing = columns.filter(column => not reader.names.has(column))
    refuse_if_any(missing.map(column => "{file}: the column \"{column}\" is missing"))

    while reader.next() {
      // A spreadsheet saves an empty row as a line of commas.
      if reader.row.all(cell => cell.is_blank()) { continue }
      handle(Row { reader }) catch bad { problems.push("{file}:{reader.line}: {bad.message}") }
    }
  } catch csv.ParseError(e) {
    problems.push("{file}:{e.line}: {e.kind.message()}")
  }

  refuse_if_any(problems)
}
