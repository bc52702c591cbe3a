// Reads the rows of an input file, and gathers what's wrong with them.
import csv
import unicode

// Why the input can't be translated. Each problem is a sentence for the user.
pub data Refusal { problems: List<Text> }

// What's wrong with the row that's being read.
pub data BadRow { message: Text }

pub type Row { names: [Text], cells: [Text] }

// The cell in one of the columns that `each_row` was given, without the spaces around it.
pub fn Row.cell(self, column: Str) -> Str {
  from self

  at = @names.find(column) else panic("the header was checked")
  unicode.trim(@cells[at])
}

pub fn Row.required(self, column: Str) -> Str {
  from self

  text = @cell(column)
  if text.is_empty() { fail BadRow { message: "the column \"{column}\" is blank" } }
  text
}

pub fn refuse_if_any(take problems: List<Text>) {
  claim fails == (old problems.size > 0)

  if not problems.is_empty() { fail Refusal { problems } }
}

// What the cells of a file's extra columns may hold. Two lone " make one cell of all the rows
// between them, and in a column that nothing reads, only the line breaks give that away.
pub type ExtraCells = anything | one_line

const broken_cell = "a cell of an extra column has a line break: "
  + "write each note on one line, and use no \" as a ditto mark"

// `written` has the cells that `names` come from, and `line` is where they begin.
data Header { names: List<Text>, written: List<Text>, line: Size }

fn read_header(file: Str, text: Str) -> Header {
  {
    var reader = csv.named_reader(text, ',')
    written = reader.names
    reader.rename_columns(name => unicode.trim(name).lower_ascii())
    Header { names: reader.names, written, line: reader.line }
  } catch e {
    fail Refusal { problems: ["{file}:{e.line}: {e.kind.message()}"] }
  }
}

fn has_line_break(cells: [Text], positions: [Int]) -> Bool {
  positions.any(at => cells[at].has('\n') or cells[at].has('\r'))
}

// Passes each row to `handle`, and then refuses the file if any row was bad, so that one run lists
// them all.
pub fn each_row(
  file: Str,
  text: Str,
  columns: [Str],
  handle: fn(Row) fails BadRow,
  extras: ExtraCells = :anything,
) {
  Header { names, written, line: header_line } = read_header(file, text)
  var problems = List<Text>(), one_line_columns = List<Int>()
  for at, name in names {
    if extras == :one_line and not columns.has(name) { one_line_columns.push(at) }
  }

  if has_line_break(written, one_line_columns) {
    problems.push("{file}:{header_line}: {broken_cell}")
  }

  // Each of `columns` has to be there, or a misspelled one would pass for a blank one.
  missing = columns.filter(column => not names.has(column))
  if not missing.is_empty() {
    problems.extend(missing.map(column => "{file}: the column \"{column}\" is missing"))
    fail Refusal { problems }
  }

  // Unlike csv.Reader, this one can go on after a row that isn't valid CSV.
  var reader = csv.named_line_reader(',')
  reader.reread_after_error = true
  reader.max_row_bytes = text.size  // The whole file is in memory anyway.

  var lines = Deque.of(text.split_inclusive('\n'))
  loop {
    step = if reader.reread_next() is some(again) {
      again
    } else if lines.pop_front() is some(line) {
      reader.add_line(line)
    } else if reader.is_mid_row() {
      reader.end()
    } else {
      break
    }

    match step {
      :need_input => {}
      :invalid(kind) => problems.push("{file}:{reader.line}: {kind.message()}")
      :row if has_line_break(reader.row, one_line_columns) =>
        problems.push("{file}:{reader.line}: {broken_cell}")
      :row => {
        // A spreadsheet saves an empty row as a line of commas.
        if reader.row.all(cell => cell.is_blank()) { continue }
        handle(Row { names, cells: reader.row }) catch bad {
          problems.push("{file}:{reader.line}: {bad.message}")
        }
      }
    }
  }

  refuse_if_any(problems)
}
