// Reads the rows of an input file, and gathers what's wrong with them.
import csv
import unicode

// Why the input can't be translated. Each problem is a sentence for the user.
pub data Refusal { problems: List<Text> }

// What's wrong with the row that's being read.
pub data BadRow { message: Text }

pub type Row { names: [Text], cells: [Text] }

// The cell in one of the columns that `each_row` was given, without the spaces around it.
pub fn Row.cell(self, column: Str) -> Str {
  from self

  at = @names.find(column) else panic("the header was checked")
  unicode.trim(@cells[at])
}

pub fn Row.required(self, column: Str) -> Str {
  from self

  text = @cell(column)
  if text.is_empty() { fail BadRow { message: "the column \"{column}\" is blank" } }
  text
}

pub fn refuse_if_any(take problems: List<Text>) {
  claim fails == (old problems.size > 0)

  if not problems.is_empty() { fail Refusal { problems } }
}

// What the cells of a file's extra columns may hold. Two lone " make one cell of all the rows
// between them, and in a column that nothing reads, only the line breaks give that away.
pub type ExtraCells = anything | one_line

const broken_cell = "a cell of an extra column has a line break: "
  + "write each note on one line, and use no \" as a ditto mark"

// Passes each row to `handle`, and then refuses the file if any row was bad, so that one run lists
// them all.
pub fn each_row(
  file: Str,
  text: Str,
  columns: [Str],
  handle: fn(Row) fails BadRow,
  extras: ExtraCells = :anything,
) {
  header = read_header(file, text, columns, extras)
  var problems = header.check(file, columns)
  var reader = row_reader(text), lines = Deque.of(text.split_inclusive('\n'))
  while advance(edit reader, edit lines) is some(step) {
    match step {
      :need_input => {}
      :invalid(kind) => problems.push("{file}:{reader.line}: {kind.message()}")
      :row => header.pass_row(reader.row, handle) catch bad {
        problems.push("{file}:{reader.line}: {bad.message}")
      }
    }
  }

  refuse_if_any(problems)
}

data Header {
  names: List<Text>,            // trimmed, and in lower case
  written: List<Text>,          // the cells that those come from
  line: Size,                   // where they begin
  one_line_columns: List<Int>,  // the positions of the cells that can't have a line break
}

// The header is read twice. The rows' reader needs it to count each row's cells, but can't rename
// columns, so it wouldn't see that "Line" repeats "line". It would also blame a bad header on every
// row. This reader has neither fault, but it stops at the first row that isn't valid CSV.
fn read_header(file: Str, text: Str, columns: [Str], extras: ExtraCells) -> Header {
  {
    var reader = csv.named_reader(text, ','), one_line_columns = List<Int>()
    written = reader.names
    reader.rename_columns(name => unicode.trim(name).lower_ascii())
    for at, name in reader.names {
      if extras == :one_line and not columns.has(name) { one_line_columns.push(at) }
    }

    Header { names: reader.names, written, line: reader.line, one_line_columns }
  } catch e {
    fail Refusal { problems: ["{file}:{e.line}: {e.kind.message()}"] }
  }
}

// Refuses the file if its rows can't be read, and otherwise returns what's wrong with the header.
fn Header.check(self, file: Str, columns: [Str]) -> List<Text> {
  var problems = List<Text>()
  if @has_line_break(@written) { problems.push("{file}:{@line}: {broken_cell}") }

  // Each of `columns` has to be there, or a misspelled one would pass for a blank one.
  missing = columns.filter(column => not @names.has(column))
  if missing.is_empty() { return problems }
  problems.extend(missing.map(column => "{file}: the column \"{column}\" is missing"))
  fail Refusal { problems }
}

// This and `advance` are inline because they run for every row.
inline fn Header.pass_row(self, cells: [Text], handle: fn(Row) fails BadRow) {
  if @has_line_break(cells) { fail BadRow { message: broken_cell } }

  // A spreadsheet saves an empty row as a line of commas.
  if not cells.all(cell => cell.is_blank()) { handle(Row { names: @names, cells }) }
}

fn Header.has_line_break(self, cells: [Text]) -> Bool {
  @one_line_columns.any(at => cells[at].has('\n') or cells[at].has('\r'))
}

// This reader can go on after a row that isn't valid CSV.
fn row_reader(text: Str) -> csv.LineReader {
  var reader = csv.named_line_reader(',')
  reader.reread_after_error = true
  reader.max_row_bytes = text.size  // The whole file is in memory anyway.
  reader
}

// Gives the reader its next line, beginning with any that a bad row had taken in. Returns none at
// the end of the file.
inline fn advance(edit reader: csv.LineReader, edit lines: Deque<Str>) -> csv.LineResult? {
  if reader.reread_next() is some(again) { return again }
  if lines.pop_front() is some(line) { return reader.add_line(line) }
  if reader.is_mid_row() { reader.end() } else { none }
}
