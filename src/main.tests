// Runs the real main on a simulated machine, with its input in the folder `in`. The tests that use
// these helpers are in command/, with a file for each topic.
import csv
import io
import server/scenarios { CommandResult, main_host, read_file, run_command, write_file }
import ./packs { text_of }

pub const example: [(Str, [u8])] = embed "../example/"
pub const start_next = "in --into EUR --next 2027-Q1 --to next"
pub const needs_day = "a disposal needs the day of the figure that it reverses"

// The folder is a copy of example/.
pub fn with_example(scene: fn()) {
  scenarios.run(main, autostart: false, () => {
    for (name, contents) in example { write_file("in/{name}", contents) }
    scene()
  })
}

// The folder has these six files.
pub fn with_pack(files: Pack, scene: fn()) {
  scenarios.run(main, autostart: false, () => {
    write_file("in/currencies.csv", files.currencies)
    write_file("in/rates.csv", files.rates)
    write_file("in/lines.csv", files.lines)
    write_file("in/branches.csv", files.branches)
    write_file("in/opening.csv", files.opening)
    write_file("in/movements.csv", files.movements)
    scene()
  })
}

// The rows below the header of one of the example's files.
pub fn example_rows(name: Str) -> List<Text> {
  (_, contents) = example.first_where(file => file.0 == name) else panic("the example has it")
  contents.utf8_lossy().lines()[1..].map(row => Text(row))
}

pub fn contents_of(name: Str, folder: Str = "in") -> Text {
  read_file("{folder}/{name}") else panic("the folder has that file")
}

pub fn change(name: Str, before: Str, after: Str, folder: Str = "in") {
  contents = contents_of(name, folder)
  expect contents.contains(before)
  write_file("{folder}/{name}", contents.replace(before, after))
}

pub fn add_rows(name: Str, rows: [Text], folder: Str = "in") {
  write_file("{folder}/{name}", contents_of(name, folder) + text_of(rows))
}

pub fn names_in(folder: Path) -> List<Text> {
  main_host().run_function(() => io.list_names(folder) catch _ { panic("that's a folder") })
}

// Runs a command that mustn't create anything, even a temporary folder.
pub fn run_in_vain(arguments: Str) -> CommandResult {
  before = names_in(".")
  run = run_command(arguments)
  expect names_in(".") == before
  run
}

pub fn refusal(problems: [Text]) -> CommandResult {
  CommandResult { exit_code: 1, stderr: text_of(problems.map(problem => "translate: {problem}")) }
}

// Runs the command for a CSV report. Checks each row's currency, and returns the cells after it.
fn report_cells(arguments: Str, currency: Str) -> List<List<Text>> {
  run = run_command("{arguments} --format csv")
  expect (run.exit_code, run.stderr) == (0, "")
  rows = csv.rows(run.stdout, ',')
  expect rows[1..].all(row => row[1] == currency)
  rows[1..].map(row => copy row[2..])
}

// The same, with each row's cells joined by commas.
pub fn report_rows(arguments: Str, currency: Str) -> List<Text> {
  report_cells(arguments, currency).map(row => row.join(","))
}

// Each line of each branch, with its five amounts in euros.
pub fn branch_lines(folder: Str = "in") -> List<Text> {
  report_cells("{folder} --into EUR", "EUR")
    .filter(row => not row[0].is_empty() and row[1] == "line")
    .map(row => "{row[0]} {row[3]} {row[6..].join(" ")}")
}
