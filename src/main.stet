// Reads the input files, writes the next period's, and prints the report. Nothing else uses the
// outside world.
import cli
import file_trees
import io
import system
import ./branches
import ./carried
import ./chart
import ./csv_report
import ./currencies
import ./next_pack
import ./pack { Pack }
import ./period { Period }
import ./rates
import ./scale { Scale }
import ./sheet { Refusal }
import ./text_report

const refused: u8 = 1
const unreadable: u8 = 2
const already_exists: u8 = 2
const output_lost: u8 = 3

type Format = text | csv

// Translates branch statements into one reporting currency, and explains every change as activity,
// exchange movement or rounding. FOLDER holds currencies.csv, rates.csv, lines.csv, branches.csv,
// opening.csv and movements.csv, and may hold carried.csv.
data Options {
  folder: cli.File,        // where the input files are
  into: Text,              // the reporting currency
  format: Format = :text,  // how to write the report
  scale: Scale?,           // show the statements in whole thousands or millions
  next: Period?,           // the period after this one, such as 2027-Q1
  to: cli.File?,           // a new folder for that period's input files
  year_end: Bool,          // move the average lines to the retained line there
}
  where (next is none) == (to is none), "--next and --to go together",
    not year_end or next is not none, "--year-end needs --next and --to"

Options is cli.Cli {
  folder as "FOLDER",
  into as "--into CURRENCY",
  format as "--format",
  scale as "--scale",
  next as "--next PERIOD",
  to as "--to NEW"
}

fn read_pack(folder: Path) -> Pack {
  Pack {
    currencies: io.read_text("{folder}/{currencies.file}"),
    rates: io.read_text("{folder}/{rates.file}"),
    lines: io.read_text("{folder}/{chart.file}"),
    branches: io.read_text("{folder}/{branches.file}"),
    opening: io.read_text("{folder}/{branches.opening_file}"),
    movements: io.read_text("{folder}/{branches.movements_file}"),
    carried: read_if_there("{folder}/{carried.file}"),
  }
}

// A broken link counts as there, so that it can't pass for a file that was left out on purpose.
fn read_if_there(path: Path) -> Text? {
  if io.exists(path) { io.read_text(path) } else { none }
}

// The folder appears whole or not at all, and never in place of anything else.
fn save_pack(files: Pack, folder: Path) {
  options = system.TreeOptions { max_total_bytes: Size.largest(), mode: 0o666 }
  file_trees.save_tree_with(folder, options, (edit tree) => {
    tree.add_file(currencies.file, add => add(files.currencies))
    tree.add_file(rates.file, add => add(files.rates))
    tree.add_file(chart.file, add => add(files.lines))
    tree.add_file(branches.file, add => add(files.branches))
    tree.add_file(branches.opening_file, add => add(files.opening))
    tree.add_file(branches.movements_file, add => add(files.movements))
    if files.carried is some(values) { tree.add_file(carried.file, add => add(values)) }
  })
}

fn refuse(refusal: Refusal) -> u8 {
  for problem in refusal.problems { Log.line("translate: {system.unquoted_line(problem)}") }
  refused
}

fn main() -> u8 {
  // Nothing is printed unless every statement was translated.
  claim before io.write_stdout(_) { Pack.translate returned _ }
  claim never uses Stdout except [io.write_stdout, cli.read, cli.report]  // cli prints --help.

  // Nor does a run that printed no report pass for a good one, unless it only printed the help.
  claim if result == 0 { io.write_stdout returned _ or cli.report called }

  // A refused run creates nothing, and no report follows a new folder that couldn't be written.
  claim before save_pack(_, _) { Pack.translate returned _ and next_pack.make returned _ }
  claim if next_pack.make failed or save_pack failed { io.write_stdout never called }
  claim never uses files except [files.read, save_pack]

  options = cli.read<Options>("translate", reject_repeats: true) catch e { return cli.report(e) }
  if options.to is some(new) {
    is_taken = io.exists(new.path()) catch e { return io.report(output_lost, "translate: {e}") }
    if is_taken {
      return io.report(already_exists, "translate: {new} already exists")
    }
  }

  input = read_pack(options.folder.path()) catch e {
    return io.report(unreadable, "translate: {e}")
  }

  group = input.translate(options.into) catch refusal { return refuse(refusal) }
  if options.next is some(next) and options.to is some(new) {
    files = next_pack.make(input, group, next, options.year_end) catch refusal {
      return refuse(refusal)
    }

    save_pack(files, new.path()) catch e {
      // Another run may have made it in the meantime.
      if e.code == "exists" {
        return io.report(already_exists, "translate: {new} already exists")
      }

      return io.report(output_lost, "translate: {new} couldn't be written: {e}")
    }
  }

  report = match options.format {
    :text => text_report.write(group, options.scale)
    :csv => csv_report.write(group, options.scale)
  }

  io.write_stdout(report) catch e {
    return io.report(output_lost, "translate: the report is incomplete: {e}")
  }

  0
}
