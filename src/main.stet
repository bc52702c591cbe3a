// Reads the input files, and prints the report. Nothing else uses the outside world.
import cli
import io
import system
import ./branches
import ./chart
import ./csv_report
import ./currencies
import ./pack { Pack }
import ./rates
import ./text_report

const refused: u8 = 1
const unreadable: u8 = 2
const output_lost: u8 = 3

type Format = text | csv

// Translates branch statements into one reporting currency, and explains every change as activity,
// exchange movement or rounding. FOLDER holds currencies.csv, rates.csv, lines.csv, branches.csv,
// opening.csv and movements.csv.
data Options {
  folder: cli.File,        // where the input files are
  into: Text,              // the reporting currency
  format: Format = :text,  // how to write the report
}

Options is cli.Cli {
  folder as "FOLDER", into as "--into CURRENCY", format as "--format"
}

fn read_pack(folder: Path) -> Pack {
  Pack {
    currencies: io.read_text("{folder}/{currencies.file}"),
    rates: io.read_text("{folder}/{rates.file}"),
    lines: io.read_text("{folder}/{chart.file}"),
    branches: io.read_text("{folder}/{branches.file}"),
    opening: io.read_text("{folder}/{branches.opening_file}"),
    movements: io.read_text("{folder}/{branches.movements_file}"),
  }
}

fn main() -> u8 {
  // Nothing is printed unless every statement was translated.
  claim before io.write_stdout(_) { Pack.translate returned _ }
  claim never uses Stdout except [io.write_stdout, cli.read, cli.report]  // cli prints --help.

  // Nor does a run that printed no report pass for a good one, unless it only printed the help.
  claim if result == 0 { io.write_stdout returned _ or cli.report called }

  options = cli.read<Options>("translate", reject_repeats: true) catch e { return cli.report(e) }
  input = read_pack(options.folder.path()) catch e {
    return io.report(unreadable, "translate: {e}")
  }

  group = input.translate(options.into) catch refusal {
    for problem in refusal.problems { Log.line("translate: {system.unquoted_line(problem)}") }
    return refused
  }

  report = match options.format {
    :text => text_report.write(group)
    :csv => csv_report.write(group)
  }

  io.write_stdout(report) catch e {
    return io.report(output_lost, "translate: the report is incomplete: {e}")
  }

  0
}
