// The report for a spreadsheet: a row for each line and each total, of the group and of each
// branch.
import csv
import ./amount { Decimals }
import ./chart { Chart }
import ./pack { Group }
import ./presentation { Presentation }
import ./rollup
import ./scale { Scale }
import ./translation { LineValue }

// In a column of words, a code such as 0100 or 1.10 is marked as text, or a spreadsheet would turn
// it into another number.
table Column | format: csv.ColumnFormat {
  period     | :general
  currency   | :words
  branch     | :words
  row        | :words
  heading    | :words
  line       | :words
  name       | :words
  rule       | :words
  opening    | :general
  activity   | :general
  exchange   | :general
  rounding   | :general
  closing    | :general
}

pub fn write(group: Group, scaled_to: Scale? = none) -> Text {
  var out = csv.Writer.for_people(',', Column.all.map(column => column.format), line_ending: :lf)
  for column in Column.all { out.write_cell(column.name) }
  out.end_row()

  shown = Presentation(group, scaled_to)
  suffix = if scaled_to is some(unit) { " {unit.name}" } else { "" }
  period = "{group.period}"
  currency = group.currency.code + suffix

  // No branch has a blank name, so that stands for the group.
  write_statement(edit out, [period, currency, ""], shown.combined, group.chart, shown.decimals)
  for at, branch in group.branches {
    labels: [Str] = [period, currency, branch.branch]
    write_statement(edit out, labels, shown.branches[at], group.chart, shown.decimals)
  }

  // Excel needs a byte-order mark to read UTF-8. It's left off where it makes no difference, since
  // some other programs take it for part of the first column's name.
  report = out.take_text()
  if report.is_ascii() { report } else { "\u{feff}" + report }
}

// Each row begins with `labels`.
fn write_statement(
  edit out: csv.Writer,
  labels: [Str],
  values: [LineValue],
  chart: Chart,
  decimals: Decimals,
) {
  for row in rollup.rows(values, chart) {
    var cells = labels.map(label => Text(label))
    path = row.headings.join(" > ")
    shown = match row.entry {
      :heading => continue
      :line(value) => {
        line = chart.lines[value.line]
        cells.extend(["line", path, line.code, line.name, line.role.word()])
        value.bridge
      }
      :total(sum) => {
        cells.extend(["total", path, "", "", ""])
        sum
      }
    }

    out.write_row(cells + shown.columns().map(units => amount.text(units, decimals)))
  }
}
