// The report for a spreadsheet: a row for each line and each total, of the group and of each
// branch.
import csv
import ./amount
import ./pack { Group }
import ./rollup
import ./translation { LineValue }

// In a column of words, a code such as 0100 or 1.10 is marked as text, or a spreadsheet would turn
// it into another number.
table Column | format: csv.ColumnFormat {
  period     | :general
  currency   | :words
  branch     | :words
  row        | :words
  heading    | :words
  line       | :words
  name       | :words
  rule       | :words
  opening    | :general
  activity   | :general
  exchange   | :general
  rounding   | :general
  closing    | :general
}

pub fn write(group: Group) -> Text {
  var out = csv.Writer.for_people(',', Column.all.map(column => column.format), line_ending: :lf)
  for column in Column.all { out.write_cell(column.name) }
  out.end_row()

  // No branch has a blank name, so that stands for the group.
  write_statement(edit out, "", rollup.combine(group.branches), group)
  for branch in group.branches {
    write_statement(edit out, branch.branch, branch.values, group)
  }

  // Excel needs a byte-order mark to read UTF-8. It's left off where it makes no difference, since
  // some other programs take it for part of the first column's name.
  report = out.take_text()
  if report.is_ascii() { report } else { "\u{feff}" + report }
}

fn write_statement(edit out: csv.Writer, branch: Str, values: [LineValue], group: Group) {
  for row in rollup.rows(values, group.chart) {
    var cells: List<Text> = ["{group.period}", group.currency.code, branch]
    path = row.headings.join(" > ")
    shown = match row.entry {
      :heading => continue
      :line(value) => {
        line = group.chart.lines[value.line]
        cells.extend(["line", path, line.code, line.name, line.role.word()])
        value.bridge
      }
      :total(sum) => {
        cells.extend(["total", path, "", "", ""])
        sum
      }
    }

    out.write_row(cells + shown.columns().map(units => amount.text(units, group.currency.decimals)))
  }
}
