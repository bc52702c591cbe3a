// The report for a spreadsheet: a row for each line and each total, of the group and of each
// branch.
import csv
import ./amount
import ./pack { Group }
import ./rollup
import ./translation { LineValue }

const header = "period,currency,branch,row,heading,line,name,rule,"
  + "opening,activity,exchange,rounding,closing"

pub fn write(group: Group) -> Text {
  var out = csv.Writer.for_people(',', line_ending: :lf)
  for name in header.split(',') { out.write_cell(name) }
  out.end_row()

  // No branch has a blank name, so that stands for the group.
  write_statement(edit out, "", rollup.combine(group.branches), group)
  for branch in group.branches {
    write_statement(edit out, branch.branch, branch.values, group)
  }

  out.take_text()
}

fn write_statement(edit out: csv.Writer, branch: Str, values: [LineValue], group: Group) {
  for row in rollup.rows(values, group.chart) {
    var cells: List<Text> = ["{group.period}", group.currency.code, branch]
    path = row.headings.join(" > ")
    shown = match row.entry {
      :heading => continue
      :line(value) => {
        line = group.chart.lines[value.line]
        cells.extend(["line", path, line.code, line.name, line.role.word()])
        value.bridge
      }
      :total(sum) => {
        cells.extend(["total", path, "", "", ""])
        sum
      }
    }

    out.write_row(cells + shown.columns().map(units => amount.text(units, group.currency.decimals)))
  }
}
