// The report for people to read: the group, and then each branch with its workings.
import unicode
import ./amount
import ./bridge { Bridge }
import ./pack { Group }
import ./rollup { Row }
import ./translation { LineValue }
import ./workings

pub fn write(group: Group) -> Text {
  var sections = List<Text>()
  sections.push(
    sentence("Group statement for {group.period}, in {group.currency.code}")
      + sentence("Debits are positive. Opening + Activity + Exchange + Rounding = Closing.")
  )
  sections.push(statement_table(rollup.combine(group.branches), group))
  for branch in group.branches {
    sections.push(sentence("{branch.branch}: {branch.route.join(" to ")}"))
    sections.push(statement_table(branch.values, group))
    sections.push(workings.figures_table(branch, group.chart))
    if branch.route.size > 1 { sections.push(workings.rates_table(branch)) }
  }

  sections.join("\n")
}

// Names come from the input, and a table's cell is made safe for a terminal.
fn sentence(text: Str) -> Text { unicode.format_table([[text]], []) }

fn statement_table(values: [LineValue], group: Group) -> Text {
  var cells: List<List<Text>> = [
    ["Line", "Rule", "Opening", "Activity", "Exchange", "Rounding", "Closing"],
  ]
  for row in rollup.rows(values, group.chart) { cells.push(row_cells(row, group)) }
  unicode.format_table(cells, [:left, :left, :right, :right, :right, :right, :right])
}

fn row_cells(row: Row, group: Group) -> List<Text> {
  depth = row.headings.size
  match row.entry {
    :heading => [indented(depth - 1, row.headings[depth - 1])]
    :line(value) => {
      line = group.chart.lines[value.line]
      with_amounts(
        indented(depth, "{line.code} {line.name}"),
        line.role.word(),
        value.bridge,
        group,
      )
    }
    :total(sum) => {
      label = if row.headings.last() is some(name) {
        indented(depth - 1, "Total {name}")
      } else {
        "Total"
      }

      with_amounts(label, "", sum, group)
    }
  }
}

fn indented(depth: Size, label: Str) -> Text { "  ".repeat(depth) + label }

fn with_amounts(label: Str, rule: Str, value: Bridge, group: Group) -> List<Text> {
  labels: List<Text> = [label, rule]
  labels + value.columns().map(units => amount.text(units, group.currency.decimals).with_commas())
}
