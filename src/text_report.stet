// The report for people to read: the group, and then each branch with its workings.
import unicode
import ./amount { Decimals }
import ./bridge { Bridge }
import ./chart { Chart }
import ./pack { Group }
import ./presentation { Presentation }
import ./rollup { Row }
import ./scale { Scale }
import ./translation { LineValue }
import ./workings

pub fn write(group: Group, scaled_to: Scale? = none) -> Text {
  shown = Presentation(group, scaled_to)
  before_currency = if scaled_to is some(unit) { "{unit.name} of " } else { "" }
  after_route = if scaled_to is some(unit) { ", in {unit.name}" } else { "" }

  var sections = List<Text>()
  sections.push(
    sentence("Group statement for {group.period}, in {before_currency}{group.currency.code}")
      + sentence("Debits are positive. Opening + Activity + Exchange + Rounding = Closing.")
  )
  sections.push(statement_table(shown.combined, group.chart, shown.decimals))
  for at, branch in group.branches {
    sections.push(sentence("{branch.branch}: {branch.route.join(" to ")}{after_route}"))
    sections.push(statement_table(shown.branches[at], group.chart, shown.decimals))
    sections.push(workings.figures_table(branch, group.chart))
    if branch.route.size > 1 { sections.push(workings.rates_table(branch)) }
  }

  sections.join("\n")
}

// Names come from the input, and a table's cell is made safe for a terminal.
fn sentence(text: Str) -> Text { unicode.format_table([[text]], []) }

fn statement_table(values: [LineValue], chart: Chart, decimals: Decimals) -> Text {
  var cells: List<List<Text>> = [
    ["Line", "Rule", "Opening", "Activity", "Exchange", "Rounding", "Closing"],
  ]
  for row in rollup.rows(values, chart) { cells.push(row_cells(row, chart, decimals)) }
  unicode.format_table(cells, [:left, :left, :right, :right, :right, :right, :right])
}

fn row_cells(row: Row, chart: Chart, decimals: Decimals) -> List<Text> {
  depth = row.headings.size
  match row.entry {
    :heading => [indented(depth - 1, row.headings[depth - 1])]
    :line(value) => {
      line = chart.lines[value.line]
      with_amounts(
        indented(depth, "{line.code} {line.name}"),
        line.role.word(),
        value.bridge,
        decimals,
      )
    }
    :total(sum) => {
      label = if row.headings.last() is some(name) {
        indented(depth - 1, "Total {name}")
      } else {
        "Total"
      }

      with_amounts(label, "", sum, decimals)
    }
  }
}

fn indented(depth: Size, label: Str) -> Text { "  ".repeat(depth) + label }

fn with_amounts(label: Str, rule: Str, value: Bridge, decimals: Decimals) -> List<Text> {
  labels: List<Text> = [label, rule]
  labels + value.columns().map(units => amount.text(units, decimals).with_commas())
}
