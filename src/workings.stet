// The source figures and rates behind a branch's translation, so that a reader can check it by
// hand.
import unicode
import ./amount
import ./chart { Chart }
import ./rates { Leg }
import ./translation { Translation }

pub fn figures_table(branch: Translation, chart: Chart) -> Text {
  var cells = List<List<Text>>()
  cells.push(["Line", "Figure", branch.currency.code, "Enters at", "Closes at"])
  for figure in branch.figures {
    cells.push([
      chart.lines[figure.line].code,
      figure.valuation.origin.name,
      amount.text(figure.units, branch.currency.decimals).with_commas(),
      "{figure.valuation.enters_at}",
      "{figure.valuation.closes_at}",
    ])
  }

  unicode.format_table(cells, [:left, :left, :right])
}

// Each rate as the table quotes it, with a column for each step of the route.
pub fn rates_table(branch: Translation) -> Text {
  var header: List<Text> = ["Rate"]
  for at in 1..branch.route.size { header.push("{branch.route[at - 1]} to {branch.route[at]}") }
  rows = branch.rates_used.map((basis, legs) => {
    label: List<Text> = ["{basis}"]
    label + legs.map(operation)
  })

  unicode.format_table([header] + rows.sorted(), [])
}

fn operation(leg: Leg) -> Text {
  if leg.is_inverted { "/ {leg.quote.written}" } else { "x {leg.quote.written}" }
}
