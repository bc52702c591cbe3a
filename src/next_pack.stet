// Writes the next period's input files, from this period's.
import big { Integer }
import csv
import ./amount
import ./branches
import ./carried
import ./carry
import ./chart
import ./currencies { Currency }
import ./pack { Group, Pack }
import ./period { Period }
import ./pricing { Prices }
import ./sheet
import ./statement { Figure }
import ./translation { Translation }
import ./when

// What one branch begins the next period with: its opening figures, and each line's value.
data Handover {
  branch: Text,
  currency: Currency,
  figures: List<Figure>,
  values: Map<Size, Integer>,
}

// `group` is the translation of `input`.
pub fn make(input: Pack, group: Group, next: Period, is_year_end: Bool) -> Pack {
  spec follows = next.first.day_number() == group.period.last.day_number() + 1
  spec has_retained = any line in group.chart.lines { line.role == :posted(:retained) }
  claim succeeds == (follows and (has_retained or not is_year_end))
  claim if succeeds {
    result.currencies == input.currencies
      and result.rates == input.rates
      and result.lines == input.lines
  }

  check_request(group, next, is_year_end)
  handovers = group.branches.map(branch => hand_over(branch, group, next, is_year_end))
  Pack {
    currencies: input.currencies,
    rates: input.rates,
    lines: input.lines,
    branches: branches_text(handovers, next),
    opening: opening_text(handovers, group),
    movements: movements_text(),
    carried: carried_text(handovers, group),
  }
}

fn check_request(group: Group, next: Period, is_year_end: Bool) {
  var problems = List<Text>()
  if next.eve() != group.period.last { problems.push(wrong_start(group.period, next)) }
  if is_year_end and group.chart.retained is none {
    problems.push("--year-end needs a line with the rule retained in {chart.file}")
  }

  sheet.refuse_if_any(problems)
}

fn wrong_start(reported: Period, next: Period) -> Text {
  day = reported.last.plus_days(1)
    else return "no period can follow {reported}, as it would have to begin on 10000-01-01"
  "the period after {reported} has to begin on {day}, but {next} begins on {next.first}"
}

fn hand_over(branch: Translation, group: Group, next: Period, is_year_end: Bool) -> Handover {
  var values = Map.of(branch.values, value => (value.line, value.bridge.closing))
  figures = if is_year_end and group.chart.retained is some(retained) {
    closed = carry.close_year(branch.figures, group.chart, retained)

    // The retained line is valued afresh, since adding up rounded lines could be a unit out.
    values[retained] = closing_value(closed, retained, branch, group.currency)
    carry.forward(closed, next)
  } else {
    carry.forward(branch.figures, next)
  }

  Handover { branch: branch.branch, currency: branch.currency, figures, values }
}

// What the figures on this line close at, at the rates that the branch was translated with.
fn closing_value(figures: [Figure], line: Size, branch: Translation, target: Currency) -> Integer {
  prices = Prices(branch.rates_used, branch.currency.decimals, target.decimals)
  prices.value_of(figures.filter(figure => figure.line == line)).rounded().closing
}

fn branches_text(handovers: [Handover], next: Period) -> Text {
  var out = new_file(branches.columns)
  for one in handovers { out.write_row([one.branch, one.currency.code, "{next}"]) }
  out.take_text()
}

fn opening_text(handovers: [Handover], group: Group) -> Text {
  var out = new_file(branches.figure_columns)
  for one in handovers {
    for figure in one.figures {
      line = group.chart.lines[figure.line]
      units = amount.text(figure.units, one.currency.decimals)
      dated = when.write(line.role, figure.valuation.enters_at)
      out.write_row([one.branch, line.code, units, dated])
    }
  }

  out.take_text()
}

fn movements_text() -> Text {
  var out = new_file(branches.figure_columns)
  out.take_text()
}

// It has a row for each line that opening.csv has.
fn carried_text(handovers: [Handover], group: Group) -> Text {
  var out = new_file(carried.columns)
  for one in handovers {
    for same_line in one.figures.chunks_by(figure => figure.line) {
      line = same_line[0].line
      value = amount.text(one.values[line], group.currency.decimals)
      out.write_row([one.branch, group.chart.lines[line].code, group.currency.code, value])
    }
  }

  out.take_text()
}

// This program reads these files back, so a code gets no mark for a spreadsheet, as it does in the
// CSV report.
fn new_file(columns: [Str]) -> csv.Writer {
  var out = csv.Writer.for_programs(',', line_ending: :lf)
  for column in columns { out.write_cell(column) }
  out.end_row()
  out
}
