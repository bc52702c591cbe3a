// Writes the next period's input files, from this period's.
import big { Integer }
import csv
import ./amount
import ./branches
import ./carried
import ./carry
import ./chart
import ./pack { Group, Pack }
import ./period { Period }
import ./pricing { Prices }
import ./sheet
import ./statement { Figure }
import ./translation { Translation }
import ./when

// `group` is the translation of `input`.
pub fn make(input: Pack, group: Group, next: Period, is_year_end: Bool) -> Pack {
  spec follows = next.first.day_number() == group.period.last.day_number() + 1
  spec has_retained = any line in group.chart.lines { line.role == :posted(:retained) }
  claim succeeds == (follows and (has_retained or not is_year_end))
  claim if succeeds {
    result.currencies == input.currencies
      and result.rates == input.rates
      and result.lines == input.lines
  }

  var problems = List<Text>()
  if next.eve() != group.period.last { problems.push(wrong_start(group.period, next)) }
  if is_year_end and group.chart.retained is none {
    problems.push("--year-end needs a line with the rule retained in {chart.file}")
  }

  sheet.refuse_if_any(problems)

  var listed = new_file(branches.columns), opening = new_file(branches.figure_columns)
  var values = new_file(carried.columns)
  for branch in group.branches {
    listed.write_row([branch.branch, branch.currency.code, "{next}"])
    closed = if is_year_end and group.chart.retained is some(retained) {
      carry.close_year(branch.figures, group.chart, retained)
    } else {
      branch.figures
    }

    figures = carry.forward(closed, next)
    for figure in figures {
      line = group.chart.lines[figure.line]
      units = amount.text(figure.units, branch.currency.decimals)
      opening.write_row([
        branch.branch,
        line.code,
        units,
        when.write(line.role, figure.valuation.enters_at),
      ])
    }

    closings = closing_values(branch, closed, group)
    for same_line in figures.chunks_by(figure => figure.line) {
      line = same_line[0].line
      value = amount.text(closings[line], group.currency.decimals)
      values.write_row([branch.branch, group.chart.lines[line].code, group.currency.code, value])
    }
  }

  var movements = new_file(branches.figure_columns)
  Pack {
    currencies: input.currencies,
    rates: input.rates,
    lines: input.lines,
    branches: listed.take_text(),
    opening: opening.take_text(),
    movements: movements.take_text(),
    carried: values.take_text(),
  }
}

// What the branch's lines close at, and so will open at. Only the retained line can have gained
// figures in `closed`, and it's valued afresh, since adding up rounded lines could be a unit out.
fn closing_values(branch: Translation, closed: [Figure], group: Group) -> Map<Size, Integer> {
  var values = Map.of(branch.values, value => (value.line, value.bridge.closing))
  if group.chart.retained is some(retained) {
    prices = Prices(branch.rates_used, branch.currency.decimals, group.currency.decimals)
    kept = closed.filter(figure => figure.line == retained)
    values[retained] = prices.value_of(kept).rounded().closing
  }

  values
}

fn wrong_start(reported: Period, next: Period) -> Text {
  day = reported.last.plus_days(1)
    else return "no period can follow {reported}, as it would have to begin on 10000-01-01"
  "the period after {reported} has to begin on {day}, but {next} begins on {next.first}"
}

// This program reads these files back, so a code gets no mark for a spreadsheet, as it does in the
// CSV report.
fn new_file(columns: [Str]) -> csv.Writer {
  var out = csv.Writer.for_programs(',', line_ending: :lf)
  for column in columns { out.write_cell(column) }
  out.end_row()
  out
}
