// Reads what the branches sent in, as one balanced statement for each.
import big { Integer }
import ./amount
import ./chart { Chart }
import ./currencies { Currencies, Currency }
import ./exact { Origin }
import ./period { Period }
import ./sheet { BadRow, Refusal, Row }
import ./statement { Figure, Statement }
import ./valuation
import ./when { When }

pub const file = "branches.csv"
pub const opening_file = "opening.csv"
pub const movements_file = "movements.csv"

pub const columns: [Str] = ["branch", "currency", "period"]
pub const figure_columns: [Str] = ["branch", "line", "amount", "when"]

// A statement that hasn't been checked yet.
data Draft { currency: Currency, figures: List<Figure> = [] }

// The statements come with their period, so they can't be run against another period's rates.
pub type Branches { pub readonly period: Period, drafts: Map<Text, Draft> }

pub fn read(text: Str, currency_table: Currencies) -> Branches {
  var drafts = Map<Text, Draft>(), first_period: Period? = none
  sheet.each_row(file, text, columns, row => {
    branch = row.required("branch")
    if drafts.has(branch) { fail BadRow { message: "{branch} is listed twice" } }
    code = row.required("currency")
    currency = currency_table.get(code)
      else fail BadRow { message: "{code} isn't in {currencies.file}" }
    reported = period.read_cell(row.required("period"))
    if first_period is some(first) and first != reported {
      fail BadRow { message: "{branch} reports {reported}, but the first branch reports {first}" }
    }

    first_period = reported
    drafts[branch] = Draft { currency }
  })

  Branches {
    period: first_period else fail Refusal { problems: ["{file}: no branch is listed"] },
    drafts,
  }
}

pub fn Branches.read_figures(edit self, origin: Origin, text: Str, chart: Chart) {
  name = match origin {
    :opening => opening_file
    :movement => movements_file
  }

  reported = @period
  sheet.each_row(name, text, figure_columns, row => {
    branch = row.required("branch")
    edit draft = @drafts.get(branch) else fail BadRow { message: "{branch} isn't in {file}" }
    draft.figures.push(read_figure(row, origin, draft.currency, reported, chart))
  }, extras: :one_line)
}

fn read_figure(
  row: Row,
  origin: Origin,
  currency: Currency,
  reported: Period,
  chart: Chart,
) -> Figure {
  code = row.required("line")
  line = chart.read_code(code)
  :posted(rule) = chart.lines[line].role else fail BadRow {
    message: "line {code} is worked out by the translation, and takes no figures",
  }

  units = currency.read_amount(row.required("amount"))
  when = When.read(rule, row.cell("when"))
  Figure { line, units, valuation: valuation.choose(rule, origin, when, reported) }
}

spec fn Draft.is_sound(self) -> Bool {
  not @figures.is_empty()
    and statement.net(@figures, :opening) == 0
    and statement.net(@figures, :movement) == 0
}

spec fn is_as_sent(made: Statement, branch: Text, draft: Draft) -> Bool {
  made.branch == branch and made.currency == draft.currency and made.figures == draft.figures
}

// Refuses them all if any doesn't balance, since the group's totals would be wrong without it.
pub fn Branches.into_statements(take self) -> List<Statement> {
  claim succeeds == every _, draft in old @drafts { draft.is_sound() }

  // Every branch gets one statement, which has just what it sent.
  claim if succeeds {
    result.size == (old @drafts).size and every at, sent in (old @drafts).entry_list() {
      is_as_sent(result[at], sent.key, sent.value)
    }
  }

  var statements = List<Statement>(), problems = List<Text>()
  for branch, draft in @drafts {
    if draft.figures.is_empty() { problems.push("{branch}: the statement has no figures") }
    balanced = Statement(branch, draft.currency, draft.figures) catch gap {
      problems.extend(imbalance(branch, "opening figures", gap.opening, draft.currency))
      problems.extend(imbalance(branch, "movements", gap.movements, draft.currency))
      continue
    }

    statements.push(balanced)
  }

  sheet.refuse_if_any(problems)
  statements
}

fn imbalance(branch: Str, part: Str, net: Integer, currency: Currency) -> List<Text> {
  claim result.is_empty() == (net.value() == 0)

  if net.is_zero() { return [] }
  sides = if net.negative { "credits exceed debits" } else { "debits exceed credits" }
  gap = amount.text(net.abs(), currency.decimals)
  ["{branch}: the {part} don't balance: {sides} by {gap} {currency.code}"]
}
