// Turns the reporting team's files into translated statements, or says why it can't.
import ./branches
import ./carried { Carried }
import ./chart { Chart }
import ./currencies { Currencies, Currency }
import ./leftovers
import ./period { Period }
import ./pricing
import ./rates { Rates }
import ./sheet { Refusal }
import ./statement { Statement }
import ./translation { Translation }

// The text of each input file.
pub data Pack {
  currencies: Text,
  rates: Text,
  lines: Text,
  branches: Text,
  opening: Text,
  movements: Text,
  carried: Text? = none,
}

// What a report is made from.
pub type Group {
  pub readonly period: Period,
  pub readonly currency: Currency,
  pub readonly chart: Chart,
  pub readonly branches: List<Translation>,
}
  // What a branch has wholly disposed of doesn't stay in its statement.
  claim every branch in @branches {
    every value in branch.values { not leftovers.is_leftover(branch, value, @chart) }
  }

  // Each branch's statement ends with the chart's rounding line.
  claim every branch in @branches { branch.values.last()?.line == @chart.rounding }

pub fn Pack.translate(self, into: Str) -> Group {
  // Once the files are sound and balanced, only a missing rate, a leftover or a mismatch with
  // carried.csv refuses the run.
  claim if fails {
    not branches.Branches.into_statements returned _ or translate_all failed or Group.new failed
  }

  currency_table = currencies.read(@currencies)
  target = currency_table.get(into)
    else fail Refusal { problems: ["the reporting currency {into} isn't in {currencies.file}"] }
  rate_table = rates.read(@rates)
  chart = chart.read(@lines)
  var sent = branches.read(@branches, currency_table)
  sent.read_figures(:opening, @opening, chart)
  sent.read_figures(:movement, @movements, chart)
  expected = if @carried is some(text) {
    carried.read(text, currency_table, target)
  } else {
    Carried {}
  }

  reported = sent.period
  translated = translate_all(sent.into_statements(), target, currency_table, rate_table, chart)
  Group(reported, target, chart, translated, expected)
}

fn Group.new(
  reported: Period,
  take target: Currency,
  take chart: Chart,
  take translated: List<Translation>,
  expected: Carried,
) -> Group {
  proved require every branch in translated { branch.values.last()?.line == chart.rounding }
  claim succeeds
    == (expected.matches(old translated, old chart)
      and not leftovers.are_in(old translated, old chart))
  claim if succeeds { identical(result.branches, old translated) }

  leftovers.check(translated, chart, target)
  expected.check(translated, chart, target)
  Group { period: reported, currency: target, chart, branches: translated }
}

fn translate_all(
  statements: [Statement],
  target: Currency,
  currency_table: Currencies,
  rate_table: Rates,
  chart: Chart,
) -> List<Translation> {
  // One missing rate refuses them all, and nothing else does.
  claim succeeds == every source in statements {
    pricing.has_rates(rate_table, source.figures, currency_table.route(source.currency, target))
  }

  // No branch is left out or counted twice.
  claim if succeeds {
    result.size == statements.size and every at, source in statements {
      result[at].translates(source, target, rate_table, chart)
    }
  }

  claim if succeeds {
    every at, source in statements {
      result[at].route == currency_table.route(source.currency, target)
    }
  }

  var translated = List<Translation>(), problems = List<Text>()
  for at, source in statements {
    invariant if problems.is_empty() {
      translated.size == at and every done, one in translated {
        one.translates(statements[done], target, rate_table, chart)
      }
    }

    route = currency_table.route(source.currency, target)
    one = translation.translate(source, target, route, rate_table, chart) catch missing {
      for key in missing.keys {
        problems.push("{source.branch}: {rates.file} has no {key.description()}")
      }

      continue
    }

    translated.push(one)
  }

  sheet.refuse_if_any(problems)
  translated
}
