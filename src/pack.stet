// Turns the reporting team's files into translated statements, or says why it can't.
import ./branches
import ./chart { Chart }
import ./currencies { Currency }
import ./period { Period }
import ./rates
import ./sheet { Refusal }
import ./translation { Translation }

// The text of each input file.
pub data Pack {
  currencies: Text,
  rates: Text,
  lines: Text,
  branches: Text,
  opening: Text,
  movements: Text,
}

pub data Group { period: Period, currency: Currency, chart: Chart, branches: List<Translation> }

pub fn Pack.translate(self, into: Str) -> Group {
  known = currencies.read(@currencies)
  target = known.get(into)
    else fail Refusal { problems: ["the reporting currency {into} isn't in {currencies.file}"] }
  quotes = rates.read(@rates)
  lines = chart.read(@lines)
  var sent = branches.read(@branches, known)
  sent.read_figures(:opening, @opening, lines)
  sent.read_figures(:movement, @movements, lines)
  reported = sent.period

  var translated = List<Translation>(), problems = List<Text>()
  for source in sent.into_statements() {
    route = known.route(source.currency, target)
    one = translation.translate(source, target, route, quotes, lines) catch missing {
      for key in missing.keys {
        problems.push("{source.branch}: {rates.file} has no {key.description()}")
      }

      continue
    }

    translated.push(one)
  }

  sheet.refuse_if_any(problems)

  Group { period: reported, currency: target, chart: lines, branches: translated }
}
