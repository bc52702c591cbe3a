// Translates one branch's statement into the reporting currency.
import big { Integer }
import ./amount
import ./bridge { Bridge, Column }
import ./chart { Chart }
import ./currencies { Currency }
import ./exact { Exact }
import ./rates { Basis, Leg, Missing, Rates }
import ./ratio { Ratio }
import ./statement { Figure, Statement }
import ./valuation { Valuation }

// `line` is a position in the chart.
pub data LineValue { line: Size, bridge: Bridge }

pub type Translation {
  pub readonly branch: Text,
  pub readonly currency: Currency,
  pub readonly route: List<Text>,
  pub readonly rates_used: Map<Basis, List<Leg>>,
  pub readonly figures: List<Figure>,  // merged, and in the chart's order
  pub readonly values: List<LineValue>,
}
  // The translated statement still balances.
  claim @values.sum(value => value.bridge.opening.value()) == 0
  claim @values.sum(value => value.bridge.closing.value()) == 0

// What the smallest unit of the branch's currency is worth in that of the reporting currency.
type UnitRates = Map<Basis, Ratio>

// `route` leads from the statement's currency to `target`.
pub fn translate(
  source: Statement,
  target: Currency,
  route: [Text],
  known: Rates,
  lines: Chart,
) -> Translation {
  require not route.is_empty()

  var figures = merged(source.figures)
  figures.sort_by(figure => (figure.line, Int(figure.valuation.origin)))
  rates_used = find_rates(figures, route, known)
  shift = Ratio.power_of_ten(target.decimals - source.currency.decimals)
  unit_rates =
    Map.of_pairs(rates_used.map((basis, legs) => (basis, rates.product(legs).times(shift))))

  var values = List<LineValue>()
  for same_line in figures.chunks_by(figure => figure.line) {
    values.push(LineValue {
      line: same_line[0].line,
      bridge: value_of(same_line, unit_rates).rounded(),
    })
  }

  values.push(reserve(figures, unit_rates, lines.reserve))
  values.push(rounding_difference(values, lines.rounding))

  Translation {
    branch: source.branch,
    currency: source.currency,
    route,
    rates_used,
    figures,
    values,
  }
}

// Adds together the figures that are on the same line and use the same rates.
fn merged(figures: [Figure]) -> List<Figure> {
  var sums = Map<(Size, Valuation), Integer>()
  for figure in figures {
    edit sum = sums.get_or_insert((figure.line, figure.valuation), amount.zero())
    sum = sum.add(figure.units)
  }

  sums.map(((line, valuation), units) => Figure { line, units, valuation })
}

// Fails with all the rates that are missing.
fn find_rates(figures: [Figure], route: [Text], known: Rates) -> Map<Basis, List<Leg>> {
  require not route.is_empty()

  var needed = Set<Basis>(), found = Map<Basis, List<Leg>>(), keys = List<rates.Key>()
  for figure in figures {
    needed.extend([figure.valuation.entry, figure.valuation.carried])
  }

  for basis in needed {
    found[basis] = known.legs(basis, route) catch missing {
      keys.extend(missing.keys)
      continue
    }
  }

  if not keys.is_empty() { fail Missing { keys } }

  found
}

fn value_of(figures: [Figure], unit_rates: UnitRates) -> Exact {
  // Figures that keep their rates, as on average and historical lines, have no exchange movement.
  claim if figures.all(figure => figure.valuation.entry == figure.valuation.carried) {
    result.exchange.value() == 0
  }

  var parts = List<Exact>()
  for figure in figures {
    entry = unit_rates.get(figure.valuation.entry) else panic("every rate was found")
    carried = unit_rates.get(figure.valuation.carried) else panic("every rate was found")
    parts.push(Exact.of_figure(figure.valuation.origin, figure.units, entry, carried))
  }

  exact.total(parts)
}

// The statement balances in its own currency, so before rounding, only the use of different rates
// can unbalance it. The reserve is worked out from the source figures, and not from the rounded
// lines, so that their rounding can't get into it.
fn reserve(figures: [Figure], unit_rates: UnitRates, line: Size) -> LineValue {
  opposites = merged(figures.map(figure => Figure { ..figure, line, units: figure.units.neg() }))
  LineValue { line, bridge: value_of(opposites, unit_rates).as_exchange_only().rounded() }
}

// With the reserve among `values`, only rounding is left to unbalance them.
fn rounding_difference(values: [LineValue], line: Size) -> LineValue {
  claim result.bridge.activity.value() == 0 and result.bridge.exchange.value() == 0
  claim result.bridge.opening.value() == -values.sum(value => value.bridge.opening.value())
  claim result.bridge.closing.value() == -values.sum(value => value.bridge.closing.value())

  left = total(values)
  LineValue {
    line,
    bridge: Bridge(left.opening.neg(), amount.zero(), amount.zero(), left.closing.neg()),
  }
}

pub fn total(values: [LineValue]) -> Bridge {
  claim every column: Column {
    result.at(column) == values.sum(value => value.bridge.at(column))
  }

  bridge.total(values.map(value => value.bridge))
}
