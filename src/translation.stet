// Translates one branch's statement into the reporting currency.
import big { Integer }
import ./amount
import ./bridge { Bridge, Column }
import ./chart { Chart }
import ./currencies { Currency }
import ./exact { Exact }
import ./pricing { Prices }
import ./rates { Basis, Leg, Missing, Rates }
import ./statement { Figure, Statement }
import ./valuation { Valuation }

// `line` is a position in the chart.
pub data LineValue { line: Size, bridge: Bridge }

pub type Translation {
  pub readonly branch: Text,
  pub readonly currency: Currency,
  pub readonly route: List<Text>,
  pub readonly rates_used: Map<Basis, List<Leg>>,
  pub readonly figures: List<Figure>,  // merged, and in the chart's order
  pub readonly values: List<LineValue>,
  pub readonly prices: ProofOnly<Prices>,  // what the figures were multiplied by
}
  // The translated statement still balances.
  claim @values.sum(value => value.bridge.opening.value()) == 0
  claim @values.sum(value => value.bridge.closing.value()) == 0

// Whether both of each figure's prices are the table's rates, of just that kind and date.
pub spec fn Translation.is_priced_by(
  self,
  source: Statement,
  target: Currency,
  known: Rates,
) -> Bool {
  places = source.currency.decimals
  every figure in source.figures {
    Valuation { entry, carried, .. } = figure.valuation
    @prices.is_at(entry, known.rate_along(entry, @route), places, target.decimals)
      and @prices.is_at(carried, known.rate_along(carried, @route), places, target.decimals)
  }
}

// `route` leads from the statement's currency to `target`.
pub fn translate(
  source: Statement,
  target: Currency,
  route: [Text],
  known: Rates,
  lines: Chart,
) -> Translation {
  require not route.is_empty()

  // It fails just when one of the figures' rates is missing, whatever else the table holds.
  claim succeeds == pricing.has_rates(known, source.figures, route)
  claim if fails Missing(refusal) { not refusal.keys.is_empty() }
  claim if succeeds {
    result.route == route and result.is_priced_by(source, target, known)
  }

  var figures = merged(source.figures)
  figures.sort_by(figure => (figure.line, Int(figure.valuation.origin)))
  rates_used = pricing.find_rates(figures, route, known)
  prices = Prices(rates_used, source.currency.decimals, target.decimals)
  prove every figure in source.figures {
    rates_used.has(figure.valuation.entry) and rates_used.has(figure.valuation.carried)
  }

  prove every basis: Basis {
    if rates_used.has(basis) {
      prices.is_at(basis, known.rate_along(basis, route), source.currency.decimals, target.decimals)
    }
  }

  var values = List<LineValue>()
  for same_line in figures.chunks_by(figure => figure.line) {
    values.push(LineValue { line: same_line[0].line, bridge: prices.value_of(same_line).rounded() })
  }

  values.push(reserve(figures, prices, lines.reserve))
  values.push(rounding_difference(values, lines.rounding))

  Translation {
    branch: source.branch,
    currency: source.currency,
    route,
    rates_used,
    figures,
    values,
    prices: proof_only(prices),
  }
}

spec fn are_alike(a: Figure, b: Figure) -> Bool { a.line == b.line and a.valuation == b.valuation }

// Adds together the figures that are on the same line and use the same rates.
fn merged(figures: [Figure]) -> List<Figure> {
  claim every figure in figures {
    any sum in result { are_alike(sum, figure) }
  }

  claim every sum in result {
    any figure in figures { are_alike(sum, figure) }
  }

  var sums = Map<(Size, Valuation), Integer>()
  for at, figure in figures {
    invariant every done in figures[..at] { sums.has((done.line, done.valuation)) }
    invariant every key, _ in sums {
      any done in figures { key == (done.line, done.valuation) }
    }

    edit sum = sums.get_or_insert((figure.line, figure.valuation), amount.zero())
    sum = sum.add(figure.units)
  }

  sums.map(((line, valuation), units) => Figure { line, units, valuation })
}

// The statement balances in its own currency, so before rounding, only the use of different rates
// can unbalance it. The reserve is worked out from the source figures, and not from the rounded
// lines, so that their rounding can't get into it.
fn reserve(figures: [Figure], prices: Prices, line: Size) -> LineValue {
  opposites = merged(figures.map(figure => Figure { ..figure, line, units: figure.units.neg() }))
  LineValue { line, bridge: prices.value_of(opposites).as_exchange_only().rounded() }
}

// With the reserve among `values`, only rounding is left to unbalance them.
fn rounding_difference(values: [LineValue], line: Size) -> LineValue {
  claim result.bridge.activity.value() == 0 and result.bridge.exchange.value() == 0
  claim result.bridge.opening.value() == -values.sum(value => value.bridge.opening.value())
  claim result.bridge.closing.value() == -values.sum(value => value.bridge.closing.value())

  left = total(values)
  LineValue {
    line,
    bridge: Bridge(left.opening.neg(), amount.zero(), amount.zero(), left.closing.neg()),
  }
}

pub fn total(values: [LineValue]) -> Bridge {
  claim every column: Column {
    result.at(column) == values.sum(value => value.bridge.at(column))
  }

  bridge.total(values.map(value => value.bridge))
}
