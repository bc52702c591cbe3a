// Translates one branch's statement into the reporting currency.
part proofs/translation

import big { Integer }
import ./amount
import ./bridge { Bridge, Column }
import ./chart { Chart }
import ./currencies { Currency }
import ./exact
import ./pricing { Prices }
import ./rates { Basis, Leg, Missing, Rates }
import ./statement { Figure, Statement }
import ./valuation { Valuation }

// `line` is a position in the chart.
pub data LineValue { line: Size, bridge: Bridge }

pub type Translation {
  pub readonly branch: Text,
  pub readonly currency: Currency,
  pub readonly route: List<Text>,
  pub readonly rates_used: Map<Basis, List<Leg>>,
  pub readonly figures: List<Figure>,  // merged, and in the chart's order
  pub readonly values: List<LineValue>,
  pub readonly prices: ProofOnly<Prices>,  // what the figures were multiplied by
}
  // The translated statement still balances.
  claim @values.sum(value => value.bridge.opening.value()) == 0
  claim @values.sum(value => value.bridge.closing.value()) == 0

  // It doesn't balance by passing off a lost line or an exchange movement as rounding.
  claim is_rounding_small(@values)

// Whether the rounding line, which is last, holds at most half a unit for each other line, and none
// of those has more than a unit of rounding.
pub spec fn is_rounding_small(values: [LineValue]) -> Bool {
  opaque
  last = values.last() else return false
  left = last.bridge
  others = values[..values.size - 1]
  others.all(value => -1 <= value.bridge.rounding.value() <= 1)
    and left.activity.value() == 0
    and left.exchange.value() == 0
    and 2 * left.opening.value().abs() <= others.size
    and 2 * left.closing.value().abs() <= others.size
}

// Whether both of each figure's prices are the table's rates, of just that kind and date.
pub spec fn Translation.is_priced_by(
  self,
  source: Statement,
  target: Currency,
  rate_table: Rates,
) -> Bool {
  places = source.currency.decimals
  every figure in source.figures {
    Valuation { enters_at, closes_at, .. } = figure.valuation
    entering = rate_table.rate_along(enters_at, @route)
    closing = rate_table.rate_along(closes_at, @route)
    @prices.is_at(enters_at, entering, places, target.decimals)
      and @prices.is_at(closes_at, closing, places, target.decimals)
  }
}

// What the figures on one line, or on all of them, add to a column before any rounding, in grains.
pub spec fn worth(figures: [Figure], line: Size?, column: Column, prices: Prices) -> Int {
  figures.sum(figure => if line is none or line == figure.line {
    prices.worth(figure, column)
  } else {
    0
  })
}

// Whether each column but rounding is the nearest unit to the sum of the line's figures.
pub spec fn is_line_of(value: LineValue, figures: [Figure], prices: Prices) -> Bool {
  every column: Column {
    column == :rounding
      or prices.grain()
        .rounds_to(worth(figures, value.line, column, prices), value.bridge.at(column))
  }
}

// Whether there's one value for each line that has figures, and no other, and each is right.
pub spec fn are_lines_of(values: [LineValue], figures: [Figure], prices: Prices) -> Bool {
  opaque
  values.all_distinct(value => value.line)
    and figures.all(figure => values.any(value => value.line == figure.line))
    and values.all(value => figures.any(figure => figure.line == value.line))
    and values.all(value => is_line_of(value, figures, prices))
}

// Whether it's what the figures are out of balance by before any rounding, with its whole change
// put down to exchange rates.
pub spec fn is_reserve_of(value: Bridge, figures: [Figure], prices: Prices) -> Bool {
  opaque
  opening = -worth(figures, none, :opening, prices)
  closing = -worth(figures, none, :closing, prices)
  prices.grain().rounds_to(opening, value.opening.value())
    and value.activity.value() == 0
    and prices.grain().rounds_to(closing - opening, value.exchange.value())
    and prices.grain().rounds_to(closing, value.closing.value())
}

// Whether these are the figures' lines, then their reserve, and then the rounding line.
pub spec fn are_values_of(
  values: [LineValue],
  figures: [Figure],
  prices: Prices,
  chart: Chart,
) -> Bool {
  opaque
  count = values.size - 2
  count >= 0
    and are_lines_of(values[..count], figures, prices)
    and values[count].line == chart.reserve
    and is_reserve_of(values[count].bridge, figures, prices)
    and values[count + 1].line == chart.rounding
}

// Whether this is the statement's translation, by a route from its currency to the target.
pub spec fn Translation.translates(
  self,
  source: Statement,
  target: Currency,
  rate_table: Rates,
  chart: Chart,
) -> Bool {
  opaque
  @branch == source.branch
    and @route.first() == source.currency.code
    and @route.last() == target.code
    and @is_priced_by(source, target, rate_table)
    and are_values_of(@values, source.figures, @prices, chart)
    and are_equivalent(@figures, source.figures)
    and every line: Size {
      statement.held(@figures, line) == statement.held(source.figures, line)
    }
}

// Whether no line has an exchange movement, and the reserve is empty.
pub spec fn Translation.has_no_exchange(self) -> Bool {
  opaque
  reserved = @values.get(@values.size - 2) else return false
  @values.all(value => value.bridge.exchange.value() == 0)
    and every column: Column { reserved.bridge.at(column) == 0 }
}

pub fn translate(
  source: Statement,
  target: Currency,
  route: [Text],
  rate_table: Rates,
  chart: Chart,
) -> Translation {
  require not route.is_empty()
  proved require route[0] == source.currency.code and route[route.size - 1] == target.code

  // It fails just when one of the figures' rates is missing, whatever else the table holds.
  claim succeeds == pricing.has_rates(rate_table, source.figures, route)
  claim if fails Missing(refusal) { not refusal.keys.is_empty() }
  claim if succeeds {
    result.route == route and result.translates(source, target, rate_table, chart)
  }

  // If no rate moves, nothing is put down to exchange rates, however the amounts round.
  claim if succeeds and pricing.is_steady(rate_table, source.figures, route) {
    result.has_no_exchange()
  }

  figures = in_chart_order(merged(source.figures))
  rates_used = pricing.find_rates(figures, route, rate_table)
  prices = Prices(rates_used, source.currency.decimals, target.decimals)

  prove every basis: Basis {
    if rates_used.has(basis) {
      prices.is_at(
        basis,
        rate_table.rate_along(basis, route),
        source.currency.decimals,
        target.decimals,
      )
    }
  }

  values = all_values(figures, prices, chart)
  proof same_figures_give_same_values(values, figures, source.figures, prices, chart)
  prove every line: Size {
    statement.held(figures, line) == statement.held(source.figures, line)
  } by {
    same_holding(figures, source.figures, line)
  }

  translated = Translation {
    branch: source.branch,
    currency: source.currency,
    route,
    rates_used,
    figures,
    values,
    prices: proof_only(prices),
  }

  proof if pricing.is_steady(rate_table, source.figures, route) {
    steady_rates_leave_no_exchange(translated, source, target, rate_table, chart)
  }

  translated
}

// Adds together the figures that are on the same line and use the same rates.
pub fn merged(figures: [Figure]) -> List<Figure> {
  claim are_equivalent(result, figures)

  var sums = Map<(Size, Valuation), Integer>()
  for at, figure in figures {
    invariant every done in figures[..at] { sums.has((done.line, done.valuation)) }
    invariant every key, _ in sums {
      any done in figures { key == (done.line, done.valuation) }
    }

    invariant every part: Selection { part.total_of_sums(sums) == part.total(figures[..at]) }

    spec before = sums
    key = (figure.line, figure.valuation)
    edit sum = sums.get_or_insert(key, amount.zero())
    sum = sum.add(figure.units)
    prove every part: Selection { part.total_of_sums(sums) == part.total(figures[..=at]) } by {
      adding_a_figure(before, sums, figure, sums[key], part)
    }
  }

  sums.map(((line, valuation), units) => Figure { line, units, valuation })
}

fn in_chart_order(take figures: List<Figure>) -> List<Figure> {
  claim is_permutation(result, old figures) and result.sorted((a, b) => a.line < b.line)

  figures.sort_by(figure => (figure.line, Int(figure.valuation.origin)))
  figures
}

fn all_values(figures: [Figure], prices: Prices, chart: Chart) -> List<LineValue> {
  proved require figures.sorted((a, b) => a.line < b.line)
  claim are_values_of(result, figures, prices, chart)
  claim result.sum(value => value.bridge.opening.value()) == 0
  claim result.sum(value => value.bridge.closing.value()) == 0
  claim is_rounding_small(result)

  var values = line_values(figures, prices)
  reserved = reserve(figures, prices, chart.reserve)
  spec posted = values
  proof little_is_left(posted, reserved, figures, prices, :opening)
  proof little_is_left(posted, reserved, figures, prices, :closing)
  values.push(reserved)
  values.push(rounding_difference(values, chart.rounding))
  prove identical(values[..values.size - 2], posted)
  values
}

fn line_values(figures: [Figure], prices: Prices) -> List<LineValue> {
  proved require figures.sorted((a, b) => a.line < b.line)
  claim are_lines_of(result, figures, prices)
  claim every value in result { -1 <= value.bridge.rounding.value() <= 1 }

  var values = List<LineValue>()
  runs = figures.chunks_by(figure => figure.line)
  proof runs_are_lines(figures)
  for at, same_line in runs {
    invariant values.size == at
    invariant every done, value in values {
      value.line == runs[done][0].line and is_line_of(value, figures, prices)
    }

    unrounded = prices.value_of(same_line)
    value = LineValue { line: same_line[0].line, bridge: unrounded.rounded() }
    prove every column: Column {
      column == :rounding
        or prices.grain()
          .rounds_to(worth(figures, value.line, column, prices), value.bridge.at(column))
    } by {
      if column != :rounding {
        run_is_worth_its_line(same_line, figures, value.line, column, prices)
        exact.rounding_in_grains(
          unrounded,
          column,
          worth(figures, value.line, column, prices),
          value.bridge.at(column),
          prices.grain(),
        )
      }
    }

    values.push(value)
  }

  values
}

// The statement balances in its own currency, so before rounding, only the use of different rates
// can unbalance it. The reserve is worked out from the source figures, and not from the rounded
// lines, so that their rounding can't get into it.
fn reserve(figures: [Figure], prices: Prices, line: Size) -> LineValue {
  claim result.line == line and is_reserve_of(result.bridge, figures, prices)
  claim -1 <= result.bridge.rounding.value() <= 1

  opposites = figures.map(figure => Figure { ..figure, line, units: figure.units.neg() })
  sums = merged(opposites)
  imbalance = prices.value_of(sums)
  prove every column: Column {
    imbalance.is_grains(column, -worth(figures, none, column, prices), prices.grain())
  } by {
    opposites_are_worth_the_opposite(sums, opposites, figures, column, prices)
  }

  unrounded = imbalance.as_exchange_only()
  bridge = unrounded.rounded()
  proof reserve_is_rounded(bridge, unrounded, imbalance, figures, prices)
  LineValue { line, bridge }
}

// With the reserve among `values`, only rounding is left to unbalance them.
pub fn rounding_difference(values: [LineValue], line: Size) -> LineValue {
  claim result.line == line
  claim result.bridge.activity.value() == 0 and result.bridge.exchange.value() == 0
  claim result.bridge.opening.value() == -values.sum(value => value.bridge.opening.value())
  claim result.bridge.closing.value() == -values.sum(value => value.bridge.closing.value())

  left = total(values)
  LineValue {
    line,
    bridge: Bridge(left.opening.neg(), amount.zero(), amount.zero(), left.closing.neg()),
  }
}

pub fn total(values: [LineValue]) -> Bridge {
  claim every column: Column {
    result.at(column) == values.sum(value => value.bridge.at(column))
  }

  bridge.total(values.map(value => value.bridge))
}
