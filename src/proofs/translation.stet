// Why merging, sorting and splitting a statement's figures loses none of their worth.
part of translation

// A column of one line, or of all of them, at some prices. With none, it counts the branch's units.
spec data Selection { line: Size?, column: Column, prices: Prices? }

// What one unit of a figure adds to the selection.
spec fn Selection.weight(self, line: Size, valuation: Valuation) -> Int {
  opaque
  if @line is some(chosen) and chosen != line { return 0 }
  prices = @prices else return 1
  exact.share(
    @column,
    valuation.origin,
    prices.grains(valuation.enters_at),
    prices.grains(valuation.closes_at),
  )
}

spec fn Selection.total(self, figures: [Figure]) -> Int {
  figures.sum(figure => figure.units.value() * @weight(figure.line, figure.valuation))
}

spec fn Selection.total_of_sums(self, sums: Map<(Size, Valuation), Integer>) -> Int {
  sums.entry_list().sum(entry => entry.value.value() * @weight(entry.key.0, entry.key.1))
}

proof fn adding_a_figure(
  before: Map<(Size, Valuation), Integer>,
  after: Map<(Size, Valuation), Integer>,
  figure: Figure,
  sum: Integer,
  part: Selection,
) {
  spec key = (figure.line, figure.valuation)

  require identical(after.entry_list(), map_with_entry(before.entry_list(), key, sum))
  require sum.value()
    == figure.units.value() + (if before.get(key) is some(had) { had.value() } else { 0 })

  claim part.total_of_sums(after)
    == part.total_of_sums(before) + figure.units.value() * part.weight(key.0, key.1)

  map_sum_with(
    before.entry_list(),
    key,
    sum,
    entry => entry.value.value() * part.weight(entry.key.0, entry.key.1),
  )
}

proof fn worth_is_total(figures: [Figure], line: Size?, column: Column, prices: Prices) {
  claim worth(figures, line, column, prices) == Selection { line, column, prices }.total(figures)
}

proof fn held_is_total(figures: [Figure], line: Size) {
  claim statement.held(figures, line)
    == Selection { line, column: :closing, prices: none }.total(figures)
}

pub spec fn are_alike(a: Figure, b: Figure) -> Bool {
  a.line == b.line and a.valuation == b.valuation
}

// Whether the two lists use the same lines and rates, and are worth the same at any prices.
pub spec fn are_equivalent(these: [Figure], those: [Figure]) -> Bool {
  opaque
  these.all(this => those.any(that => are_alike(this, that)))
    and those.all(that => these.any(this => are_alike(this, that)))
    and every part: Selection { part.total(these) == part.total(those) }
}

pub proof fn same_worth(
  these: [Figure],
  those: [Figure],
  line: Size?,
  column: Column,
  prices: Prices,
) {
  require are_equivalent(these, those)
  claim worth(these, line, column, prices) == worth(those, line, column, prices)

  // Each side is a selection's total, and equivalent lists have the same totals.
  worth_is_total(these, line, column, prices)
}

pub proof fn same_holding(these: [Figure], those: [Figure], line: Size) {
  require are_equivalent(these, those)
  claim statement.held(these, line) == statement.held(those, line)

  // Each side is the total of a selection with no prices.
  held_is_total(these, line)
}

pub proof fn same_balance(these: [Figure], those: [Figure]) {
  require are_equivalent(these, those)
  claim statement.balance(these) == statement.balance(those)

  all = Selection { line: none, column: :closing, prices: none }
  prove statement.balance(these) == all.total(these)
  prove statement.balance(those) == all.total(those)
}

proof fn only_one_side_matches(first: [Figure], rest: [Figure], line: Size) {
  spec found = (first + rest).filter(figure => figure.line == line)
  claim if first.all(figure => figure.line == line) and rest.all(figure => figure.line != line) {
    identical(found, first)
  }

  claim if first.all(figure => figure.line != line) {
    identical(found, rest.filter(figure => figure.line == line))
  }
}

// Once figures are sorted by line, each run is all of one line's.
proof fn runs_are_lines(figures: [Figure]) {
  require figures.sorted((a, b) => a.line < b.line)
  decreases figures.size

  spec runs = figures.chunks_by(figure => figure.line)
  claim every run in runs {
    identical(run, figures.filter(figure => figure.line == run[0].line))
  }

  claim runs.all_distinct(run => run[0].line)
  claim every figure in figures {
    any run in runs { run[0].line == figure.line }
  }

  if runs.size > 0 {
    line = figures[0].line
    rest = figures[runs[0].size..]
    prove identical(figures, runs[0] + rest)
    prove identical(runs, [runs[0]] + rest.chunks_by(figure => figure.line))
    prove every figure in runs[0] { figure.line == line }
    prove rest.is_empty() or rest[0].line > line
    prove every figure in rest { figure.line > line }
    runs_are_lines(rest)
    prove identical(runs[0], figures.filter(figure => figure.line == line)) by {
      only_one_side_matches(runs[0], rest, line)
    }

    prove every run in rest.chunks_by(figure => figure.line) {
      run[0].line > line and identical(run, figures.filter(figure => figure.line == run[0].line))
    } by {
      prove rest.has(run[0])
      only_one_side_matches(runs[0], rest, run[0].line)
    }
  }
}

proof fn run_is_worth_its_line(
  run: [Figure],
  figures: [Figure],
  line: Size,
  column: Column,
  prices: Prices,
) {
  require identical(run, figures.filter(figure => figure.line == line))
  claim run.sum(figure => prices.worth(figure, column)) == worth(figures, line, column, prices)
}

proof fn same_figures_give_same_values(
  values: [LineValue],
  these: [Figure],
  those: [Figure],
  prices: Prices,
  chart: Chart,
) {
  require are_equivalent(these, those), are_values_of(values, these, prices, chart)
  claim are_values_of(values, those, prices, chart)

  // The same holds of each line and column, which the prover finds by itself.
  same_worth(these, those, none, :opening, prices)
}

proof fn opposites_are_worth_the_opposite(
  sums: [Figure],
  opposites: [Figure],
  figures: [Figure],
  column: Column,
  prices: Prices,
) {
  require are_equivalent(sums, opposites), opposites.size == figures.size
  require every at, figure in figures {
    opposites[at].valuation == figure.valuation
      and opposites[at].units.value() == -figure.units.value()
  }

  claim sums.sum(figure => prices.worth(figure, column)) == -worth(figures, none, column, prices)

  same_worth(sums, opposites, none, column, prices)
  prove every at, figure in figures {
    prices.worth(opposites[at], column) == -prices.worth(figure, column)
  }
}

proof fn reserve_is_rounded(
  value: Bridge,
  unrounded: exact.Exact,
  imbalance: exact.Exact,
  figures: [Figure],
  prices: Prices,
) {
  require every column: Column {
    imbalance.is_grains(column, -worth(figures, none, column, prices), prices.grain())
  }

  require unrounded.opening == imbalance.opening, unrounded.closing() == imbalance.closing()
  require unrounded.denominator == imbalance.denominator, unrounded.activity.value() == 0
  require every column: Column {
    column == :rounding
      or big.is_rounded_quotient(
        value.at(column),
        unrounded.numerator(column),
        unrounded.denominator.value(),
        :half_up,
      )
  }

  claim is_reserve_of(value, figures, prices)

  grain = prices.grain()
  opening = -worth(figures, none, :opening, prices)
  closing = -worth(figures, none, :closing, prices)
  prove imbalance.is_grains(:opening, opening, grain)
    and imbalance.is_grains(:closing, closing, grain)
  exact.rounding_in_grains(unrounded, :opening, opening, value.at(:opening), grain)
  exact.rounding_in_grains(unrounded, :exchange, closing - opening, value.at(:exchange), grain)

  // The closing value is rounded by itself too, and isn't the sum of those two.
  exact.rounding_in_grains(unrounded, :closing, closing, value.at(:closing), grain)
}

// Each figure is on just one of the lines, so it's counted once.
proof fn lines_cover_figures(
  values: [LineValue],
  figures: [Figure],
  column: Column,
  prices: Prices,
) {
  require values.all_distinct(value => value.line)
  require figures.all(figure => values.any(value => value.line == figure.line))
  decreases figures.size
  claim values.sum(value => worth(figures, value.line, column, prices))
    == worth(figures, none, column, prices)

  if figures.last() is some(last) {
    rest = figures[..figures.size - 1]
    lines_cover_figures(values, rest, column, prices)
    prove every line: Size? {
      worth(figures, line, column, prices)
        == worth(rest, line, column, prices)
          + (if line is none or line == last.line { prices.worth(last, column) } else { 0 })
    }
  }
}

proof fn errors_add_up(values: [LineValue], figures: [Figure], column: Column, prices: Prices) {
  require column != :rounding, values.all(value => is_line_of(value, figures, prices))
  decreases values.size

  spec per_unit = prices.grain().per_unit
  spec error = values.sum(value => value.bridge.at(column)) * per_unit
    - values.sum(value => worth(figures, value.line, column, prices))
  claim -values.size * per_unit <= 2 * error <= values.size * per_unit

  if values.last() is some(last) {
    errors_add_up(values[..values.size - 1], figures, column, prices)
    prove prices.grain()
      .rounds_to(worth(figures, last.line, column, prices), last.bridge.at(column))
  }
}

// Before rounding, the lines and the reserve add up to zero, and each is then out by at most a
// half.
proof fn little_is_left(
  posted: [LineValue],
  reserved: LineValue,
  figures: [Figure],
  prices: Prices,
  column: Column,
) {
  require column is :opening | :closing
  require are_lines_of(posted, figures, prices), is_reserve_of(reserved.bridge, figures, prices)

  spec left = posted.sum(value => value.bridge.at(column)) + reserved.bridge.at(column)
  claim -(posted.size + 1) <= 2 * left <= posted.size + 1

  lines_cover_figures(posted, figures, column, prices)
  errors_add_up(posted, figures, column, prices)
  per_unit = prices.grain().per_unit
  prove -(posted.size + 1) * per_unit <= 2 * left * per_unit <= (posted.size + 1) * per_unit
}

spec fn has_one_price(figures: [Figure], prices: Prices, price: Int) -> Bool {
  every figure in figures {
    prices.grains(figure.valuation.enters_at) == price
      and prices.grains(figure.valuation.closes_at) == price
  }
}

proof fn worth_at_one_price(figures: [Figure], prices: Prices, price: Int) {
  require has_one_price(figures, prices, price)
  decreases figures.size

  spec opening = statement.net(figures, :opening)
  claim worth(figures, none, :opening, prices) == price * opening
  claim worth(figures, none, :closing, prices)
    == price * (opening + statement.net(figures, :movement))
  claim every line: Size { worth(figures, line, :exchange, prices) == 0 }

  if not figures.is_empty() {
    worth_at_one_price(figures[..figures.size - 1], prices, price)
  }
}

proof fn zero_rounds_to_zero(grain: exact.Grain, units: Int) {
  require grain.rounds_to(0, units)
  claim units == 0
}

proof fn steady_rates_leave_no_exchange(
  translated: Translation,
  source: Statement,
  target: Currency,
  rate_table: Rates,
  chart: Chart,
) {
  require translated.is_priced_by(source, target, rate_table)
  require are_values_of(translated.values, source.figures, translated.prices, chart)
  require pricing.is_steady(rate_table, source.figures, translated.route)
  claim translated.has_no_exchange()

  prices = translated.prices
  route = translated.route
  places = source.currency.decimals
  price = if source.figures.first() is some(figure) {
    prices.grains(figure.valuation.enters_at)
  } else {
    0
  }

  prove every figure in source.figures {
    prices.grains(figure.valuation.enters_at) == price
      and prices.grains(figure.valuation.closes_at) == price
  } by {
    Valuation { enters_at, closes_at, .. } = figure.valuation
    first = source.figures[0].valuation.enters_at
    rate = rate_table.rate_along(first, route)
    pricing.equal_rates_have_equal_prices(
      prices,
      enters_at,
      rate_table.rate_along(enters_at, route),
      first,
      rate,
      places,
      target.decimals,
    )
    pricing.equal_rates_have_equal_prices(
      prices,
      closes_at,
      rate_table.rate_along(closes_at, route),
      first,
      rate,
      places,
      target.decimals,
    )
  }

  worth_at_one_price(source.figures, prices, price)
  count = translated.values.size - 2
  prove every value in translated.values[..count] { value.bridge.exchange.value() == 0 } by {
    prove is_line_of(value, source.figures, prices)
    zero_rounds_to_zero(prices.grain(), value.bridge.at(:exchange))
  }

  reserved = translated.values[count].bridge
  zero_rounds_to_zero(prices.grain(), reserved.opening.value())
  zero_rounds_to_zero(prices.grain(), reserved.exchange.value())
  zero_rounds_to_zero(prices.grain(), reserved.closing.value())
}
