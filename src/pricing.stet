// Finds the rates that a branch's figures need, and works out what its money is worth at each.
part proofs/pricing

import big
import ./amount { Decimals }
import ./bridge { Column }
import ./exact { Exact, Grain }
import ./rates { Basis, Leg, Missing, Rates }
import ./ratio { Fraction, Ratio }
import ./statement { Figure }

// What the smallest unit of the branch's currency is worth in that of the reporting currency.
pub type Prices { pub readonly by_basis: Map<Basis, Ratio> }

// Whether the table has both of each figure's rates, for every step of the route.
pub spec fn has_rates(rate_table: Rates, figures: [Figure], route: [Text]) -> Bool {
  every figure in figures {
    rate_table.covers_route(figure.valuation.enters_at, route)
      and rate_table.covers_route(figure.valuation.closes_at, route)
  }
}

// Whether all the rates that the figures use are equal.
pub spec fn is_steady(rate_table: Rates, figures: [Figure], route: [Text]) -> Bool {
  every figure in figures {
    first = rate_table.rate_along(figures[0].valuation.enters_at, route)
    rate_table.rate_along(figure.valuation.enters_at, route).is_same_as(first)
      and rate_table.rate_along(figure.valuation.closes_at, route).is_same_as(first)
  }
}

// Fails with all the rates that are missing.
pub fn find_rates(figures: [Figure], route: [Text], rate_table: Rates) -> Map<Basis, List<Leg>> {
  require not route.is_empty()

  claim succeeds == has_rates(rate_table, figures, route)
  claim if fails Missing(refusal) { not refusal.keys.is_empty() }
  claim if succeeds {
    every figure in figures {
      result.has(figure.valuation.enters_at) and result.has(figure.valuation.closes_at)
    }
  }

  claim if succeeds {
    every basis, legs in result { rates.rate_of(legs) == rate_table.rate_along(basis, route) }
  }

  var needed = Set<Basis>(), found = Map<Basis, List<Leg>>(), keys = List<rates.Key>()
  for at, figure in figures {
    invariant every done in figures[..at] {
      needed.has(done.valuation.enters_at) and needed.has(done.valuation.closes_at)
    }

    invariant if has_rates(rate_table, figures, route) {
      every basis in needed { rate_table.covers_route(basis, route) }
    }

    needed.add(figure.valuation.enters_at)
    needed.add(figure.valuation.closes_at)
  }

  for basis in needed {
    invariant if has_rates(rate_table, figures, route) { keys.is_empty() }
    invariant if keys.is_empty() {
      every done in needed { _rest.has(done) or found.has(done) }
    }

    invariant every done, legs in found {
      rate_table.covers_route(done, route)
        and rates.rate_of(legs) == rate_table.rate_along(done, route)
    }

    found[basis] = rate_table.legs(basis, route) catch missing {
      keys.extend(missing.keys)
      continue
    }
  }

  if not keys.is_empty() { fail Missing { keys } }

  found
}

spec fn smallest_units(decimals: Decimals) -> Int {
  if decimals == 0 { 1 } else if decimals == 2 { 100 } else { 1000 }
}

// Whether `price` is `rate`, which is between whole units of currencies with these places.
spec fn is_per_unit(price: Fraction, rate: Fraction, source: Decimals, target: Decimals) -> Bool {
  opaque
  price.top * smallest_units(source) * rate.bottom
    == price.bottom * smallest_units(target) * rate.top
}

pub spec fn Prices.is_at(
  self,
  basis: Basis,
  rate: Fraction,
  source: Decimals,
  target: Decimals,
) -> Bool {
  opaque
  @by_basis.get(basis) is some(price) and is_per_unit(price.fraction(), rate, source, target)
}

pub fn Prices.new(found: Map<Basis, List<Leg>>, source: Decimals, target: Decimals) -> Prices {
  claim every basis, legs in found { result.is_at(basis, rates.rate_of(legs), source, target) }

  var by_basis = Map<Basis, Ratio>()
  for basis, legs in found {
    by_basis[basis] = per_unit(rates.product(legs), source, target)
  }

  Prices { by_basis }
}

fn per_unit(rate: Ratio, source: Decimals, target: Decimals) -> Ratio {
  claim is_per_unit(result.fraction(), rate.fraction(), source, target) by { cases target }

  rate.times(Ratio.power_of_ten(target - source))
}

// A grain that's fine enough for every price to be a whole number of them.
pub spec fn Prices.grain(self) -> Grain {
  opaque
  Grain { per_unit: common_denominator(@by_basis.values()) }
}

// The price in grains. Nothing is lost in the division.
pub spec fn Prices.grains(self, basis: Basis) -> Int {
  opaque

  claim if @by_basis.get(basis) is some(price) { @grain().is_rate(price, result) } by {
    if @by_basis.get(basis) is some(found) { price_is_whole(@by_basis.values(), found) }
  }

  price = @by_basis.get(basis) else return 0
  price.numerator.value() * (@grain().per_unit / price.denominator.value())
}

// What a figure adds to a column before any rounding, in grains.
pub spec fn Prices.worth(self, figure: Figure, column: Column) -> Int {
  entered = figure.units.value() * @grains(figure.valuation.enters_at)
  closed = figure.units.value() * @grains(figure.valuation.closes_at)
  exact.share(column, figure.valuation.origin, entered, closed)
}

pub fn Prices.value_of(self, figures: [Figure]) -> Exact {
  // Every column is exactly the sum of the figures at their prices.
  claim every column: Column {
    result.is_grains(column, figures.sum(figure => @worth(figure, column)), @grain())
  }

  // Figures that keep their rates, as on average and historical lines, have no exchange movement.
  claim if figures.all(figure => figure.valuation.enters_at == figure.valuation.closes_at) {
    result.exchange.value() == 0
  }

  var parts = List<Exact>()
  for at, figure in figures {
    // Only whole numbers of grains can be added up.
    invariant every column: Column { parts.all(part => part.is_whole(column, @grain())) }
    invariant every column: Column {
      parts.sum(part => part.grains(column, @grain()))
        == figures[..at].sum(done => @worth(done, column))
    }

    parts.push(@value_of_one(figure))
  }

  sum = exact.total(parts)

  // Naming the grain keeps the proof quick.
  prove every column: Column {
    sum.is_grains(column, parts.sum(part => part.grains(column, @grain())), @grain())
  } by {
    // The parts are whole, so their total is the sum of their grains.
    prove exact.is_total(sum, parts, column, @grain())
  }

  sum
}

fn Prices.value_of_one(self, figure: Figure) -> Exact {
  claim every column: Column { result.is_grains(column, @worth(figure, column), @grain()) }
  claim if figure.valuation.enters_at == figure.valuation.closes_at { result.exchange.value() == 0 }

  enters_at = @by_basis.get(figure.valuation.enters_at) else panic("every rate was found")
  closes_at = @by_basis.get(figure.valuation.closes_at) else panic("every rate was found")
  value = Exact.of_figure(figure.valuation.origin, figure.units, enters_at, closes_at)
  proof exact.figure_in_grains(
    value,
    figure.valuation.origin,
    figure.units.value(),
    enters_at,
    closes_at,
    @grains(figure.valuation.enters_at),
    @grains(figure.valuation.closes_at),
    @grain(),
  )
  value
}
