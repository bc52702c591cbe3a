// Why every price is a whole number of grains.
part of pricing

spec fn common_denominator(prices: [Ratio]) -> Int {
  claim result > 0

  last = prices.last() else return 1
  common_denominator(prices[..prices.size - 1]) * last.denominator.value()
}

// The product of the other prices' denominators.
spec fn cofactor(prices: [Ratio], at: Int) -> Int {
  claim if 0 <= at < prices.size {
    result * prices[at].denominator.value() == common_denominator(prices)
  }

  last = prices.last() else return 1
  rest = prices[..prices.size - 1]
  if at == rest.size {
    common_denominator(rest)
  } else {
    cofactor(rest, at) * last.denominator.value()
  }
}

proof fn price_is_whole(prices: [Ratio], price: Ratio) {
  require prices.has(price)
  claim common_denominator(prices) / price.denominator.value() * price.denominator.value()
    == common_denominator(prices)

  if prices.find(price) is some(at) {
    prove cofactor(prices, at) * price.denominator.value() == common_denominator(prices)
  }
}

proof fn grains_are_at_rate(
  prices: Prices,
  basis: Basis,
  rate: Fraction,
  source: Decimals,
  target: Decimals,
) {
  require prices.is_at(basis, rate, source, target)
  claim prices.grains(basis) * smallest_units(source) * rate.bottom
    == prices.grain().per_unit * smallest_units(target) * rate.top

  if prices.by_basis.get(basis) is some(found) {
    price = found.fraction()
    count = prices.grains(basis)
    per_unit = prices.grain().per_unit
    left = smallest_units(source) * rate.bottom
    right = smallest_units(target) * rate.top
    big.multiply_both_sides(left, price.top * per_unit, count * price.bottom)
    big.multiply_both_sides(per_unit, price.top * left, price.bottom * right)
  }
}

pub proof fn equal_rates_have_equal_prices(
  prices: Prices,
  a: Basis,
  a_rate: Fraction,
  b: Basis,
  b_rate: Fraction,
  source: Decimals,
  target: Decimals,
) {
  require prices.is_at(a, a_rate, source, target), prices.is_at(b, b_rate, source, target)
  require a_rate.is_same_as(b_rate), a_rate.bottom > 0, b_rate.bottom > 0
  claim prices.grains(a) == prices.grains(b)

  // Each price in grains is its rate times the same factor.
  grains_are_at_rate(prices, a, a_rate, source, target)
  grains_are_at_rate(prices, b, b_rate, source, target)  // The second goes just as the first does.
  left = smallest_units(source)
  right = prices.grain().per_unit * smallest_units(target)
  big.multiply_both_sides(
    a_rate.bottom,
    prices.grains(b) * left * b_rate.bottom,
    right * b_rate.top,
  )
}
