// Why every price is a whole number of grains.
part of pricing

spec fn common_denominator(prices: [Ratio]) -> Int {
  claim result > 0

  last = prices.last() else return 1
  common_denominator(prices[..prices.size - 1]) * last.denominator.value()
}

// The product of the other prices' denominators.
spec fn cofactor(prices: [Ratio], at: Int) -> Int {
  claim if 0 <= at < prices.size {
    result * prices[at].denominator.value() == common_denominator(prices)
  }

  last = prices.last() else return 1
  rest = prices[..prices.size - 1]
  if at == rest.size {
    common_denominator(rest)
  } else {
    cofactor(rest, at) * last.denominator.value()
  }
}

proof fn price_is_whole(prices: [Ratio], price: Ratio) {
  require prices.has(price)
  claim common_denominator(prices) / price.denominator.value() * price.denominator.value()
    == common_denominator(prices)

  if prices.find(price) is some(at) {
    prove cofactor(prices, at) * price.denominator.value() == common_denominator(prices)
  }
}
