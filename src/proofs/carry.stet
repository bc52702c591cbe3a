// Why reopening figures, and then merging and sorting them, loses none of their worth.
part of carry

proof fn reopening_loses_nothing(sums: [Figure], opening: [Figure], figures: [Figure]) {
  require translation.are_equivalent(sums, opening), opening.size == figures.size
  require every at, figure in figures {
    opening[at].line == figure.line
      and opening[at].units == figure.units
      and opening[at].valuation.origin == :opening
      and opening[at].valuation.enters_at == figure.valuation.closes_at
  }

  claim every prices: Prices {
    every line: Size? {
      worth(sums, line, :opening, prices) == worth(figures, line, :closing, prices)
    }
  } by {
    translation.same_worth(sums, opening, line, :opening, prices)
    prove worth(opening, line, :opening, prices) == worth(figures, line, :closing, prices)
  }

  claim every line: Size { statement.held(sums, line) == statement.held(figures, line) } by {
    translation.same_holding(sums, opening, line)
  }

  claim statement.balance(sums) == statement.balance(figures) by {
    translation.same_balance(sums, opening)
  }
}
