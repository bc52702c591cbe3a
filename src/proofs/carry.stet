// Why moving figures and leaving out zeros loses none of their worth.
part of carry

proof fn reopening_keeps_worth(reopened: [Figure], figures: [Figure], line: Size?, prices: Prices) {
  require reopened.size == figures.size
  require every at, figure in figures {
    reopened[at].line == figure.line
      and reopened[at].units == figure.units
      and reopened[at].valuation.origin == :opening
      and reopened[at].valuation.entry == figure.valuation.carried
  }

  claim worth(reopened, line, :opening, prices) == worth(figures, line, :closing, prices)
}
