// Carries a branch's figures into the next period, in the branch's own currency.
part proofs/carry

import time { Date }
import ./chart { Chart }
import ./period { Period }
import ./pricing { Prices }
import ./rates { Basis }
import ./statement { Figure }
import ./translation { worth }
import ./valuation { Valuation }

// The next period's opening figures: one for each line and rate, by line and then by date.
pub fn forward(figures: [Figure], next: Period) -> List<Figure> {
  // Whatever the rates are, each line opens with exactly the value that it closed with. So do all
  // of them together, which is what the reserve is worked out from.
  claim every prices: Prices {
    every line: Size? {
      worth(result, line, :opening, prices) == worth(figures, line, :closing, prices)
    }
  }

  // In its own currency the branch has just what it had, and it isn't left without figures.
  claim every line: Size {
    statement.held(result, line) == statement.held(figures, line)
  }

  claim statement.balance(result) == statement.balance(figures)
  claim result.is_empty() == figures.is_empty()

  opening = figures.map(figure => reopened(figure, next))
  var sums = translation.merged(opening)
  sums.sort_by(figure => (figure.line, rank(figure.valuation.enters_at)))
  proof reopening_loses_nothing(sums, opening, figures)
  without_zeros(sums)
}

// What the average lines close with before any rounding, in grains.
spec fn profit(figures: [Figure], chart: Chart, prices: Prices) -> Int {
  figures.sum(figure => if is_average(figure.line, chart) {
    prices.worth(figure, :closing)
  } else {
    0
  })
}

spec fn is_average(line: Size, chart: Chart) -> Bool {
  chart.lines.get(line)?.role == :posted(:average)
}

// Moves the average lines' figures to the retained line. Each keeps its rate, and so its value.
pub fn close_year(figures: [Figure], chart: Chart, retained: Size) -> List<Figure> {
  proved require chart.lines.get(retained)?.role == :posted(:retained)

  // The average lines are emptied, and the retained line gains exactly their value. No other line
  // changes, and nor does the reserve.
  claim every figure in result { not is_average(figure.line, chart) }
  claim every prices: Prices {
    worth(result, retained, :closing, prices)
      == worth(figures, retained, :closing, prices) + profit(figures, chart, prices)
  }

  claim every prices: Prices {
    every line: Size? {
      if line is none
          or (line is some(other) and other != retained and not is_average(other, chart)) {
        worth(result, line, :closing, prices) == worth(figures, line, :closing, prices)
      }
    }
  }

  claim result.size == figures.size and statement.balance(result) == statement.balance(figures)

  figures.map(figure => {
    is_profit = chart.lines[figure.line].role == :posted(:average)
    Figure { ..figure, line: if is_profit { retained } else { figure.line } }
  })
}

// A figure opens at the rate that it closed at, which is why its value doesn't jump.
fn reopened(figure: Figure, next: Period) -> Figure {
  enters_at = figure.valuation.closes_at
  closes_at: Basis = if enters_at is :closing(_) { :closing(next.last) } else { enters_at }
  Figure { ..figure, valuation: Valuation { origin: :opening, enters_at, closes_at } }
}

// An average for one day comes before that day's historical rate.
fn rank(rate: Basis) -> (Date, Date, Bool) {
  (first, last) = rate.days()
  (first, last, rate is :historical(_))
}

// A branch with no figures would be refused, so it keeps its first.
fn without_zeros(figures: [Figure]) -> List<Figure> {
  claim every prices: Prices {
    every line: Size? {
      worth(result, line, :opening, prices) == worth(figures, line, :opening, prices)
    }
  }

  claim every line: Size {
    statement.held(result, line) == statement.held(figures, line)
  }

  claim statement.balance(result) == statement.balance(figures)
  claim result.is_empty() == figures.is_empty()

  kept = figures.filter(figure => not figure.units.is_zero())
  if kept.is_empty() { figures.first_items(1) } else { kept }
}
