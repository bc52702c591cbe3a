// Carries a branch's figures into the next period, in the branch's own currency.
import time { Date }
import ./chart { Chart }
import ./period { Period }
import ./rates { Basis }
import ./statement { Figure }
import ./translation
import ./valuation { Valuation }

// The next period's opening figures: one for each line and rate, by line and then by date.
pub fn forward(figures: [Figure], next: Period) -> List<Figure> {
  var sums = translation.merged(figures.map(figure => reopened(figure, next)))
  sums.sort_by(figure => (figure.line, rank(figure.valuation.entry)))
  without_zeros(sums)
}

// Moves the average lines' figures to the retained line. Each keeps its rate, and so its value.
pub fn close_year(figures: [Figure], lines: Chart, retained: Size) -> List<Figure> {
  figures.map(figure => {
    is_profit = lines.lines[figure.line].role == :posted(:average)
    Figure { ..figure, line: if is_profit { retained } else { figure.line } }
  })
}

// A figure opens at the rate that it closed at, which is why its value doesn't jump.
fn reopened(figure: Figure, next: Period) -> Figure {
  entry = figure.valuation.carried
  carried: Basis = if entry is :closing(_) { :closing(next.last) } else { entry }
  Figure { ..figure, valuation: Valuation { origin: :opening, entry, carried } }
}

// An average for one day comes before that day's historical rate.
fn rank(rate: Basis) -> (Date, Date, Bool) {
  (first, last) = rate.days()
  (first, last, rate is :historical(_))
}

// A branch with no figures would be refused, so it keeps its first.
fn without_zeros(figures: [Figure]) -> List<Figure> {
  kept = figures.filter(figure => not figure.units.is_zero())
  if kept.is_empty() { figures.first_items(1) } else { kept }
}
