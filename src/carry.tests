import ./exact { Origin }
import ./helpers { int, period_of }

fn figure(line: Size, units: Int, rate: Basis, origin: Origin = :opening) -> Figure {
  Figure {
    line,
    units: int(units),
    valuation: Valuation { origin, enters_at: rate, closes_at: rate },
  }
}

fn average(span: Str) -> Basis { :average(period_of(span)) }

fn historical(day: Str) -> Basis { :historical(period_of(day).first) }

fn rows(figures: [Figure]) -> List<Text> {
  forward(figures, period_of("2027-Q1"))
    .map(one => "{one.line} {one.units} {one.valuation.enters_at}")
}

test "a closing line's figures become one, which opens at the rate that they closed at" {
  reported = period_of("2026-Q4")
  figures = [(Origin.opening, 5), (Origin.movement, 7)].map(((origin, units)) => Figure {
    line: 0,
    units: int(units),
    valuation: valuation.choose(:closing, origin, :blank, reported),
  })

  next = period_of("2027")
  expect forward(figures, next) == [
    Figure {
      line: 0,
      units: int(12),
      valuation: valuation.choose(:closing, :opening, :blank, next),
    },
  ]
}

test "figures are added up only where the line and the rate are the same" {
  day = historical("2019-04-01")
  figures = [
    figure(1, 100, day),
    figure(0, 3, day),
    figure(1, 20, historical("2026-11-16"), :movement),
    figure(1, -30, day, :movement),
  ]
  expect rows(figures)
    == ["0 3 historical 2019-04-01", "1 70 historical 2019-04-01", "1 20 historical 2026-11-16"]
}

test "a line's figures go by first day and last day, and then an average comes first" {
  ordered = [
    historical("2025-12-31"),
    average("2026-01-01"),
    historical("2026-01-01"),
    average("2026-Q1"),
    average("2026"),
    historical("2026-01-02"),
    average("2026-02"),
  ]
  expect rows(ordered.reversed().map(rate => figure(0, 1, rate)))
    == ordered.map(rate => "0 1 {rate}")
}

test "zeros are left out, but a branch that would have nothing keeps its first" {
  (early, late) = (average("2025"), average("2026"))
  zeros = [figure(2, 0, early), figure(1, 5, late), figure(1, -5, late), figure(1, 0, early)]
  expect rows(zeros) == ["1 0 average 2025"]
  expect rows(zeros + [figure(3, 1, early), figure(3, -1, late)])
    == ["3 1 average 2025", "3 -1 average 2026"]
}
