import ./helpers { int, ratio_of, shown }

fn figure(origin: Origin, units: Int, enters_at: Str, closes_at: Str) -> Exact {
  Exact.of_figure(origin, int(units), ratio_of(enters_at), ratio_of(closes_at))
}

test "a change in the rate is an exchange movement" {
  parts = [figure(:opening, 1000, "1.1", "1.3"), figure(:movement, 200, "1.2", "1.3")]
  expect shown(total(parts).rounded()) == "1100 240 220 0 1560"
}

test "at a steady rate, a leftover unit is rounding" {
  parts = [figure(:opening, 1, "0.4", "0.4"), figure(:movement, 1, "0.4", "0.40")]
  expect shown(total(parts).rounded()) == "0 0 0 1 1"
}

test "a value that crosses a rounding boundary isn't an exchange movement" {
  expect shown(figure(:opening, 1, "10.49", "10.51").rounded()) == "10 0 0 1 11"
}

test "halves go away from zero" {
  expect shown(figure(:opening, 5, "0.5", "0.5").rounded()) == "3 0 0 0 3"
  expect shown(figure(:opening, -5, "0.5", "0.5").rounded()) == "-3 0 0 0 -3"
}

test "figures are added before they're rounded" {
  third = ratio_of("3").inverse()
  part = Exact.of_figure(:movement, int(1), third, third)
  expect shown(total([part, part, part]).rounded()) == "0 1 0 0 1"
  expect shown(total([]).rounded()) == "0 0 0 0 0"
}
