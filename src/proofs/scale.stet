// Why scaling leaves little in the rounding column and on the rounding line.
part of scale

// Four halves and the full report's one unit add up to less than three steps.
proof fn rounding_is_faithful(value: Bridge, full: Bridge, step: Int) {
  require step >= 1_000, -1 <= full.rounding.value() <= 1, is_rounded(value, full, step)
  claim is_faithful(value, full, step)

  prove big.is_rounded_quotient(value.at(:opening), full.at(:opening), step, :half_up)
  prove big.is_rounded_quotient(value.at(:activity), full.at(:activity), step, :half_up)
  prove big.is_rounded_quotient(value.at(:exchange), full.at(:exchange), step, :half_up)
  prove big.is_rounded_quotient(value.at(:closing), full.at(:closing), step, :half_up)
  prove -3 * step < value.rounding.value() * step < 3 * step
}

proof fn errors_add_up(values: [LineValue], full: [LineValue], column: Column, step: Int) {
  require column != :rounding, values.size == full.size
  require every at, value in values { is_rounded(value.bridge, full[at].bridge, step) }
  decreases values.size

  spec error =
    values.sum(value => value.bridge.at(column)) * step - full.sum(value => value.bridge.at(column))
  claim -values.size * step <= 2 * error <= values.size * step

  if values.last() is some(last) {
    count = values.size - 1
    errors_add_up(values[..count], full[..count], column, step)
    prove big.is_rounded_quotient(
      last.bridge.at(column),
      full[count].bridge.at(column),
      step,
      :half_up,
    )
  }
}

// The full statement balances, so the scaled lines are out by their own errors and by what was on
// its rounding line.
proof fn little_is_left(values: [LineValue], full: [LineValue], column: Column, step: Int) {
  require column != :rounding, full.size == values.size + 1
  require every at, value in values { is_rounded(value.bridge, full[at].bridge, step) }
  require full.sum(value => value.bridge.at(column)) == 0
  require 2 * full[values.size].bridge.at(column).abs() <= values.size

  spec limit = values.size * (step + 1)
  claim -limit <= 2 * values.sum(value => value.bridge.at(column)) * step <= limit

  errors_add_up(values, full[..values.size], column, step)
}

proof fn rounding_line_is_small(values: [LineValue], full: [LineValue], step: Int) {
  spec count = values.size - 1

  require count >= 0, full.size == values.size
  require rollup.is_balanced(values), rollup.is_balanced(full)
  require every at in 0..count { is_rounded(values[at].bridge, full[at].bridge, step) }
  require values[count].bridge.activity.value() == 0, values[count].bridge.exchange.value() == 0
  require 2 * full[count].bridge.opening.value().abs() <= count
  require 2 * full[count].bridge.closing.value().abs() <= count

  claim is_little_left(values, step)

  little_is_left(values[..count], full, :opening, step)
  little_is_left(values[..count], full, :closing, step)
  prove values[count].bridge.opening.value()
    == -values[..count].sum(value => value.bridge.at(:opening))
  prove values[count].bridge.closing.value()
    == -values[..count].sum(value => value.bridge.at(:closing))
}
