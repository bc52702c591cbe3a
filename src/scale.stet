// Rounds a statement to whole thousands or millions.
part proofs/scale

import big { Integer }
import ./amount { Decimals }
import ./bridge { Bridge, Column }
import ./rollup
import ./translation { LineValue }

pub table Scale | zeros: Size {
  thousands     | 3
  millions      | 6
}

// How many of a currency's smallest units make a thousand, or a million.
pub spec fn Scale.step(self, decimals: Decimals) -> Int {
  whole = if self == :thousands { 1_000 } else { 1_000_000 }
  whole * (if decimals == 0 { 1 } else if decimals == 2 { 100 } else { 1_000 })
}

// Whether each column but rounding is the nearest number of steps, with halves away from zero.
spec fn is_rounded(value: Bridge, full: Bridge, step: Int) -> Bool {
  every column: Column {
    column == :rounding
      or big.is_rounded_quotient(value.at(column), full.at(column), step, :half_up)
  }
}

// Whether this many steps are within half a step of the full amount.
spec fn is_near(steps: Int, full: Int, step: Int) -> Bool {
  -step <= 2 * (steps * step - full) <= step
}

// Whether scaling has neither made up an amount, nor moved one by more than half a step.
spec fn is_faithful(value: Bridge, full: Bridge, step: Int) -> Bool {
  is_near(value.opening.value(), full.opening.value(), step)
    and is_near(value.closing.value(), full.closing.value(), step)
    and (full.exchange.value() != 0 or value.exchange.value() == 0)
    and (full.closing.value() != 0 or value.closing.value() == 0)
    and -2 <= value.rounding.value() <= 2
}

// Whether the last line holds only what rounding left: half a step for each other line, and the
// half a unit that the full report may have rounded it by.
spec fn is_little_left(values: [LineValue], step: Int) -> Bool {
  opaque
  last = values.last() else return false
  limit = (values.size - 1) * (step + 1)
  last.bridge.activity.value() == 0
    and last.bridge.exchange.value() == 0
    and -limit <= 2 * last.bridge.opening.value() * step <= limit
    and -limit <= 2 * last.bridge.closing.value() * step <= limit
}

// Whether these are the same lines in the same order, and all but the rounding line, which is last,
// are rounded from the full report's.
pub spec fn are_scaled(values: [LineValue], full: [LineValue], step: Int) -> Bool {
  values.size == full.size
    and (every at, value in values { value.line == full[at].line })
    and (every at in 0..values.size - 1 { is_rounded(values[at].bridge, full[at].bridge, step) })
    and (every at in 0..values.size - 1 { is_faithful(values[at].bridge, full[at].bridge, step) })
    and is_little_left(values, step)
}

// Whether it's a branch's statement, which ends with its rounding line and has little rounding.
spec fn is_of_branch(full: [LineValue], rounding: Size) -> Bool {
  full.last()?.line == rounding and rollup.is_balanced(full) and translation.is_rounding_small(full)
}

// Scales the full statement of a branch or of the group. The rounding column and the line
// `rounding` are worked out again, so that each line still adds up and the statement balances.
pub fn Scale.apply(self, full: [LineValue], rounding: Size, decimals: Decimals) -> List<LineValue> {
  claim result.size == full.size and every at, value in result { value.line == full[at].line }
  claim every at, value in result {
    value.line == rounding or is_rounded(value.bridge, full[at].bridge, @step(decimals))
  }

  claim if full.all_distinct(value => value.line) {
    every value in result {
      if value.line == rounding {
        value.bridge.activity.value() == 0 and value.bridge.exchange.value() == 0
      }
    }
  }

  claim rollup.is_balanced(result)
  claim if is_of_branch(full, rounding) { are_scaled(result, full, @step(decimals)) }

  step = amount.power_of_ten(@zeros + decimals)
  place =
    full.find_last_where(value => value.line == rounding) else panic("every statement has one")
  var values = full[..place].map(value => rounded(value, step))
  values.append(full[place + 1..].map(value => rounded(value, step)))
  values.insert(place, translation.rounding_difference(values, rounding))
  proof if is_of_branch(full, rounding) { rounding_line_is_small(values, full, step.value()) }
  values
}

fn rounded(value: LineValue, step: Integer) -> LineValue {
  proved require step.value() >= 1_000
  claim result.line == value.line
  claim is_rounded(result.bridge, value.bridge, step.value())

  // A line of the group may have more rounding than this, since it has that of every branch.
  claim if -1 <= value.bridge.rounding.value() <= 1 {
    is_faithful(result.bridge, value.bridge, step.value())
  }

  full = value.bridge
  bridge = Bridge(
    nearest(full.opening, step),
    nearest(full.activity, step),
    nearest(full.exchange, step),
    nearest(full.closing, step),
  )

  proof if -1 <= full.rounding.value() <= 1 { rounding_is_faithful(bridge, full, step.value()) }
  LineValue { line: value.line, bridge }
}

fn nearest(units: Integer, step: Integer) -> Integer {
  units.div_rounded(step, :half_up) else panic("a step is above zero")
}
