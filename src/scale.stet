// Rounds a branch's statement to whole thousands or millions.
import big { Integer }
import ./amount { Decimals }
import ./bridge { Bridge }
import ./translation { LineValue, Translation }

pub table Scale | zeros: Size {
  thousands     | 3
  millions      | 6
}

// The rounding column and the rounding line are worked out again, and not rounded from the full
// report's, so that each line still adds up and the statement still balances.
pub fn Scale.apply(self, branch: Translation, decimals: Decimals) -> List<LineValue> {
  step = amount.power_of_ten(@zeros + decimals)
  last = branch.values.size - 1
  var values = branch.values[..last].map(value => rounded(value, step))
  values.push(translation.rounding_difference(values, branch.values[last].line))
  values
}

fn rounded(value: LineValue, step: Integer) -> LineValue {
  full = value.bridge
  bridge = Bridge(
    nearest(full.opening, step),
    nearest(full.activity, step),
    nearest(full.exchange, step),
    nearest(full.closing, step),
  )

  LineValue { line: value.line, bridge }
}

fn nearest(units: Integer, step: Integer) -> Integer {
  units.div_rounded(step, :half_up) else panic("a step is above zero")
}
