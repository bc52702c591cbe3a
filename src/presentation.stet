// The amounts that both reports show: in full, or in thousands or millions.
import big
import ./amount { Decimals }
import ./bridge { Column }
import ./pack { Group }
import ./rollup
import ./scale { Scale }
import ./translation { LineValue }

pub data Presentation {
  decimals: Decimals,
  combined: List<LineValue>,
  branches: List<List<LineValue>>,  // in the group's order
}

// What the full report has for one of the group's lines, in one column.
spec fn in_full(group: Group, line: Size, column: Column) -> Int {
  group.branches.sum(branch => rollup.on_line(branch.values, line, column))
}

// The branches are added up in full, or their rounding to thousands would pile up in the group.
pub fn Presentation.new(group: Group, scaled_to: Scale?) -> Presentation {
  claim result.decimals == if scaled_to is none { group.currency.decimals } else { 0 }
  claim result.branches.size == group.branches.size
  claim every at, branch in group.branches {
    match scaled_to {
      some(unit) =>
        scale.are_scaled(result.branches[at], branch.values, unit.step(group.currency.decimals))
      none => identical(result.branches[at], branch.values)
    }
  }

  // At any scale, every statement balances, and the group has each of its branches' lines.
  claim rollup.is_balanced(result.combined)
  claim every values in result.branches { rollup.is_balanced(values) }
  claim result.combined.all_distinct(value => value.line)
  claim every line: Size {
    result.combined.any(value => value.line == line)
      == result.branches.any(values => values.any(value => value.line == line))
  }

  // In full, the group is the sum of its branches. Scaled, it's that sum, rounded, so no line but
  // the rounding line moves by more than half a step, however many branches there are.
  claim every value in result.combined {
    every column: Column {
      shown = value.bridge.at(column)
      sum = in_full(group, value.line, column)
      match scaled_to {
        none => shown == sum
        some(unit) if value.line != group.chart.rounding => column == :rounding
          or big.is_rounded_quotient(shown, sum, unit.step(group.currency.decimals), :half_up)
        some(_) => if column is :activity | :exchange { shown == 0 }
      }
    }
  }

  decimals = group.currency.decimals
  branches: List<List<LineValue>> = group.branches.map(branch => branch.values)
  combined = rollup.combine(branches)
  unit = scaled_to else return Presentation { decimals, combined, branches }
  Presentation {
    decimals: 0,
    combined: unit.apply(combined, group.chart.rounding, decimals),
    branches: branches.map(values => unit.apply(values, group.chart.rounding, decimals)),
  }
}
