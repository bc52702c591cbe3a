// The amounts that both reports show: in full, or in thousands or millions.
import ./amount { Decimals }
import ./pack { Group }
import ./rollup
import ./scale { Scale }
import ./translation { LineValue }

pub data Presentation {
  decimals: Decimals,
  combined: List<LineValue>,
  branches: List<List<LineValue>>,  // in the group's order
}

// The branches are scaled before they're added up, so the group is the sum of what they show.
pub fn Presentation.new(group: Group, scaled_to: Scale?) -> Presentation {
  branches: List<List<LineValue>> = group.branches.map(branch => match scaled_to {
    some(unit) => unit.apply(branch, group.currency.decimals)
    none => branch.values
  })

  decimals = if scaled_to is none { group.currency.decimals } else { 0 }
  Presentation { decimals, combined: rollup.combine(branches), branches }
}
