// Refuses value that's left on a historical line after a branch has disposed of all that was on it.
import big { Integer }
import ./amount
import ./chart { Chart }
import ./currencies { Currency }
import ./sheet
import ./statement
import ./translation { LineValue, Translation }

// Whether this is a historical line that closes empty in the branch's own currency, but not at zero
// in the reporting currency.
pub spec fn is_leftover(branch: Translation, value: LineValue, chart: Chart) -> Bool {
  chart.lines.get(value.line)?.role == :posted(:historical)
    and statement.held(branch.figures, value.line) == 0
    and value.bridge.closing.value() != 0
}

// Each branch is judged by itself, so one's leftover can't cancel another's.
pub spec fn are_in(branches: [Translation], chart: Chart) -> Bool {
  any branch in branches {
    any value in branch.values { is_leftover(branch, value, chart) }
  }
}

pub fn check(branches: [Translation], chart: Chart, target: Currency) {
  claim fails == are_in(branches, chart)

  var problems = List<Text>()
  for branch in branches {
    for value in find(branch, chart) {
      left = amount.text(value.bridge.closing, target.decimals)
      problems.push(
        "{branch.branch}: line {chart.lines[value.line].code} closes with no "
          + "{branch.currency.code}, but {left} {target.code} is left: "
          + "a disposal needs the day of the figure that it reverses"
      )
    }
  }

  sheet.refuse_if_any(problems)
}

fn find(branch: Translation, chart: Chart) -> List<LineValue> {
  claim result == branch.values.filter(value => is_leftover(branch, value, chart))

  var held = Map<Size, Integer>()
  for at, figure in branch.figures {
    invariant every line: Size {
      statement.held(branch.figures[..at], line)
        == (if held.get(line) is some(sum) { sum.value() } else { 0 })
    }

    edit units = held.get_or_insert(figure.line, amount.zero())
    units = units.add(figure.units)
  }

  branch.values.filter(value => {
    chart.lines[value.line].role == :posted(:historical)
      and held[value.line].is_zero()
      and not value.bridge.closing.is_zero()
  })
}
