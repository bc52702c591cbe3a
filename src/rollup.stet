// Adds branches into the group, and lines into their headings. It adds amounts that are already
// rounded, so every total agrees to the unit with the rows that it covers.
import ./bridge { Bridge }
import ./chart { Chart }
import ./translation { LineValue, Translation }

// A heading comes before its lines, and its total comes after them.
pub type Entry = heading | line(LineValue) | total(Bridge)

// `headings` is the path of the heading that the row opens, is under or adds up. The grand total's
// is empty.
pub data Row { headings: List<Text>, entry: Entry }

// Each line that any branch has, added up over all of them.
pub fn combine(branches: [Translation]) -> List<LineValue> {
  // The group balances too.
  claim result.sum(value => value.bridge.opening.value()) == 0
  claim result.sum(value => value.bridge.closing.value()) == 0

  var sums = Map<Size, Bridge>()
  for branch in branches {
    invariant sums.values().sum(sum => sum.opening.value()) == 0
    invariant sums.values().sum(sum => sum.closing.value()) == 0

    for at, value in branch.values {
      invariant sums.values().sum(sum => sum.opening.value())
        == branch.values[..at].sum(done => done.bridge.opening.value())
      invariant sums.values().sum(sum => sum.closing.value())
        == branch.values[..at].sum(done => done.bridge.closing.value())

      edit sum = sums.get_or_insert(value.line, Bridge.zero())
      sum = sum.plus(value.bridge)
    }
  }

  sums.map((line, sum) => LineValue { line, bridge: sum })
}

// Lays out the lines under their headings, and ends with the grand total.
pub fn rows(values: [LineValue], lines: Chart) -> List<Row> {
  ordered = values.sorted_by(value => value.line)
  var laid_out = List<Row>(), open = List<Text>(), starts = List<Size>()
  for at, value in ordered {
    headings = lines.lines[value.line].headings
    while open.size < headings.size {
      open.push(headings[open.size])
      starts.push(at)
      laid_out.push(Row { headings: open, entry: :heading })
    }

    laid_out.push(Row { headings, entry: :line(value) })

    // Close each heading that the next line isn't under.
    next: [Text] = if ordered.get(at + 1) is some(after) {
      lines.lines[after.line].headings
    } else {
      []
    }

    while open != next.first_items(open.size) {
      start = starts.pop() else panic("each open heading has a start")
      laid_out.push(Row { headings: open, entry: :total(translation.total(ordered[start..=at])) })
      _ = open.pop()
    }
  }

  laid_out.push(Row { headings: [], entry: :total(translation.total(ordered)) })
  laid_out
}
