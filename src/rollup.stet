// Adds branches into the group, and lines into their headings. It adds amounts that are already
// rounded, so every total agrees to the unit with the rows that it covers.
import ./bridge { Bridge, Column }
import ./chart { Chart }
import ./translation { LineValue, Translation }

// A heading comes before its lines, and its total comes after them.
pub type Entry = heading | line(LineValue) | total(Bridge)

// `headings` is the path of the heading that the row opens, is under or adds up. The grand total's
// is empty.
pub data Row { headings: List<Text>, entry: Entry }

// What `values` have for one line, in one column.
spec fn on_line(values: [LineValue], line: Size, column: Column) -> Int {
  values.sum(value => if value.line == line { value.bridge.at(column) } else { 0 })
}

// Each line that any branch has, added up over all of them.
pub fn combine(branches: [Translation]) -> List<LineValue> {
  // The group has each of the branches' lines once, and no others.
  claim result.all_distinct(value => value.line)
  claim every line: Size {
    result.any(value => value.line == line)
      == branches.any(branch => branch.values.any(value => value.line == line))
  }

  // In every column, a line of the group is the sum of that line in the branches.
  claim every value in result {
    every column: Column {
      value.bridge.at(column) == branches.sum(branch => on_line(branch.values, value.line, column))
    }
  }

  // The group balances too.
  claim result.sum(value => value.bridge.opening.value()) == 0
  claim result.sum(value => value.bridge.closing.value()) == 0

  var sums = Map<Size, Bridge>()
  for count, branch in branches {
    invariant every line: Size {
      sums.has(line) == branches[..count].any(done => done.values.any(value => value.line == line))
    }

    invariant every line: Size {
      every column: Column {
        so_far(sums, line, column)
          == branches[..count].sum(done => on_line(done.values, line, column))
      }
    }

    invariant sums.values().sum(sum => sum.opening.value()) == 0
    invariant sums.values().sum(sum => sum.closing.value()) == 0

    spec earlier = sums
    for at, value in branch.values {
      invariant every line: Size {
        sums.has(line) == (earlier.has(line) or branch.values[..at].any(done => done.line == line))
      }

      invariant every line: Size {
        every column: Column {
          so_far(sums, line, column)
            == so_far(earlier, line, column) + on_line(branch.values[..at], line, column)
        }
      }

      invariant sums.values().sum(sum => sum.opening.value())
        == branch.values[..at].sum(done => done.bridge.opening.value())
      invariant sums.values().sum(sum => sum.closing.value())
        == branch.values[..at].sum(done => done.bridge.closing.value())

      edit sum = sums.get_or_insert(value.line, Bridge.zero())
      sum = sum.plus(value.bridge)
    }
  }

  sums.map((line, sum) => LineValue { line, bridge: sum })
}

spec fn so_far(sums: Map<Size, Bridge>, line: Size, column: Column) -> Int {
  if sums.get(line) is some(sum) { sum.at(column) } else { 0 }
}

// Lays out the lines under their headings, and ends with the grand total.
pub fn rows(values: [LineValue], lines: Chart) -> List<Row> {
  ordered = values.sorted_by(value => value.line)
  var laid_out = List<Row>(), open = List<Text>(), starts = List<Size>()
  for at, value in ordered {
    headings = lines.lines[value.line].headings
    while open.size < headings.size {
      open.push(headings[open.size])
      starts.push(at)
      laid_out.push(Row { headings: open, entry: :heading })
    }

    laid_out.push(Row { headings, entry: :line(value) })

    // Close each heading that the next line isn't under.
    next: [Text] = if ordered.get(at + 1) is some(after) {
      lines.lines[after.line].headings
    } else {
      []
    }

    while open != next.first_items(open.size) {
      start = starts.pop() else panic("each open heading has a start")
      laid_out.push(Row { headings: open, entry: :total(translation.total(ordered[start..=at])) })
      _ = open.pop()
    }
  }

  laid_out.push(Row { headings: [], entry: :total(translation.total(ordered)) })
  laid_out
}
