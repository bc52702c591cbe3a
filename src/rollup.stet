// Adds branches into the group, and lines into their headings. It adds amounts that are already
// rounded, so every total agrees to the unit with the rows that it covers.
part proofs/rollup

import ./bridge { Bridge, Column }
import ./chart { Chart }
import ./translation { LineValue }

// A heading comes before its lines, and its total comes after them.
pub type Entry = heading | line(LineValue) | total(Bridge)

// `headings` is the path of the heading that the row opens, is under or adds up. The grand total's
// is empty.
pub data Row { headings: List<Text>, entry: Entry }

// What `values` have for one line, in one column.
pub spec fn on_line(values: [LineValue], line: Size, column: Column) -> Int {
  values.sum(value => if value.line == line { value.bridge.at(column) } else { 0 })
}

pub spec fn is_balanced(values: [LineValue]) -> Bool {
  values.sum(value => value.bridge.opening.value()) == 0
    and values.sum(value => value.bridge.closing.value()) == 0
}

// Each line that any branch has, added up over all of them.
pub fn combine(branches: [List<LineValue>]) -> List<LineValue> {
  proved require every branch in branches { is_balanced(branch) }

  // The group has each of the branches' lines once, and no others.
  claim result.all_distinct(value => value.line)
  claim every line: Size {
    result.any(value => value.line == line)
      == branches.any(branch => branch.any(value => value.line == line))
  }

  // In every column, a line of the group is the sum of that line in the branches.
  claim every value in result {
    every column: Column {
      value.bridge.at(column) == branches.sum(branch => on_line(branch, value.line, column))
    }
  }

  // The group balances too.
  claim is_balanced(result)

  var sums = Map<Size, Bridge>()
  for count, branch in branches {
    invariant every line: Size {
      sums.has(line) == branches[..count].any(done => done.any(value => value.line == line))
    }

    invariant every line: Size {
      every column: Column {
        so_far(sums, line, column) == branches[..count].sum(done => on_line(done, line, column))
      }
    }

    invariant sums.values().sum(sum => sum.opening.value()) == 0
    invariant sums.values().sum(sum => sum.closing.value()) == 0

    spec earlier = sums
    for at, value in branch {
      invariant every line: Size {
        sums.has(line) == (earlier.has(line) or branch[..at].any(done => done.line == line))
      }

      invariant every line: Size {
        every column: Column {
          so_far(sums, line, column)
            == so_far(earlier, line, column) + on_line(branch[..at], line, column)
        }
      }

      invariant sums.values().sum(sum => sum.opening.value())
        == branch[..at].sum(done => done.bridge.opening.value())
      invariant sums.values().sum(sum => sum.closing.value())
        == branch[..at].sum(done => done.bridge.closing.value())

      edit sum = sums.get_or_insert(value.line, Bridge.zero())
      sum = sum.plus(value.bridge)
    }
  }

  sums.map((line, sum) => LineValue { line, bridge: sum })
}

// What the lines under a heading add up to, in one column.
spec fn under_heading(values: [LineValue], chart: Chart, heading: [Text], column: Column) -> Int {
  values.sum(value => if chart.is_under(value.line, heading) { value.bridge.at(column) } else { 0 })
}

// Whether a line is shown under its own headings, and a total is the sum of the lines under it.
spec fn is_right(row: Row, values: [LineValue], chart: Chart) -> Bool {
  match row.entry {
    :heading => true
    :line(value) =>
      value.line < chart.lines.size and row.headings == chart.lines[value.line].headings
    :total(sum) => every column: Column {
      sum.at(column) == under_heading(values, chart, row.headings, column)
    }
  }
}

spec fn lines_shown(laid_out: [Row]) -> [LineValue] {
  laid_out.flat_map(row => if row.entry is :line(value) { [value] } else { [] })
}

spec fn has_total(laid_out: [Row], heading: [Text]) -> Bool {
  any row in laid_out { row.entry is :total(_) and row.headings == heading }
}

// Lays out the lines under their headings, and ends with the grand total.
pub fn rows(values: [LineValue], chart: Chart) -> List<Row> {
  // No line is lost or shown twice, and every total is right.
  claim is_permutation(lines_shown(result), values)
  claim every row in result { is_right(row, values, chart) }

  // No total is left out.
  claim has_total(result, [])
  claim every value in values {
    headings = chart.lines[value.line].headings
    every depth in 1..=headings.size { has_total(result, headings[..depth]) }
  }

  ordered = values.sorted_by(value => value.line)
  var laid_out = List<Row>(), open = List<Text>(), starts = List<Size>()
  for at, value in ordered {
    invariant lines_shown(laid_out) == ordered[..at]
    invariant every row in laid_out { is_right(row, values, chart) }
    invariant are_open(open, starts, ordered[..at], chart)
    invariant open.is_empty() or at < ordered.size and chart.is_under(ordered[at].line, open)
    invariant at == ordered.size or opens_rest(ordered[at].line, open.size, ordered[..at], chart)
    invariant every done in ordered[..at] { is_closed_or_open(done.line, laid_out, open, chart) }

    headings = chart.lines[value.line].headings
    while open.size < headings.size {
      invariant lines_shown(laid_out) == ordered[..at]
      invariant every row in laid_out { is_right(row, values, chart) }
      invariant are_open(open, starts, ordered[..at], chart)
      invariant open.is_prefix_of(headings)
      invariant opens_rest(value.line, open.size, ordered[..at], chart)
      invariant every done in ordered[..at] { is_closed_or_open(done.line, laid_out, open, chart) }

      open.push(headings[open.size])
      starts.push(at)
      laid_out.push(Row { headings: open, entry: :heading })
    }

    laid_out.push(Row { headings, entry: :line(value) })

    // Close each heading that the next line isn't under.
    next: [Text] = if ordered.get(at + 1) is some(after) {
      chart.lines[after.line].headings
    } else {
      []
    }

    while open != next.first_items(open.size) {
      invariant lines_shown(laid_out) == ordered[..=at]
      invariant every row in laid_out { is_right(row, values, chart) }
      invariant are_open(open, starts, ordered[..=at], chart)
      invariant open.is_prefix_of(headings)
      invariant open.size == headings.size or not headings[..=open.size].is_prefix_of(next)
      invariant every done in ordered[..=at] { is_closed_or_open(done.line, laid_out, open, chart) }

      start = starts.pop() else panic("each open heading has a start")
      proof run_is_whole_heading(values, ordered, chart, open, start, at)
      laid_out.push(Row { headings: open, entry: :total(translation.total(ordered[start..=at])) })
      _ = open.pop()
    }

    proof if at + 1 < ordered.size { other_headings_are_new(ordered, chart, at, open.size) }
  }

  proof if not ordered.is_empty() {
    run_is_whole_heading(values, ordered, chart, [], 0, ordered.size - 1)
  }

  laid_out.push(Row { headings: [], entry: :total(translation.total(ordered)) })
  laid_out
}
