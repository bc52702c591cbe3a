// What the loops in rollup.stet keep true, and why a heading's total covers just its own lines.
part of rollup

spec fn so_far(sums: Map<Size, Bridge>, line: Size, column: Column) -> Int {
  if sums.get(line) is some(sum) { sum.at(column) } else { 0 }
}

// Whether the lines under this heading are just those from `start` on.
spec fn starts_at(heading: [Text], start: Int, done: [LineValue], chart: Chart) -> Bool {
  0 <= start <= done.size
    and every at, value in done { chart.is_under(value.line, heading) == (at >= start) }
}

spec fn are_open(open: [Text], starts: [Size], done: [LineValue], chart: Chart) -> Bool {
  starts.size == open.size
    and every depth, start in starts { starts_at(open[..=depth], start, done, chart) }
}

// Whether no earlier line shares more than `depth` headings with this one.
spec fn opens_rest(line: Size, depth: Int, done: [LineValue], chart: Chart) -> Bool {
  if line < chart.lines.size and 0 <= depth < chart.lines[line].headings.size {
    every value in done {
      not chart.is_under(value.line, chart.lines[line].headings[..=depth])
    }
  }
}

// Whether each of the line's headings has its total, or is still waiting for it.
spec fn is_closed_or_open(line: Size, laid_out: [Row], open: [Text], chart: Chart) -> Bool {
  line < chart.lines.size and every depth in 1..=chart.lines[line].headings.size {
    heading = chart.lines[line].headings[..depth]
    has_total(laid_out, heading) or heading.is_prefix_of(open)
  }
}

// A chart keeps a heading's lines together, so once a line isn't under it, no later one is.
proof fn run_is_whole_heading(
  values: [LineValue],
  ordered: [LineValue],
  chart: Chart,
  heading: [Text],
  start: Int,
  end: Int,
) {
  require is_permutation(ordered, values), ordered.sorted((a, b) => a.line < b.line)
  require 0 <= end < ordered.size, chart.is_under(ordered[end].line, heading)
  require starts_at(heading, start, ordered[..=end], chart)
  require end + 1 == ordered.size or not chart.is_under(ordered[end + 1].line, heading)
  claim every column: Column {
    ordered[start..=end].sum(value => value.bridge.at(column))
      == under_heading(values, chart, heading, column)
  }

  prove every later in end + 1..ordered.size { not chart.is_under(ordered[later].line, heading) }

  prove every column: Column {
    ordered[start..=end].sum(value => value.bridge.at(column))
      == under_heading(values, chart, heading, column)
  } by {
    // Sorting the lines doesn't change their sum.
    prove under_heading(values, chart, heading, column)
      == under_heading(ordered, chart, heading, column)

    // Nothing before the run counts, or after it, and all of the run does.
    prove under_heading(ordered[..start], chart, heading, column) == 0
    prove under_heading(ordered[end + 1..], chart, heading, column) == 0
    prove under_heading(ordered[start..=end], chart, heading, column)
      == ordered[start..=end].sum(value => value.bridge.at(column))
  }
}

// A heading that the previous line isn't under has had no lines yet.
proof fn other_headings_are_new(ordered: [LineValue], chart: Chart, at: Int, depth: Int) {
  require ordered.sorted((a, b) => a.line < b.line), 0 <= at < ordered.size - 1
  require opens_rest(ordered[at + 1].line, depth, [ordered[at]], chart)
  claim opens_rest(ordered[at + 1].line, depth, ordered[..=at], chart)
}
