// What the loops in rollup.stet keep true, and why a heading's total covers just its own lines.
part of rollup

spec fn so_far(sums: Map<Size, Bridge>, line: Size, column: Column) -> Int {
  if sums.get(line) is some(sum) { sum.at(column) } else { 0 }
}

// Whether the lines under this heading are just those from `start` on.
spec fn starts_at(heading: [Text], start: Int, done: [LineValue], lines: Chart) -> Bool {
  0 <= start <= done.size
    and every at, value in done { lines.is_under(value.line, heading) == (at >= start) }
}

spec fn are_open(open: [Text], starts: [Size], done: [LineValue], lines: Chart) -> Bool {
  starts.size == open.size
    and every depth, start in starts { starts_at(open[..=depth], start, done, lines) }
}

// Whether no earlier line shares more than `depth` headings with this one.
spec fn opens_rest(line: Size, depth: Int, done: [LineValue], lines: Chart) -> Bool {
  if line < lines.lines.size and 0 <= depth < lines.lines[line].headings.size {
    every value in done {
      not lines.is_under(value.line, lines.lines[line].headings[..=depth])
    }
  }
}

// Whether each of the line's headings has its total, or is still waiting for it.
spec fn is_closed_or_open(line: Size, laid_out: [Row], open: [Text], lines: Chart) -> Bool {
  line < lines.lines.size and every depth in 1..=lines.lines[line].headings.size {
    heading = lines.lines[line].headings[..depth]
    has_total(laid_out, heading) or heading.is_prefix_of(open)
  }
}

// A chart keeps a heading's lines together, so once a line isn't under it, no later one is.
proof fn run_is_whole_heading(
  values: [LineValue],
  ordered: [LineValue],
  lines: Chart,
  heading: [Text],
  start: Int,
  end: Int,
) {
  require is_permutation(ordered, values), ordered.sorted((a, b) => a.line < b.line)
  require 0 <= end < ordered.size, lines.is_under(ordered[end].line, heading)
  require starts_at(heading, start, ordered[..=end], lines)
  require end + 1 == ordered.size or not lines.is_under(ordered[end + 1].line, heading)
  claim every column: Column {
    ordered[start..=end].sum(value => value.bridge.at(column))
      == under_heading(values, lines, heading, column)
  }

  prove every later in end + 1..ordered.size { not lines.is_under(ordered[later].line, heading) }

  prove every column: Column {
    ordered[start..=end].sum(value => value.bridge.at(column))
      == under_heading(values, lines, heading, column)
  } by {
    // Sorting the lines doesn't change their sum.
    prove under_heading(values, lines, heading, column)
      == under_heading(ordered, lines, heading, column)

    // Nothing before the run counts, or after it, and all of the run does.
    prove under_heading(ordered[..start], lines, heading, column) == 0
    prove under_heading(ordered[end + 1..], lines, heading, column) == 0
    prove under_heading(ordered[start..=end], lines, heading, column)
      == ordered[start..=end].sum(value => value.bridge.at(column))
  }
}

// A heading that the previous line isn't under has had no lines yet.
proof fn other_headings_are_new(ordered: [LineValue], lines: Chart, at: Int, depth: Int) {
  require ordered.sorted((a, b) => a.line < b.line), 0 <= at < ordered.size - 1
  require opens_rest(ordered[at + 1].line, depth, [ordered[at]], lines)
  claim opens_rest(ordered[at + 1].line, depth, ordered[..=at], lines)
}
