// Why sorting lines by their ranks brings each heading's lines together.
part of chart

// Whether each heading has the row of a line that's under it.
spec fn are_mentions(first_rows: Map<List<Text>, Int>, listed: [Line]) -> Bool {
  every heading, row in first_rows { 0 <= row < listed.size and listed[row].is_under(heading) }
}

// A line's rank is the row of each of its headings, and then its own.
spec fn is_rank(rank: [Int], line: Line, first_rows: Map<List<Text>, Int>, listed: [Line]) -> Bool {
  depth = line.headings.size
  rank.size == depth + 1
    and 0 <= rank[depth] < listed.size
    and listed[rank[depth]].headings == line.headings
    and every at in 0..depth { first_rows.get(line.headings[..=at]) == some(rank[at]) }
}

proof fn shared_start_is_kept_between(
  low: List<Int>,
  middle: List<Int>,
  high: List<Int>,
  size: Int,
) {
  require not (middle < low), not (high < middle)
  require 0 <= size <= min(low.size, high.size), low[..size] == high[..size]
  claim size <= middle.size and middle[..size] == low[..size]
}

proof fn heading_is_kept_between(
  low: (List<Int>, Line),
  middle: (List<Int>, Line),
  high: (List<Int>, Line),
  depth: Int,
  first_rows: Map<List<Text>, Int>,
  listed: [Line],
) {
  require are_mentions(first_rows, listed)
  require is_rank(low.0, low.1, first_rows, listed)
  require is_rank(middle.0, middle.1, first_rows, listed)
  require is_rank(high.0, high.1, first_rows, listed)
  require not (middle.0 < low.0), not (high.0 < middle.0)
  require 0 <= depth <= low.1.headings.size, high.1.is_under(low.1.headings[..depth])
  claim middle.1.is_under(low.1.headings[..depth])

  if depth > 0 {
    prove every at in 0..depth { low.0[at] == high.0[at] } by {
      prove identical(low.1.headings[..=at], high.1.headings[..=at])
    }

    shared_start_is_kept_between(low.0, middle.0, high.0, depth)
    row = low.0[depth - 1]
    prove middle.0[depth - 1] == row
    prove first_rows.get(low.1.headings[..depth]) == some(row)
    prove listed[row].is_under(low.1.headings[..depth])
    prove depth <= middle.1.headings.size
    prove first_rows.get(middle.1.headings[..depth]) == some(row)
    prove listed[row].is_under(middle.1.headings[..depth])
  }
}

proof fn sorting_by_rank_gathers(
  ranked: [(List<Int>, Line)],
  first_rows: Map<List<Text>, Int>,
  listed: [Line],
) {
  require are_mentions(first_rows, listed)
  require every (rank, line) in ranked { is_rank(rank, line, first_rows, listed) }
  require ranked.sorted((a, b) => a.0 < b.0)
  claim is_gathered(ranked.map(((_, line)) => line))

  prove every last in 0..ranked.size {
    every between in 0..last {
      every first in 0..between {
        every depth in 0..=ranked[first].1.headings.size {
          if ranked[last].1.is_under(ranked[first].1.headings[..depth]) {
            ranked[between].1.is_under(ranked[first].1.headings[..depth])
          }
        }
      }
    }
  } by {
    heading_is_kept_between(ranked[first], ranked[between], ranked[last], depth, first_rows, listed)
  }
}
