// Why sorting lines by their ranks brings each heading's lines together.
part of chart

// Whether each heading has the row of a line that's under it.
spec fn are_mentions(first_rows: Map<List<Text>, Int>, listed: [Line]) -> Bool {
  every heading, row in first_rows { 0 <= row < listed.size and listed[row].is_under(heading) }
}

// A line's rank is the row of each of its headings, and then its own.
spec fn is_rank(rank: [Int], line: Line, first_rows: Map<List<Text>, Int>, listed: [Line]) -> Bool {
  depth = line.headings.size
  rank.size == depth + 1
    and 0 <= rank[depth] < listed.size
    and listed[rank[depth]].headings == line.headings
    and every at in 0..depth { first_rows.get(line.headings[..=at]) == some(rank[at]) }
}

// Two lines of a heading have ranks that begin alike, and so does any rank that sorts between them.
// The last row of that shared beginning is under the heading, so the line between is too.
proof fn sorting_by_rank_gathers(
  ranked: [(List<Int>, Line)],
  first_rows: Map<List<Text>, Int>,
  listed: [Line],
) {
  require are_mentions(first_rows, listed)
  require every (rank, line) in ranked { is_rank(rank, line, first_rows, listed) }
  require ranked.sorted((a, b) => a.0 < b.0)
  claim is_gathered(ranked.map(((_, line)) => line))

  prove every last in 0..ranked.size {
    every between in 0..last {
      every first in 0..between {
        every depth in 0..=ranked[first].1.headings.size {
          if ranked[last].1.is_under(ranked[first].1.headings[..depth]) {
            ranked[between].1.is_under(ranked[first].1.headings[..depth])
          }
        }
      }
    }
  }
}
