// The group's lines: which rate each one uses, and which headings it rolls up into.
part proofs/chart

import unicode
import ./sheet { BadRow, Row }

pub const file = "lines.csv"

// Which rates a line's figures use. On the retained line, each figure names its own.
pub type Rule = closing | average | historical | retained

// Branches post figures to most lines. The other two take what's needed to balance the translation:
// `reserve` the effect of using different rates, and `rounding` the effect of rounding.
pub type Role = posted(Rule) | reserve | rounding

// `headings` goes from the outermost to the innermost.
pub data Line { code: Text, name: Text, headings: List<Text>, role: Role }

// Other modules refer to a line by its position in `lines`. That's the report's order, in which the
// lines of each heading are together.
pub type Chart {
  pub readonly lines: List<Line>,
  pub readonly reserve: Size,
  pub readonly rounding: Size,
  pub readonly retained: Size?,
  positions: Map<Text, Size>,
}
  claim is_gathered(@lines)
  claim @reserve < @lines.size and @lines[@reserve].role == :reserve
  claim @rounding < @lines.size and @lines[@rounding].role == :rounding
  claim match @retained {
    some(at) => at < @lines.size and @lines[at].role == :posted(:retained)
    none => every line in @lines { line.role != :posted(:retained) }
  }
  claim every code, at in @positions { at < @lines.size and @lines[at].code == code }

// Whether the line is under this heading, or under one of its subheadings.
pub spec fn Line.is_under(self, heading: [Text]) -> Bool { heading.is_prefix_of(@headings) }

// Whether each line that's between two lines of a heading is under that heading too.
pub spec fn is_gathered(lines: [Line]) -> Bool {
  every last in 0..lines.size {
    every between in 0..last {
      every first in 0..between {
        every depth in 0..=lines[first].headings.size {
          heading = lines[first].headings[..depth]
          if lines[last].is_under(heading) { lines[between].is_under(heading) }
        }
      }
    }
  }
}

pub fn Role.word(self) -> Str {
  match self {
    :posted(rule) => rule.name
    :reserve => "reserve"
    :rounding => "rounding"
  }
}

pub fn read(text: Str) -> Chart {
  var listed = List<Line>(), codes = Set<Text>()
  sheet.each_row(file, text, ["line", "name", "heading", "rule"], row => {
    code = row.required("line")
    if codes.has(code) { fail BadRow { message: "line {code} is listed twice" } }
    codes.add(code)
    headings = read_headings(row.cell("heading"))
    listed.push(Line { code, name: row.cell("name"), headings, role: read_role(row) })
  })

  lines = in_report_order(listed)
  var positions = Map<Text, Size>()
  for at, line in lines { positions[line.code] = at }
  reserve = only_line(lines, :reserve)
  rounding = only_line(lines, :rounding)
  if lines.count(line => line.role == :posted(:retained)) > 1 {
    fail sheet.Refusal { problems: ["{file}: at most one line may have the rule retained"] }
  }

  retained = lines.find_where(line => line.role == :posted(:retained))
  Chart { lines, reserve, rounding, retained, positions }
}

fn read_role(row: Row) -> Role {
  word = row.cell("rule")
  if word == "reserve" { return :reserve }
  if word == "rounding" { return :rounding }
  rule = Rule.from_name(word) else fail BadRow {
    message: "the rule must be closing, average, historical, retained, reserve or rounding",
  }

  :posted(rule)
}

// Reads a path such as "Assets > Loans". A line with none stands at the top of the report.
fn read_headings(path: Str) -> List<Text> {
  if path.is_empty() { return [] }
  headings: List<Text> = path.split('>').map(name => Text(unicode.trim(name)))
  if headings.has("") { fail BadRow { message: "\"{path}\" has a blank heading" } }
  headings
}

fn only_line(lines: [Line], role: Role) -> Size {
  if lines.count(line => line.role == role) != 1 {
    fail sheet.Refusal { problems: ["{file}: exactly one line must have the rule {role.word()}"] }
  }

  lines.find_where(line => line.role == role) else panic("there is one")
}

// A heading stands where it's first mentioned, and gathers its later lines.
fn in_report_order(listed: [Line]) -> List<Line> {
  claim is_permutation(result, listed)
  claim is_gathered(result)

  var first_rows = Map<List<Text>, Int>(), ranked = List<(List<Int>, Line)>()
  for row, line in listed {
    invariant ranked.map(((_, done)) => done) == listed[..row]
    invariant are_mentions(first_rows, listed)
    invariant every (done_rank, done) in ranked { is_rank(done_rank, done, first_rows, listed) }

    var rank = List<Int>()
    for depth in 0..line.headings.size {
      invariant every (done_rank, done) in ranked { is_rank(done_rank, done, first_rows, listed) }
      invariant rank.size == depth

      rank.push(first_rows.get_or_insert(copy line.headings[..=depth], row))
    }

    ranked.push((rank + [row], line))
  }

  ranked.sort_with((a, b) => a.0 < b.0)
  proof sorting_by_rank_gathers(ranked, first_rows, listed)
  ranked.map(((_, line)) => line)
}

pub spec fn Chart.is_under(self, line: Size, heading: [Text]) -> Bool {
  line < @lines.size and @lines[line].is_under(heading)
}

pub fn Chart.position(self, code: Str) -> Size? { try @positions.get(code) }

// The position of the line that another file's row names.
pub fn Chart.read_code(self, code: Str) -> Size {
  @position(code) else fail BadRow { message: "line {code} isn't in {file}" }
}
