import ./helpers { problems_of }
import ./outlines { Headings, Outline, chart_of }

const header = "line,name,heading,rule\n"
const computed = "fx,,,reserve\nodd,,,rounding\n"

fn problems(rows: Str) -> List<Text> { problems_of(() => _ = read(header + rows)) }

test "a heading gathers its lines where it's first mentioned" {
  rows = """
    cash,Cash,Assets > Liquid,closing
    odd,,,rounding
    capital,Capital,Equity,historical
    land,Land,Assets,historical
    bonds,Bonds,Assets>Liquid,closing
    fx,,Equity,reserve
    fees,Fees,Equity > Liquid,average
    """
  chart = read(header + rows)
  expect chart.lines.map(line => line.code).join(" ") == "cash bonds land odd capital fx fees"
  expect chart.lines[1] == Line {
    code: "bonds",
    name: "Bonds",
    headings: ["Assets", "Liquid"],
    role: :posted(:closing),
  }

  expect (chart.reserve, chart.rounding) == (5, 3)
  expect chart.position("land") == 2
  expect chart.position("Land") is none
}

test "a heading gathers its lines however deep it is" {
  above = "H > ".repeat(each(0..6))
  rows = "a,,{above}X,closing\nb,,{above}Y,closing\nc,,{above}X,closing\n"
  expect read(header + rows + computed).lines.map(line => line.code).join(" ") == "a c b fx odd"
}

// The codes under one heading. On meeting a subheading for the first time, it lists all of that.
fn codes_under(heading: Headings, outline: [Headings]) -> List<Text> {
  var codes = List<Text>()
  for code, path in outline {
    if path.first_items(heading.size) != heading or codes.has("{code}") { continue }
    if path == heading {
      codes.push("{code}")
    } else {
      codes.extend(codes_under(copy path[..=heading.size], outline))
    }
  }

  codes
}

test "the order of lines matches a plain model" (outline: Outline) {
  expect chart_of(outline).lines.map(line => line.code) == codes_under([], outline) + ["fx", "odd"]
}

test "a no-break space doesn't make a second heading" {
  expect read(header + "a,,Assets\u{a0}>\u{a0}Liquid,closing\n" + computed).lines[0].headings
    == ["Assets", "Liquid"]
}

test "bad lines are refused" {
  expect problems("a,,,closing\na,,,average\nb,,,\nc,,Assets >,closing\n" + computed) == [
    "lines.csv:3: line a is listed twice",
    "lines.csv:4: the rule must be closing, average, historical, retained, reserve or rounding",
    `lines.csv:5: "Assets >" has a blank heading`,
  ]
}

test "there's one line for the reserve, and one for rounding" {
  expect problems("odd,,,rounding\n") == ["lines.csv: exactly one line must have the rule reserve"]
  expect problems(computed + "more,,,rounding\n")
    == ["lines.csv: exactly one line must have the rule rounding"]
}

test "there's at most one retained line" {
  expect problems(computed + "kept,,,retained\n") == []
  expect problems(computed + "kept,,,retained\nmore,,,retained\n")
    == ["lines.csv: at most one line may have the rule retained"]
}
