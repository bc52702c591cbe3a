import ./helpers { problems_of }

fn names(text: Str) -> List<Text> {
  var found = List<Text>()
  each_row("a.csv", text, ["name"], row => found.push(row.required("name")))
  found
}

test "a file is read as a spreadsheet saves it" {
  expect names("\u{feff}Note, Name \r\nx, Ann \r\n,\r\n\r\ny,\"Bo, Jr\"\r\n") == ["Ann", "Bo, Jr"]
}

test "a missing column is refused" {
  text = each("", "nmae\nAnn\n")
  expect problems_of(() => _ = names(text)) == [`a.csv: the column "name" is missing`]
}

test "every bad row is listed, with its line" {
  expect problems_of(() => _ = names("name,note\n,x\nAnn,y\n\n,z\n\"Bo")) == [
    `a.csv:2: the column "name" is blank`,
    `a.csv:5: the column "name" is blank`,
    "a.csv:6: a quote isn't closed",
  ]
}

// What a row of a file with the columns `name` and `note` can be like.
table Sample   | written: Str   | name: Str | is_bad: Bool {
  plain        | "Ann,x"        | "Ann"     | false
  quoted       | "\"Bo, Jr\",x" | "Bo, Jr"  | false
  two_lines    | "\"Cy\nDi\",x" | "Cy\nDi"  | false
  empty        | ""             | ""        | false
  only_commas  | ","            | ""        | false
  no_name      | ",x"           | ""        | true
  short        | "Ann"          | ""        | true
  long         | "Ann,1,000"    | ""        | true
  stray_quote  | "Ann,5\" disk" | ""        | true
  after_quote  | "\"Ann\"e,x"   | ""        | true
  unclosed     | "\"Ann,x"      | ""        | true
  stray_return | "An\rn,x"      | ""        | true
}

test "each row is read or listed as bad, whatever comes before it" (
  samples: List<Sample>,
  is_crlf: Bool,
  has_last_ending: Bool,
) {
  ending = if is_crlf { "\r\n" } else { "\n" }
  var text = "name,note", bad_places = List<Text>()
  for sample in samples {
    text.add(ending)
    if sample.is_bad { bad_places.push("a.csv:{text.count("\n") + 1}:") }
    text.add(sample.written)
  }

  if has_last_ending { text.add(ending) }

  var found = List<Text>()
  problems =
    problems_of(() => each_row("a.csv", text, ["name"], row => found.push(row.required("name"))))
  expect problems.map(problem => Text(problem.cut(' ').0)) == bad_places
  expect found == samples.map(sample => Text(sample.name)).filter(name => not name.is_empty())
}

test "a row may be of any length" {
  expect names("name,note\nAnn," + "x".repeat(2_000_000)) == ["Ann"]
}

// Where the bad rows are, in a file whose extra cells have to be on one line.
fn bad_places(text: Str) -> List<Text> {
  problems = problems_of(() => {
    each_row("a.csv", text, ["name"], row => _ = row.required("name"), extras: :one_line)
  })

  problems.map(problem => Text(problem.cut(' ').0))
}

test "a line break in an extra column makes a bad row, numbered by where the row begins" {
  note = "\"{each("x\ny", "x\r\ny", "x\ry", "\n", "x\n\n")}\""
  expect bad_places("name,note\nAnn,x\nBo,{note}\n") == ["a.csv:3:"]
  expect bad_places(",name,\n{note},\"Cy\nDi\",\n") == ["a.csv:2:"]
  expect bad_places("name,note\n\"Cy\nDi\",{note}") == ["a.csv:2:"]
  expect bad_places("name,note\n,{note}\n") == ["a.csv:2:"]
  expect bad_places("name,{note}\nAnn,x\n") == ["a.csv:1:"]
  expect bad_places("\u{feff}\n\r\nname,{note}\n") == ["a.csv:3:"]
}

test "a header with a line break doesn't hide the other problems" {
  expect bad_places("name,\"x\ny\"\n,x\nAnn,\"\n\"\nBo\n")
    == ["a.csv:1:", "a.csv:3:", "a.csv:4:", "a.csv:6:"]
  expect problems_of(() => each_row("a.csv", "\",name\n\",Ann\n", ["name"], _ => {}, :one_line))
    == ["a.csv:1: {broken_cell}", `a.csv: the column "name" is missing`]
}

test "a line break is still accepted in a column that's read, or in another kind of file" {
  expect bad_places("\"Name\n\",note\n\"Cy\nDi\",\"5\"\" disk\"\n") == []
  expect names("name,\"long\nnote\"\nAnn,\"x\ny\"\n") == ["Ann"]
}
