import ./helpers { problems_of }

fn names(text: Str) -> List<Text> {
  var found = List<Text>()
  each_row("a.csv", text, ["name"], row => found.push(row.required("name")))
  found
}

test "a file is read as a spreadsheet saves it" {
  expect names("\u{feff}Note, Name \r\nx, Ann \r\n,\r\n\r\ny,\"Bo, Jr\"\r\n") == ["Ann", "Bo, Jr"]
}

test "a missing column is refused" {
  text = each("", "nmae\nAnn\n")
  expect problems_of(() => _ = names(text)) == [`a.csv: the column "name" is missing`]
}

test "every bad row is listed, with its line" {
  expect problems_of(() => _ = names("name,note\n,x\nAnn,y\n\n,z\n\"Bo")) == [
    `a.csv:2: the column "name" is blank`,
    `a.csv:5: the column "name" is blank`,
    "a.csv:6: a quote isn't closed",
  ]
}
