// Reads the text report's statements back, as a person would, and compares them with the model.
import ./model { World }
import ./model_files { files_of, group_of }

// Rewrites a statement's rows as the model writes them. A row's headings come from its indentation.
fn rows_of(statement: Str, prefix: Str) -> List<Text> {
  var found = List<Text>(), headings = List<Text>()
  for row in statement.lines()[1..] {
    headings.truncate((row.size - row.trim_start().size) / 2)
    words: List<Text> = row.words().map(word => word.replace(",", ""))
    if words.size == 1 {
      headings.push(words[0])
      continue
    }

    labels = words[..words.size - 5]
    amounts = words.last_items(5).join(",")
    if labels[0] == "Total" {
      found.push("{prefix},total,{(headings + labels[1..]).join(" > ")},,,,{amounts}")
    } else {
      found.push("{prefix},line,{headings.join(" > ")},{labels[0]},,{labels[1]},{amounts}")
    }
  }

  found
}

test "the text report matches a plain model, in every reporting currency" (world: World) {
  group = group_of(files_of(world), world) else return
  sections = write(group).split_text("\n\n").list()
  expect sections[0].starts_with("Group statement for 2026-Q4, in {world.into.code}\n")

  var found = List<Text>()
  for at, section in sections {
    if section.words().get(1) != "Rule" { continue }
    branch = if at == 1 { "" } else { sections[at - 1].cut(':').0 }
    found.extend(rows_of(section, "2026-Q4,{world.into.code},{branch}"))
  }

  expect found.sorted() == world.expected().sorted()
}
