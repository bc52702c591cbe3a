// Reads the text report's statements back, as a person would, and compares them with the model.
import ./model { Magnitude, World }
import ./model_files { files_of, group_of }

// Rewrites a statement's rows as the model writes them. A row's headings come from its indentation.
fn rows_of(statement: Str, prefix: Str) -> List<Text> {
  var found = List<Text>(), headings = List<Text>()
  for row in statement.lines()[1..] {
    headings.truncate((row.size - row.trim_start().size) / 2)
    words: List<Text> = row.words().map(word => word.replace(",", ""))
    if words.size == 1 {
      headings.push(words[0])
      continue
    }

    labels = words[..words.size - 5]
    amounts = words.last_items(5).join(",")
    if labels[0] == "Total" {
      found.push("{prefix},total,{(headings + labels[1..]).join(" > ")},,,,{amounts}")
    } else {
      found.push("{prefix},line,{headings.join(" > ")},{labels[0]},,{labels[1]},{amounts}")
    }
  }

  found
}

fn statements_of(sections: [Str], currency: Str) -> List<Text> {
  var found = List<Text>()
  for at, section in sections {
    if section.words().get(1) != "Rule" { continue }
    branch = if at == 1 { "" } else { sections[at - 1].cut(':').0 }
    found.extend(rows_of(section, "2026-Q4,{currency},{branch}"))
  }

  found.sorted()
}

test "the text report matches a plain model, in every reporting currency" (world: World) {
  group = group_of(files_of(world), world) else return
  sections = write(group).split_text("\n\n").list()
  expect sections[0].starts_with("Group statement for 2026-Q4, in {world.into.code}\n")
  expect statements_of(sections, world.into.code) == world.expected().sorted()
}

test "a scaled report matches the model, and keeps its workings in full" (
  world: World,
  unit: Magnitude,
) {
  group = group_of(files_of(world), world) else return
  sections = write(group, Scale.from_name(unit.name)).split_text("\n\n").list()
  code = world.into.code
  expect sections[0].starts_with("Group statement for 2026-Q4, in {unit.name} of {code}\n")
  expect statements_of(sections, "{code} {unit.name}") == world.expected(unit).sorted()

  full = write(group).split_text("\n\n").list()
  expect sections.size == full.size
  for at in 1..full.size {
    if full[at].contains(":") {
      expect sections[at] == "{full[at]}, in {unit.name}"
    } else if full[at].words().get(1) != "Rule" {
      expect sections[at] == full[at]
    }
  }
}
