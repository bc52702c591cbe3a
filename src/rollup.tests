import ./helpers { bridge_of, shown }
import ./outlines { Outline, chart_of }
import ./packs { pack_of }

const listed: [Text] = [
  "cash,,Assets > Liquid,closing",
  "debt,,Liabilities > Liquid,closing",
  "land,,Assets,closing",
  "bonds,,Assets > Liquid,closing",
  "fx,,Equity,reserve",
  "odd,,,rounding",
]

// Lays out lines that have these opening values.
fn outline(openings: [(Str, Int)]) -> List<Text> {
  chart = chart.read(pack_of(lines: listed).lines)
  values = openings.map(((code, units)) => LineValue {
    line: chart.position(code) else panic("it's listed"),
    bridge: bridge_of(units, 0, 0, units),
  })

  rows(values, chart).map(row => match row.entry {
    :heading => row.headings.join("/")
    :line(value) => "{chart.lines[value.line].code} {value.bridge.opening}"
    :total(sum) => "total {row.headings.join("/")} {sum.opening}"
  })
}

test "each heading adds up all that's under it" {
  expect outline([("odd", 16), ("debt", 8), ("land", 4), ("bonds", 2), ("cash", 1)]) == [
    "Assets",
    "Assets/Liquid",
    "cash 1",
    "bonds 2",
    "total Assets/Liquid 3",
    "land 4",
    "total Assets 7",
    "Liabilities",
    "Liabilities/Liquid",
    "debt 8",
    "total Liabilities/Liquid 8",
    "total Liabilities 8",
    "odd 16",
    "total  31",
  ]
}

test "headings of the same name under different parents stay apart" {
  expect outline([("cash", 1), ("debt", 8)]).filter(row => row.starts_with("total")) == [
    "total Assets/Liquid 1",
    "total Assets 1",
    "total Liabilities/Liquid 8",
    "total Liabilities 8",
    "total  9",
  ]
}

test "each heading opens once, holds just its own lines, and has one total" (
  paths: Outline,
  has_figures: [Bool; 12],
) {
  // Each line's value is a different power of two, so a total shows which lines went into it.
  chart = chart_of(paths)
  var values = List<LineValue>(), expected = Map.of_pairs([(List<Text>(), 0)])
  for code, path in paths {
    if not has_figures[code] { continue }
    line = chart.position("{code}") else panic("it's listed")
    values.push(LineValue { line, bridge: bridge_of(1 << code, 0, 0, 1 << code) })
    for depth in 0..=path.size {
      expected.get_or_insert(path[..depth].map(name => Text(name.name)), 0) += 1 << code
    }
  }

  var open = List<Text>(), lines_shown = List<LineValue>(), totals = List<(List<Text>, Text)>()
  for row in rows(values, chart) {
    if row.entry is :heading { open.push(row.headings[open.size]) }
    expect row.headings == open
    match row.entry {
      :heading => {}
      :line(value) => {
        expect chart.lines[value.line].headings == open
        lines_shown.push(value)
      }
      :total(sum) => {
        totals.push((open, shown(sum)))
        _ = open.pop()
      }
    }
  }

  expect lines_shown == values.sorted_by(value => value.line)
  expect totals.sorted() == expected.map((path, sum) => (path, "{sum} 0 0 0 {sum}")).sorted()
}

test "the group's line is the sum of the branches' rounded lines" {
  input = pack_of(
    rates: ["closing,2025-12-31,JPY,EUR,0.005", "closing,2026-12-31,JPY,EUR,0.005"],
    lines: listed,
    branches: ["A,JPY,2026", "B,JPY,2026"],
    opening: ["A,cash,1,", "A,debt,-1,", "B,cash,1,", "B,land,-1,"],
  )
  group = input.translate("EUR")
  expect combine(group.branches.map(branch => branch.values))
      .map(value => "{group.chart.lines[value.line].code} {shown(value.bridge)}")
    == ["cash 2 0 0 0 2", "debt -1 0 0 0 -1", "fx 0 0 0 0 0", "odd 0 0 0 0 0", "land -1 0 0 0 -1"]
}
