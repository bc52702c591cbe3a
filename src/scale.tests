import ./helpers { bridge_of, int, shown }
import ./packs { pack_of }

// Scales the opening figures of a branch that keeps the reporting currency.
fn scaled(unit: Scale, currency: Str, opening: [Str]) -> List<Text> {
  input = pack_of(branches: ["B,{currency},2026"], opening: opening.map(row => "B,{row},"))
  group = input.translate(currency)
  unit.apply(group.branches[0].values, group.chart.rounding, group.currency.decimals)
    .map(value => "{group.chart.lines[value.line].code} {shown(value.bridge)}")
}

test "amounts go to the nearest, with halves away from zero, whatever the currency's places" {
  (unit, currency, full, expected) = each(
    (Scale.thousands, "EUR", "499.99", 0),
    (Scale.thousands, "EUR", "1499.99", 1),
    (Scale.thousands, "EUR", "1500.00", 2),
    (Scale.thousands, "EUR", "2500.00", 3),
    (Scale.thousands, "JPY", "499", 0),
    (Scale.thousands, "JPY", "500", 1),
    (Scale.millions, "EUR", "1499500.00", 1),
    (Scale.millions, "KWD", "2499999.999", 2),
    (Scale.millions, "KWD", "2500000.000", 3),
  )
  expect scaled(unit, currency, ["cash,{full}", "debt,-{full}"]) == [
    "cash {expected} 0 0 0 {expected}",
    "debt {-expected} 0 0 0 {-expected}",
    "fx 0 0 0 0 0",
    "odd 0 0 0 0 0",
  ]
}

test "the rounding line, and not the reserve, keeps a scaled statement in balance" {
  expect scaled(:thousands, "EUR", ["cash,1400", "loans,1400", "debt,-2800"]) == [
    "cash 1 0 0 0 1",
    "loans 1 0 0 0 1",
    "debt -3 0 0 0 -3",
    "fx 0 0 0 0 0",
    "odd 1 0 0 0 1",
  ]
}

fn in_thousands(full: Bridge) -> Text {
  shown(rounded(LineValue { line: 0, bridge: full }, int(1000)).bridge)
}

test "what scaling leaves unexplained is rounding, and not an exchange movement" {
  expect in_thousands(bridge_of(1400, 1400, 0, 2800)) == "1 1 0 1 3"
  expect in_thousands(bridge_of(1400, 0, 500, 1900)) == "1 0 1 0 2"
}

test "three halves and the full report's own rounding can leave two" {
  expect in_thousands(bridge_of(500, 500, 500, 1500)) == "1 1 1 -1 2"
  expect in_thousands(bridge_of(500, 500, 500, 1499)) == "1 1 1 -2 1"
}
