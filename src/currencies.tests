import ./helpers { problems_of }

const header = "currency,decimals,via\n"

fn route(source: Str, target: Str) -> Text {
  currency_table = read(
    header + "EUR,2,\nUSD,2,\nJPY,0,\nKWD,3,USD\nINR,2,USD\nBTN,2,INR\nXOF,0,EUR\n"
  ) catch _ {
    panic("those are valid")
  }

  first = currency_table.get(source) else panic("it's listed")
  last = currency_table.get(target) else panic("it's listed")
  currency_table.route(first, last).join(" ")
}

fn problems(rows: Str) -> List<Text> { problems_of(() => _ = read(header + rows)) }

test "a route is direct unless a currency has a via" {
  expect route("JPY", "EUR") == "JPY EUR"
  expect route("KWD", "EUR") == "KWD USD EUR"
  expect route("EUR", "KWD") == "EUR USD KWD"
  expect route("BTN", "XOF") == "BTN INR USD EUR XOF"
}

test "a route never doubles back" {
  expect route("KWD", "KWD") == "KWD"
  expect route("KWD", "USD") == "KWD USD"
  expect route("USD", "BTN") == "USD INR BTN"
  expect route("BTN", "KWD") == "BTN INR USD KWD"
}

test "a currency has zero, two or three decimal places" {
  expect problems("EUR,{each("", "1", "4", "-2", "two")},\n")
    == ["currencies.csv:2: decimals must be 0, 2 or 3"]
}

test "a repeated currency is refused" {
  expect problems("EUR,2,\nEUR,0,\n") == ["currencies.csv:3: EUR is listed twice"]
}

test "a via has to lead somewhere" {
  expect problems("KWD,3,USD\n") == ["currencies.csv: KWD goes via USD, which isn't listed"]
  expect problems("A,2,B\nB,2,C\nC,2,B\n")
    == ["currencies.csv: B goes via itself", "currencies.csv: C goes via itself"]
}

test "a currency can't go via itself" {
  expect problems("A,2,A\n") == ["currencies.csv: A goes via itself"]
}

type Code = a | b | c | d | e

// Only one route meets all these conditions.
test "a route follows every via, and visits no currency twice" (
  earlier: [Code?; 5],
  source: Code,
  target: Code,
) {
  // A currency only goes via an earlier one, so there's no cycle.
  var vias = Map<Text, Text>(), text = Text(header)
  for at, code in Code.all {
    vias[code.name] = if earlier[at] is some(via) and Int(via) < at { via.name } else { "" }
    text.add("{code.name},2,{vias[code.name]}\n")
  }

  currency_table = read(text)
  first = currency_table.get(source.name) else panic("it's listed")
  last = currency_table.get(target.name) else panic("it's listed")
  found = currency_table.route(first, last)
  expect found.first() == source.name and found.last() == target.name
  expect Set.of(found).size == found.size
  for at in 1..found.size {
    (one, other) = (found[at - 1], found[at])
    expect vias[one] == other or vias[other] == one or (vias[one] == "" and vias[other] == "")
  }
}
