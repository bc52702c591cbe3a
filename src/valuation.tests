import ./helpers { period_of }

// The rules whose figures may say when they arose.
const dated_rules: [Rule] = [:closing, :average, :historical]

// The two rates of a figure in 2026-Q4, or why it's refused.
fn chosen(rule: Rule, origin: Origin, when: Str) -> Text {
  found = choose(rule, origin, When.read(rule, when), period_of("2026-Q4")) catch e {
    return e.message
  }

  "{found.enters_at}, {found.closes_at}"
}

test "a closing line opens at the last closing rate, and moves at the average" {
  expect chosen(:closing, :opening, each("", "2020")) == "closing 2026-09-30, closing 2026-12-31"
  expect chosen(:closing, :movement, each("", "2026-10-01", "2026-12"))
    == "average 2026-Q4, closing 2026-12-31"
}

test "an average line keeps the average of the period in which each figure arose" {
  expect chosen(:average, :opening, "2026-Q3") == "average 2026-Q3, average 2026-Q3"
  expect chosen(:average, :movement, each("", "2026-11")) == "average 2026-Q4, average 2026-Q4"
  expect chosen(:average, :opening, "")
    == "an opening figure on an average line needs the period that it arose in"
}

test "a historical line keeps the rate of each figure's day" {
  expect chosen(:historical, each(Origin.all), "2019-04-01")
    == "historical 2019-04-01, historical 2019-04-01"
  expect chosen(:historical, :movement, "2026-12-31")
    == "historical 2026-12-31, historical 2026-12-31"
  expect chosen(:historical, each(Origin.all), each("", "2019"))
    == "a figure on a historical line needs the day of its rate"
}

test "an opening figure comes from before the period" {
  when = each("2026-10-01", "2026", "9999")
  expect chosen(each(dated_rules), :opening, when)
    == "an opening figure dated {when} isn't from before 2026-Q4"
}

test "a movement of another period is refused" {
  expect chosen(each(dated_rules), :movement, "2027-01-01")
    == "a movement dated 2027-01-01 isn't within 2026-Q4"
  when = each("2026-09-30", "2026", "2026-12-31..2027-01-01")
  expect chosen(each(Rule.closing, Rule.average), :movement, when)
    == "a movement dated {when} isn't within 2026-Q4"
}

test "a retained figure keeps the rate that it names" {
  rate = each("average 2025", "average 2026-Q3", "average 2026-09-30", "historical 2026-09-30")
  expect chosen(:retained, each(Origin.all), rate) == "{rate}, {rate}"
  expect chosen(:retained, :opening, "average 2025-01-01..2025-12-31")
    == "average 2025, average 2025"
}

test "a retained figure has to name an average or a historical rate" {
  when = each(
    "",
    "2025",
    "2025-12-31",
    "average",
    "Average 2025",
    "average  2025",
    "average 2025 2026",
    "historical 2025",
    "closing 2025-12-31",
  )
  expect chosen(:retained, each(Origin.all), when)
    == "a figure on the retained line needs its rate, such as average 2025 or historical 2026-11-16"
}

test "only a retained movement may end within the period" {
  rate = each("average 2026", "average 2026-11", "historical 2026-10-01", "historical 2026-12-31")
  expect chosen(:retained, :movement, rate) == "{rate}, {rate}"
  expect chosen(:retained, :opening, rate)
    == "an opening figure at {rate} isn't from before 2026-Q4"
}

test "no retained figure ends after the period" {
  rate = each("average 2026-12-01..2027-01-01", "average 9999", "historical 2027-01-01")
  expect chosen(:retained, :movement, rate) == "a movement at {rate} ends after 2026-Q4"
  expect chosen(:retained, :opening, rate)
    == "an opening figure at {rate} isn't from before 2026-Q4"
}
