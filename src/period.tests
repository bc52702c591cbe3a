import ./helpers { period_of }

fn days(written: Str) -> Text {
  found = period_of(written)
  "{found.first} {found.last}"
}

test "each form of a period has its days" {
  expect days("2026") == "2026-01-01 2026-12-31"
  expect days("2026-Q1") == "2026-01-01 2026-03-31"
  expect days("2026-Q4") == "2026-10-01 2026-12-31"
  expect days("2028-02") == "2028-02-01 2028-02-29"
  expect days("2026-11-05") == "2026-11-05 2026-11-05"
  expect days("2026-04-01..2027-03-31") == "2026-04-01 2027-03-31"
  expect days("9999") == "9999-01-01 9999-12-31"
}

test "each month and quarter has its days, in a leap year too" {
  (year, february) = each((2026, 28), (2028, 29), (2100, 28))
  lengths = [31, february, 31, 30, 31, 30, 31, 31, 30, 31, 30, 31]
  for at, length in lengths {
    month = "{year}-{(at + 1).zero_pad(2)}"
    expect days(month) == "{month}-01 {month}-{length}"
  }

  for at, (first, last) in [("01", "03-31"), ("04", "06-30"), ("07", "09-30"), ("10", "12-31")] {
    expect days("{year}-Q{at + 1}") == "{year}-{first}-01 {year}-{last}"
  }
}

test "anything else isn't a period" {
  expect Period.read(each("", "26", "0000", "2026-", "2026-Q0", "2026-Q5", "2026-13", "2026-1"))
    is none
  expect Period.read(each("2026-02-30", "2026-02-02..2026-02-01", "2026..2027", "1/2/2026")) is none
}

test "a period opens on the day before its first" {
  expect "{period_of("2026").eve()}" == "2025-12-31"
  expect "{period_of("2028-03").eve()}" == "2028-02-29"
  expect "{period_of("0001").eve()}" == "0000-12-31"
}

test "a period prints in its shortest form" {
  expect "{period_of("2026-10-01..2026-12-31")}" == "2026-Q4"
  written = each("2026", "2026-Q2", "2026-04", "2026-04-01", "2026-02-01..2026-04-30")
  expect "{period_of(written)}" == written
}

test "a period reads back as it was printed" (value: Period) {
  expect Period.read("{value}") == value
}
