fn units_of(written: Str, decimals: Decimals) -> Int? { (try read(written, decimals)).to_int() }

test "an amount is counted in its currency's smallest unit" {
  expect units_of("1200", 0) == 1200
  expect units_of("12.5", 2) == 1250
  expect units_of("-0.007", 3) == -7
  expect units_of("-0", 2) == 0
}

test "an amount is never rounded as it's read" {
  expect read("1.005", 2) is none
  expect read("1.5", 0) is none
  expect read("1.000", 0) is none
}

test "only plain numbers are read" {
  written = each("", "-", ".5", "5.", "1,000", "1e3", "--1", "+1", "1.-2", "1.2.3", "(5)", "1 0")
  expect read_number(written) is none
}

test "an amount is written with all of its places" {
  expect text(Integer.from_int(-7), 3) == "-0.007"
  expect text(Integer.from_int(123450), 2) == "1234.50"
  expect text(zero(), 0) == "0"
}

test "an amount reads back as it was written" (units: Integer, decimals: Decimals) {
  expect read(text(units, decimals), decimals) == units
}

test "an amount may have any number of digits" {
  expect read("1" + "0".repeat(6000), 0) == power_of_ten(6000)
}
