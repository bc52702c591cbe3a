import ./helpers { fraction, ratio_of }

test "a rate is read exactly" {
  expect fraction(ratio_of("0.9615")) == "9615/10000"
  expect fraction(ratio_of("157")) == "157/1"
}

test "a rate is a number above zero" {
  expect Ratio.read(each("0", "0.000", "-1.1", "", "n/a")) is none
}

test "rates are inverted and chained without rounding" {
  expect fraction(ratio_of("3").inverse().times(ratio_of("0.7"))) == "7/30"
}

test "a power of ten may be negative" {
  expect fraction(Ratio.power_of_ten(2)) == "100/1"
  expect fraction(Ratio.power_of_ten(0)) == "1/1"
  expect fraction(Ratio.power_of_ten(-3)) == "1/1000"
}
