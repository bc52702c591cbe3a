import ./helpers { bridge_of, shown }

test "what's left unexplained is rounding" {
  expect shown(bridge_of(100, 20, -5, 116)) == "100 20 -5 1 116"
}

test "a total adds up each column" {
  expect shown(total([])) == "0 0 0 0 0"
  expect shown(total([bridge_of(100, 20, -5, 116), bridge_of(-30, 1, 2, -26)])) == "70 21 -3 2 90"
}

test "a total may outgrow 64 bits" {
  large = bridge_of(Int.max_value(), 0, 0, Int.max_value())
  expect shown(total([large, large])) == "18446744073709551614 0 0 0 18446744073709551614"
}
