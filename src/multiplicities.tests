test "a multiplicity that's fractional or negative is withheld" {
  order = Integer.from_int(6)
  expect from_inner_product(Integer.from_int(each(1, 5, 7, -1)), order) fails :fractional
  expect from_inner_product(Integer.from_int(-6), order) fails :negative
}
