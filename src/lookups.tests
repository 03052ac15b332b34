test "a dimension that isn't the hook length formula's is withheld" {
  shape = Partition { parts: [3, 2] }
  expect check_dimension(shape, Integer.from_int(5)) succeeds
  expect check_dimension(shape, Integer.from_int(each(-5, 0, 4, 6))) fails :wrong_dimension
}
