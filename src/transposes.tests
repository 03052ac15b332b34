import ./listing

test "a transpose has a line for each column" {
  expect transpose(Partition { parts: [4, 2, 1] }) == Partition { parts: [3, 2, 1, 1] }
  for shape in listing.list(each(0..=8)) { expect transpose(transpose(shape)) == shape }
}
