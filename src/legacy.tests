// These tests call the real C code, in its sandbox.

test "the partitions of 5 follow one another in reverse dictionary order" {
  listing: List<List<i16>> = [
    [5],
    [4, 1],
    [3, 2],
    [3, 1, 1],
    [2, 2, 1],
    [2, 1, 1, 1],
    [1, 1, 1, 1, 1],
  ]
  for i, parts in listing { expect Legacy.next_partition(parts) == listing.get(i + 1) }
}

test "the empty partition is the only one of 0" { expect Legacy.next_partition([]) is none }

test "a part may be as large as a short" {
  expect Legacy.next_partition([32_767]) == some([32_766, 1])
}

test "the old module calculates a column" {
  expect Legacy.column([]) == [1]
  expect Legacy.column([2, 1, 1]) == [1, 1, 0, -1, -1]
  expect Legacy.column([1, 1, 1, 1, 1]) == [1, 4, 5, 6, 5, 4, 1]
}

test "the old module refuses a number that its arrays can't hold" {
  expect Legacy.column([101]) fails glue.LibraryError { .. }
}
