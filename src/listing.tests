// Every way to make `total` from parts of at most `largest`, with the largest first part first.
fn model(total: Int, largest: Int) -> List<List<Int>> {
  if total == 0 { return [[]] }

  var found = List<List<Int>>()
  for first in reverse 1..=min(total, largest) {
    for rest in model(total - first, first) { found.push([first] + rest) }
  }

  found
}

test "the listing matches a recursive one" {
  degree = each(0..=15)
  expect list(degree).map(found => found.parts.map(part => Int(part))) == model(degree, degree)
}

test "the counts are the published ones" {
  expect [0, 1, 5, 10, 100].map(degree => "{count(degree)}") == ["1", "1", "7", "42", "190569292"]
  expect "{count(200)}" == "3972999029388"
}

test "only the true count is accepted, and a huge number's isn't waited for" {
  degree = each(0..=8)
  for size in 0..=30 {
    expect has_count(degree, size) == (size == model(degree, degree).size)
  }

  expect not has_count(32_767, 65_536)
}

// `answer_next` replaces the C code's first answer, which should be [3, 1].
test "a listing is refused if it has something that isn't a partition of the number" {
  Legacy.next_partition.answer_next(each([1, 3], [3, 1, 0], [3, 2, -1], [3, 2], [3], []))
  expect list(4) fails WrongListing { degree: 4 }
}

test "a listing is refused if it repeats a partition, skips one or ends early" {
  Legacy.next_partition.answer_next(each([4], [2, 2], none))
  expect list(4) fails WrongListing { degree: 4 }
}
