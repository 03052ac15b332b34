import ./old_table

test "the entries found are exactly those that don't fit in a short" {
  degree = each(0, 13, 14, 15)
  characters = CharacterTable.of_degree(degree)
  var too_large = List<(Int, Int)>()
  for row, entries in characters.grid.rows {
    for column, entry in entries {
      value = entry.to_int() else panic("these tables are small")
      if not (-32_768 <= value <= 32_767) { too_large.push((row, column)) }
    }
  }

  found = locate(characters, old_table.calculate(degree))
  expect found.map(difference => (Int(difference.row), Int(difference.column))) == too_large
  expect found.all(difference => difference.wraps() is not none)
}

fn wraps_between(exact: Int, old_value: Int) -> Int? {
  difference = Difference {
    row: 0,
    column: 0,
    exact: Integer.from_int(exact),
    old_value: Integer.from_int(old_value),
  }

  (try difference.wraps()).to_int()
}

test "wraps are counted in both directions" {
  expect wraps_between(32_768, -32_768) == 1
  expect wraps_between(-32_769, 32_767) == -1
  expect wraps_between(292_864, 30_720) == 4
  expect wraps_between(32_768, 32_767) is none
}
