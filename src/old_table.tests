import ./murnaghan_nakayama

fn wrapped(exact: Integer) -> Integer {
  Integer.from_int(i16.wrap(exact.to_int() else panic("these tables are small")))
}

test "up to 13, the old module and the rewrite agree" {
  degree = each(0..=13)
  expect calculate(degree) == murnaghan_nakayama.calculate(degree)
}

// The rule only adds and subtracts, so wrapping each sum is the same as wrapping the last.
test "after 13, the old values are the exact ones wrapped to 16 bits" {
  degree = each(14, 15, 16)
  exact = murnaghan_nakayama.calculate(degree).rows
  old_rows = calculate(degree).rows
  expect old_rows != exact
  expect old_rows == exact.map(row => row.map(entry => wrapped(entry)))
}

test "a column of the wrong size is refused" {
  Legacy.column.answer_next(each([1, 1], [1, 1, 1, 1]))
  expect calculate(3) fails WrongColumnSize {}
}
