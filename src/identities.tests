import ./murnaghan_nakayama { calculate }

test "a true table satisfies both identities" {
  grid = calculate(each(0..=10))
  expect wrong_dimensions(grid).is_empty() and wrong_inner_products(grid).is_empty()
}

fn with_error(grid: Grid, row: Size, column: Size, error: Integer) -> Grid {
  var rows = copy grid.rows
  rows[row][column] = rows[row][column].add(error)
  Grid { ..grid, rows }
}

// The larger errors are those that 16, 64 or 128 bits would hide.
test "an error in any one entry is found, in its own row" {
  row = each(0..5)
  column = each(0..5)
  grid = with_error(
    calculate(4),
    row,
    column,
    Integer.from_int(each(1, -1)).shl(each(0, 16, 62, 64, 128)),
  )
  pairs = wrong_inner_products(grid)
  expect not pairs.is_empty() and pairs.all(((first, second)) => first == row or second == row)
  expect wrong_dimensions(grid) == if column == 4 { [row] } else { [] }
}

test "a row that's doubled only fails against itself" {
  grid = calculate(4)
  var rows = copy grid.rows
  rows[4] = rows[4].map(entry => entry.mul_int(2))
  expect wrong_inner_products(Grid { ..grid, rows }) == [(4, 4)]
}

test "rows that have changed places are still orthogonal, but have the wrong dimensions" {
  grid = calculate(4)
  var rows = copy grid.rows
  rows.swap(1, 2)
  expect wrong_inner_products(Grid { ..grid, rows }).is_empty()
  expect wrong_dimensions(Grid { ..grid, rows }) == [1, 2]
}

test "wrong pairs are listed in order, once each" {
  one = Integer.from_int(1)
  grid = with_error(with_error(calculate(3), 2, 2, one), 1, 2, one)
  expect wrong_dimensions(grid) == [1, 2]
  expect wrong_inner_products(grid) == [(0, 1), (0, 2), (1, 1), (1, 2), (2, 2)]
}
