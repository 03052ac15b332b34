test "a true table is released" {
  degree = each(0..=8)
  expect CharacterTable.of_degree(degree).grid == murnaghan_nakayama.calculate(degree)
}

test "a table with a negated row is withheld, though its rows are orthogonal" {
  grid = murnaghan_nakayama.calculate(4)
  var rows = copy grid.rows
  rows[2] = rows[2].map(entry => entry.neg())
  expect check_identities(Grid { ..grid, rows }) fails Withheld.wrong_dimension
}

test "a table with one wrong sign is withheld, though its dimensions are right" {
  grid = murnaghan_nakayama.calculate(4)
  var rows = copy grid.rows
  rows[4][0] = rows[4][0].neg()
  expect check_identities(Grid { ..grid, rows }) fails Withheld.not_orthogonal
}
