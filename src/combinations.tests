import ./murnaghan_nakayama

test "each value is the whole table's" {
  grid = murnaghan_nakayama.calculate(each(0..=10))
  for row, shape in grid.partitions {
    for column, cycles in grid.partitions { expect value(shape, cycles) == grid.rows[row][column] }
  }
}
