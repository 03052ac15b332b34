import ./murnaghan_nakayama

// `lookups.value` never asks this module about the identity, so its test leaves that case out.
test "removing strips gives each of the whole table's values, even on the identity" {
  grid = murnaghan_nakayama.calculate(each(0..=10))
  for row, shape in grid.partitions {
    for column, cycles in grid.partitions { expect value(shape, cycles) == grid.rows[row][column] }
  }
}
