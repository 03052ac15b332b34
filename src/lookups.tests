import ./products
import ./samples { integers }

test "a dimension that isn't the hook length formula's is withheld" {
  shape = Partition { parts: [3, 2] }
  expect check_dimension(shape, Integer.from_int(5)) succeeds
  expect check_dimension(shape, Integer.from_int(each(-5, 0, 4, 6))) fails :wrong_dimension
}

test "each value is the whole table's, with the hook length formula on the identity" {
  grid = murnaghan_nakayama.calculate(each(0..=10))
  for row, shape in grid.partitions {
    for column, cycles in grid.partitions { expect value(shape, cycles) == grid.rows[row][column] }
  }
}

test "each row is the whole table's" {
  grid = murnaghan_nakayama.calculate(each(0..=9))
  for at, shape in grid.partitions {
    row = Row.of_shape(shape)
    expect row.classes == grid.partitions and row.sizes == grid.class_sizes()
    expect row.values == grid.rows[at]
  }
}

test "each column is the whole table's" {
  grid = murnaghan_nakayama.calculate(each(0..=9))
  for at, cycles in grid.partitions {
    column = Column.of_class(cycles)
    expect column.shapes == grid.partitions
    expect column.values == grid.rows.map(row => row[at])
    expect column.dimensions == grid.rows.map(row => row[row.size - 1])
  }
}

// The true row is -1, 0, 2.
test "a wrong row is withheld by the check that it fails" {
  shape = Partition { parts: [2, 1] }
  sizes = integers([2, 3, 1])
  expect check_row(shape, integers([1, 0, -2]), sizes) fails :wrong_dimension
  expect check_row(shape, integers([-1, 1, 2]), sizes) fails :wrong_row_squares
}

// The true columns are 1, 0, -1 for the swap and 1, 2, 1 for the identity.
test "a wrong column is withheld by the check that it fails" {
  swap = Partition { parts: [2, 1] }
  identity = Partition { parts: [1, 1, 1] }
  dimensions = integers([1, 2, 1])
  expect check_column(swap, integers([2, 0, -2]), dimensions) fails :wrong_column_squares
  expect check_column(swap, integers([1, 0, 1]), dimensions) fails :wrong_column_sum
  expect check_column(identity, integers([2, 1, 1]), dimensions) fails :wrong_dimension
}

fn expect_same_as_product(characters: CharacterTable, rows: [Size]) {
  shapes = characters.grid.partitions
  factors = rows.map(row => shapes[row])
  expect shapes.map(target => multiplicity(target, factors)) == products.decompose(characters, rows)
}

test "each multiplicity in a product of two rows is the whole decomposition's" {
  characters = CharacterTable.of_degree(each(0..=6))
  for first in 0..characters.grid.rows.size {
    for second in 0..characters.grid.rows.size {
      expect_same_as_product(characters, [first, second])
    }
  }
}

type RowOfFive = Int where 0 <= it < 7

test "so is each in a product of any length" (rows: List<RowOfFive>) {
  expect_same_as_product(CharacterTable.of_degree(5), rows.map(row => Size(row)))
}

// Only a fault of the program could lead here.
test "a multiplicity that's withheld says what's wrong with it" {
  expect "{FailedCheck.wrong_multiplicity(:fractional)}"
    == "the answer is withheld, because the multiplicity isn't a whole number"
  expect "{FailedCheck.wrong_multiplicity(:negative)}"
    == "the answer is withheld, because the multiplicity is negative"
}
