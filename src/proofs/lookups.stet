// Why a value that's looked up is the one that the whole table has.
part of lookups

// On the identity, that's because a table's dimensions have been checked against the same formula.
pub proof fn value_is_the_tables(characters: CharacterTable, row: Size, column: Size) {
  require row < characters.grid.rows.size, column < characters.grid.rows.size

  spec grid = characters.grid
  claim if value(grid.partitions[row], grid.partitions[column]) returns found {
    found.value() == grid.rows[row][column].value()
  }

  last = grid.partitions.size - 1
  if grid.partitions[column].is_identity() {
    enumeration.has_each_once([], grid.degree)
    prove grid.partitions[column].parts.size == grid.degree
    prove grid.partitions[last].parts.size == grid.degree
    prove grid.partitions[column].parts == grid.partitions[last].parts
    prove column == last
    prove grid.dimension(row) == formulas.hook_dimension(grid.partitions[row])
  }
}
