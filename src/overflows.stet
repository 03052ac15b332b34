// Finds the entries that the old module gets wrong, by comparing its table with the exact one.
import big { Integer }
import ./arithmetic
import ./character_table { CharacterTable }
import ./grid { Grid }

pub data Difference { row: Size, column: Size, exact: Integer, old_value: Integer }

spec fn is_real(difference: Difference, exact_grid: Grid, old_grid: Grid) -> Bool {
  difference.exact != difference.old_value
    and exact_grid.rows.get(difference.row)?.get(difference.column) == difference.exact
    and old_grid.rows.get(difference.row)?.get(difference.column) == difference.old_value
}

pub fn locate(characters: CharacterTable, old_grid: Grid) -> List<Difference> {
  require old_grid.partitions == characters.grid.partitions

  // Each difference is a real one, with the values that the two tables have there.
  claim every difference in result { is_real(difference, characters.grid, old_grid) }

  // No wrong entry is missed.
  claim every row in 0..old_grid.rows.size {
    every column in 0..old_grid.rows.size {
      old_grid.rows[row][column] == characters.grid.rows[row][column]
        or result.any(difference => difference.row == row and difference.column == column)
    }
  }

  // They're in reading order, so none is listed or counted twice.
  claim every i in 1..result.size {
    (result[i - 1].row, result[i - 1].column) < (result[i].row, result[i].column)
  }

  var found = List<Difference>()
  for row, entries in characters.grid.rows {
    for column, exact in entries {
      old_value = old_grid.rows[row][column]
      if old_value != exact { found.push(Difference { row, column, exact, old_value }) }
    }
  }

  found
}

const values_in_a_short = 65_536

// How many times the old value went round, which is negative if it ran off the bottom. Returns
// none if wrapping doesn't explain the difference, so the old module has some other fault.
pub fn Difference.wraps(self) -> Integer? {
  claim (result is none) == ((@exact.value() - @old_value.value()) % 65_536 != 0)
  claim if result is some(wraps) {
    @old_value.value() + wraps.value() * 65_536 == @exact.value()
  }

  arithmetic.exact_quotient(@exact.sub(@old_value), Integer.from_int(values_in_a_short))
}
