// Multiplies rows class by class, and writes the result as a sum of rows.
import big { Integer, Nat }
import ./arithmetic
import ./character_table { CharacterTable }
import ./formulas
import ./grid { Grid }

// None of these can happen to a product of true characters.
pub table NotACharacter | message: LogLine {
  fractional            | "a multiplicity isn't a whole number"
  negative              | "a multiplicity is negative"
  wrong_sum             | "its rows don't add up to the product"
}

pub NotACharacter is Shown {
  fn text(self) -> LogLine { "the decomposition is withheld, because {@message}" }
}

// Returns how many times each row occurs in the product of the rows at these positions.
pub fn decompose(characters: CharacterTable, factors: [Size]) -> List<Nat> {
  require factors.all(factor => factor < characters.grid.rows.size)

  multiplicities_in(characters.grid, multiply(characters.grid, factors))
}

fn multiply(grid: Grid, factors: [Size]) -> List<Integer> {
  var product = List.filled(grid.rows.size, Integer.from_int(1))
  for factor in factors { product = arithmetic.pointwise(product, grid.rows[factor]) }
  product
}

// A row's multiplicity is its inner product with the values, divided by the group's order.
fn multiplicities_in(grid: Grid, values: [Integer]) -> List<Nat> {
  order = formulas.group_order(grid.degree)
  weighted = arithmetic.pointwise(grid.class_sizes(), values)
  var multiplicities = List<Nat>()
  for row in grid.rows {
    inner_product = arithmetic.dot(weighted, row)
    quotient = arithmetic.exact_quotient(inner_product, order) else fail NotACharacter.fractional
    if quotient.negative { fail NotACharacter.negative }
    multiplicities.push(quotient.magnitude)
  }

  for column, value in values {
    if add_up(grid, multiplicities, column) != value { fail NotACharacter.wrong_sum }
  }

  multiplicities
}

fn add_up(grid: Grid, multiplicities: [Nat], column: Size) -> Integer {
  var sum = Integer.from_int(0)
  for row, multiplicity in multiplicities {
    sum = sum.add(multiplicity.to_integer().mul(grid.rows[row][column]))
  }

  sum
}
