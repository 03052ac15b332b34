// Multiplies rows and given values class by class, and writes the result as a sum of rows.
part proofs/products

import big { Integer, Nat }
import system
import ./arithmetic
import ./character_table { CharacterTable }
import ./class_values { ClassValues }
import ./formulas
import ./grid { Grid }
import ./multiplicities { Fault }
import ./partition { Partition }
import ./theory

// The first row whose multiplicity can't be a character's. If no values were given, that's the
// program's own fault.
pub data NotACharacter { shape: Partition, fault: Fault, has_given: Bool }

pub NotACharacter is Shown {
  fn text(self) -> LogLine {
    product: LogLine = if @has_given { "the product with these --values" } else { "the product" }
    row = system.unquoted_line("{@shape}")
    "{product} isn't a character, because the multiplicity of row {row} is {@fault.name}"
  }
}

// This can't happen with a true table, whatever values are given.
pub data WrongSum {}

pub WrongSum is Shown {
  fn text(self) -> LogLine {
    "the decomposition is withheld, because its rows don't add up to the product"
  }
}

// Returns how many times each row occurs in the product of the rows at these positions and the
// given values. It fails if that product isn't a character.
pub fn decompose(
  characters: CharacterTable,
  positions: [Size],
  given: [ClassValues] = [],
) -> List<Nat> {
  require positions.all(position => position < characters.grid.rows.size)
  require given.all(list => list.values.size == characters.grid.rows.size)

  // A multiplicity is a Nat, so it's whole and not negative. On every class, the rows taken that
  // many times add up to the product.
  claim if succeeds {
    grid = characters.grid
    result.size == grid.rows.size and every column in 0..grid.rows.size {
      sum_at(grid, result, column, result.size)
        == product_at(grid, positions, column, positions.size) * given_at(given, column, given.size)
    }
  }

  // Each is the number that `lookups.multiplicity` is proved to give for the same shapes.
  claim every shapes: [Partition] {
    if succeeds and given.is_empty() and are_shapes_at(shapes, characters.grid, positions) {
      are_multiplicities(result, characters.grid, shapes)
    }
  }

  // Each is the row's inner product with the whole product, divided by N!.
  spec exact = product_of(characters.grid, positions, given)
  claim if succeeds { are_quotients(result, characters.grid, exact) }

  // A refusal names the first row that has a fault, and only blames values that were given.
  claim if fails NotACharacter(refusal) {
    is_first_fault(characters.grid, exact, refusal.shape, refusal.fault)
      and refusal.has_given == not given.is_empty()
  }

  // Every product that has a fault is refused in that way.
  claim fails NotACharacter(_) or has_no_fault_before(characters.grid, exact, exact.size)

  grid = characters.grid
  product = multiply(grid, positions, given)
  counts = multiplicities_in(grid, product, has_given: not given.is_empty())

  spec sizes = grid.class_sizes()
  prove every shapes: [Partition] {
    if given.is_empty() and are_shapes_at(shapes, grid, positions) {
      are_multiplicities(counts, grid, shapes)
    }
  } by {
    are_true_multiplicities(counts, grid, sizes, product, positions, shapes)
  }

  counts
}

fn multiply(grid: Grid, positions: [Size], given: [ClassValues]) -> List<Integer> {
  claim result.size == grid.rows.size
  claim every column, value in result {
    value.value()
      == product_at(grid, positions, column, positions.size) * given_at(given, column, given.size)
  }

  var product = List.filled(grid.rows.size, Integer.from_int(1))
  for done, position in positions {
    invariant every column, value in product {
      value.value() == product_at(grid, positions, column, done)
    }

    product = arithmetic.pointwise(product, grid.rows[position])
  }

  for done, list in given {
    invariant every column, value in product {
      value.value()
        == product_at(grid, positions, column, positions.size) * given_at(given, column, done)
    }

    product = arithmetic.pointwise(product, list.values)
  }

  product
}

// Each row's multiplicity in the product that has these values. `has_given` is for the refusal.
fn multiplicities_in(grid: Grid, values: [Integer], has_given: Bool) -> List<Nat> {
  claim if succeeds { result.size == grid.rows.size }
  claim if succeeds {
    every column, value in values { sum_at(grid, result, column, result.size) == value.value() }
  }

  claim if succeeds {
    every at, row in grid.rows {
      result[at].value() * theory.factorial(grid.degree)
        == arithmetic.weighted_sum(grid.class_sizes(), values, row, row.size)
    }
  }

  spec exact = values.map(value => value.value())
  claim if succeeds { are_quotients(result, grid, exact) }
  claim if fails NotACharacter(refusal) {
    is_first_fault(grid, exact, refusal.shape, refusal.fault) and refusal.has_given == has_given
  }

  claim fails NotACharacter(_) or has_no_fault_before(grid, exact, grid.rows.size)

  order = formulas.group_order(grid.degree)
  sizes = grid.class_sizes()
  weighted = arithmetic.pointwise(sizes, values)
  var counts = List<Nat>()
  for at, row in grid.rows {
    invariant has_no_fault_before(grid, exact, at)
    invariant are_quotients(counts, grid, exact)

    shape = grid.partitions[at]
    inner_product = arithmetic.dot(weighted, row)
    proof arithmetic.weigh_first(sizes, values, weighted, row, row.size)
    proof is_total(grid, sizes, values, exact, at, row.size)
    prove if fault_at(grid, exact, at) is some(fault) { is_first_fault(grid, exact, shape, fault) }
    count = multiplicities.from_inner_product(inner_product, order) catch fault {
      fail NotACharacter { shape, fault, has_given }
    }

    counts.push(count)
  }

  for column, value in values {
    if add_up(grid, counts, column) != value { fail WrongSum {} }
  }

  counts
}

fn add_up(grid: Grid, counts: [Nat], column: Size) -> Integer {
  claim result.value() == sum_at(grid, counts, column, counts.size)

  var sum = Integer.from_int(0)
  for row, multiplicity in counts {
    sum = sum.add(multiplicity.to_integer().mul(grid.rows[row][column]))
  }

  sum
}

// The rest of this file defines terms for the claims. None of it is built into the program.

// The product of the values on one class of the rows at the first `count` positions.
spec fn product_at(grid: Grid, positions: [Size], column: Int, count: Int) -> Int {
  if not (0 < count <= positions.size) { return 1 }
  product_at(grid, positions, column, count - 1) * value_at(grid, positions[count - 1], column)
}

// The product of the values that the first `count` lists give one class.
spec fn given_at(given: [ClassValues], column: Int, count: Int) -> Int {
  if not (0 < count <= given.size and 0 <= column < given[count - 1].values.size) { return 1 }
  given_at(given, column, count - 1) * given[count - 1].values[column].value()
}

// The sum of the values on one class of the rows before `end`, each taken as often as `counts`
// says.
spec fn sum_at(grid: Grid, counts: [Nat], column: Int, end: Int) -> Int {
  if not (0 < end <= counts.size) { return 0 }
  term = counts[end - 1].value() * value_at(grid, end - 1, column)
  sum_at(grid, counts, column, end - 1) + term
}

spec fn value_at(grid: Grid, row: Int, column: Int) -> Int {
  is_inside = 0 <= row < grid.rows.size and 0 <= column < grid.rows[row].size
  if is_inside { grid.rows[row][column].value() } else { 0 }
}

// The whole product's value on each class.
spec fn product_of(grid: Grid, positions: [Size], given: [ClassValues]) -> [Int] {
  range_list(0, grid.rows.size).map(
    column => product_at(grid, positions, column, positions.size)
      * given_at(given, column, given.size)
  )
}

// What the first `count` classes add to a row's inner product with these values.
spec fn total_at(grid: Grid, values: [Int], row: Int, count: Int) -> Int {
  if not (0 < count <= min(values.size, grid.partitions.size)) { return 0 }
  last = count - 1
  size = theory.class_size(grid.partitions[last].parts)
  total_at(grid, values, row, last) + size * values[last] * value_at(grid, row, last)
}

spec fn are_quotients(counts: [Nat], grid: Grid, values: [Int]) -> Bool {
  every row, count in counts {
    count.value() * theory.factorial(grid.degree) == total_at(grid, values, row, values.size)
  }
}

spec fn fault_at(grid: Grid, values: [Int], row: Int) -> Fault? {
  multiplicities.fault_of(total_at(grid, values, row, values.size), theory.factorial(grid.degree))
}

spec fn has_no_fault_before(grid: Grid, values: [Int], end: Int) -> Bool {
  every row in 0..end { fault_at(grid, values, row) is none }
}

spec fn is_first_fault(grid: Grid, values: [Int], shape: Partition, fault: Fault) -> Bool {
  any row in 0..grid.partitions.size {
    grid.partitions[row] == shape
      and fault_at(grid, values, row) == fault
      and has_no_fault_before(grid, values, row)
  }
}

// Whether the shapes are those of the rows at these positions.
pub spec fn are_shapes_at(shapes: [Partition], grid: Grid, positions: [Size]) -> Bool {
  positions.size == shapes.size
    and every i, shape in shapes { grid.partitions.get(positions[i]) == shape }
}

pub spec fn are_multiplicities(counts: [Nat], grid: Grid, factors: [Partition]) -> Bool {
  counts.size == grid.partitions.size and every row, target in grid.partitions {
    theory.is_multiplicity(counts[row].value(), target.parts, factors)
  }
}
