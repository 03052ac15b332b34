// Why inner products of a true table's rows give the multiplicities that the theory defines, and
// why a row's own values can stand for it.
part of products

proof fn are_true_multiplicities(
  counts: [Nat],
  grid: Grid,
  sizes: [Integer],
  product: [Integer],
  positions: [Size],
  shapes: [Partition],
) {
  require theory.is_table(grid), are_shapes_at(shapes, grid, positions)
  require counts.size == grid.rows.size, sizes.size == counts.size, product.size == counts.size
  require every column, cycles in grid.partitions {
    sizes[column].value() == theory.class_size(cycles.parts)
  }

  require every column, value in product {
    value.value() == product_at(grid, positions, column, positions.size)
  }

  require every at, row in grid.rows {
    counts[at].value() * theory.factorial(grid.degree)
      == arithmetic.weighted_sum(sizes, product, row, row.size)
  }

  claim are_multiplicities(counts, grid, shapes)

  prove every column, cycles in grid.partitions {
    product[column].value() == theory.product(shapes, cycles.parts)
  } by {
    is_true_product(grid, positions, shapes, column, positions.size)
  }

  prove every row, target in grid.partitions {
    theory.is_multiplicity(counts[row].value(), target.parts, shapes)
  } by {
    theory.inner_product_gives_multiplicity(
      counts[row].value(),
      target.parts,
      shapes,
      sizes,
      product,
      grid.rows[row],
    )
  }
}

proof fn is_true_product(
  grid: Grid,
  positions: [Size],
  shapes: [Partition],
  column: Int,
  count: Int,
) {
  require theory.is_table(grid), are_shapes_at(shapes, grid, positions)
  require 0 <= column < grid.rows.size, 0 <= count <= positions.size
  claim product_at(grid, positions, column, count)
    == theory.product(shapes[..count], grid.partitions[column].parts)

  if count > 0 { is_true_product(grid, positions, shapes, column, count - 1) }
}

// The inner product that the code works out is the one that a fault is judged by.
proof fn is_total(
  grid: Grid,
  sizes: [Integer],
  values: [Integer],
  exact: [Int],
  row: Int,
  count: Int,
) {
  require sizes.size == grid.rows.size, values.size == sizes.size, exact.size == sizes.size
  require 0 <= row < grid.rows.size, 0 <= count <= grid.rows.size
  require every column, cycles in grid.partitions {
    sizes[column].value() == theory.class_size(cycles.parts)
      and values[column].value() == exact[column]
  }

  claim arithmetic.weighted_sum(sizes, values, grid.rows[row], count)
    == total_at(grid, exact, row, count)

  if count > 0 { is_total(grid, sizes, values, exact, row, count - 1) }
}

// Leaving out one of the rows and giving its own values instead changes neither the product nor its
// decomposition, wherever the row and the list stand among the other factors.
pub proof fn own_values_stand_for_the_row(
  characters: CharacterTable,
  positions: [Size],
  given: [ClassValues],
  fewer_positions: [Size],
  more_given: [ClassValues],
  row_at: Int,
  list_at: Int,
) {
  require every position in positions { position < characters.grid.rows.size }
  require every list in more_given { list.values.size == characters.grid.rows.size }
  require 0 <= row_at < positions.size,
    fewer_positions == positions[..row_at] + positions[row_at + 1..]
  require 0 <= list_at < more_given.size, given == more_given[..list_at] + more_given[list_at + 1..]
  require more_given[list_at].values == characters.grid.rows[positions[row_at]]
  claim if multiply(characters.grid, positions, given) returns by_name {
    if multiply(characters.grid, fewer_positions, more_given) returns by_values {
      by_values == by_name
    }
  }

  claim if decompose(characters, positions, given) returns by_name {
    if decompose(characters, fewer_positions, more_given) returns by_values { by_values == by_name }
  }

  grid = characters.grid
  prove every column in 0..grid.rows.size {
    product_at(grid, fewer_positions, column, fewer_positions.size)
        * given_at(more_given, column, more_given.size)
      == product_at(grid, positions, column, positions.size) * given_at(given, column, given.size)
  } by {
    take_out_row(grid, positions, fewer_positions, row_at, column, fewer_positions.size)
    take_out_list(more_given, given, list_at, column, given.size)
  }

  prove every a: Integer, b: Integer {
    if a.value() == b.value() { a == b }
  } by {
    a.equals_by_value(b)
  }

  // The two products are the same, and only one number times N! gives each inner product.
  prove product_of(grid, fewer_positions, more_given) == product_of(grid, positions, given)
  order = theory.factorial(grid.degree)
  prove every a: Nat, b: Nat {
    if a.value() * order == b.value() * order { a == b }
  } by {
    a.equals_by_value(b)
  }
}

proof fn take_out_row(grid: Grid, all: [Size], rest: [Size], at: Int, column: Int, count: Int) {
  require 0 <= at < all.size, rest == all[..at] + all[at + 1..], 0 <= count <= rest.size
  claim if count <= at {
    product_at(grid, all, column, count) == product_at(grid, rest, column, count)
  }

  claim if count >= at {
    product_at(grid, all, column, count + 1)
      == product_at(grid, rest, column, count) * value_at(grid, all[at], column)
  }

  if count > 0 { take_out_row(grid, all, rest, at, column, count - 1) }
}

proof fn take_out_list(all: [ClassValues], rest: [ClassValues], at: Int, column: Int, count: Int) {
  require 0 <= at < all.size, rest == all[..at] + all[at + 1..], 0 <= count <= rest.size
  require every list in all { 0 <= column < list.values.size }
  claim if count <= at {
    given_at(all, column, count) == given_at(rest, column, count)
  }

  claim if count >= at {
    given_at(all, column, count + 1)
      == given_at(rest, column, count) * all[at].values[column].value()
  }

  if count > 0 { take_out_list(all, rest, at, column, count - 1) }
}
