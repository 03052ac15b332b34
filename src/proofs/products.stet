// Why inner products of a true table's rows give the multiplicities that the theory defines.
part of products

proof fn are_true_multiplicities(
  counts: [Nat],
  grid: Grid,
  sizes: [Integer],
  product: [Integer],
  factors: [Size],
  shapes: [Partition],
) {
  require theory.is_table(grid), are_shapes_at(shapes, grid, factors)
  require counts.size == grid.rows.size, sizes.size == counts.size, product.size == counts.size
  require every column, cycles in grid.partitions {
    sizes[column].value() == theory.class_size(cycles.parts)
  }

  require every column, value in product {
    value.value() == product_at(grid, factors, column, factors.size)
  }

  require every at, row in grid.rows {
    counts[at].value() * theory.factorial(grid.degree)
      == arithmetic.weighted_sum(sizes, product, row, row.size)
  }

  claim are_multiplicities(counts, grid, shapes)

  prove every column, cycles in grid.partitions {
    product[column].value() == theory.product(shapes, cycles.parts)
  } by {
    is_true_product(grid, factors, shapes, column, factors.size)
  }

  prove every row, target in grid.partitions {
    theory.is_multiplicity(counts[row].value(), target.parts, shapes)
  } by {
    theory.inner_product_gives_multiplicity(
      counts[row].value(),
      target.parts,
      shapes,
      sizes,
      product,
      grid.rows[row],
    )
  }
}

proof fn is_true_product(
  grid: Grid,
  factors: [Size],
  shapes: [Partition],
  column: Int,
  count: Int,
) {
  require theory.is_table(grid), are_shapes_at(shapes, grid, factors)
  require 0 <= column < grid.rows.size, 0 <= count <= factors.size
  claim product_at(grid, factors, column, count)
    == theory.product(shapes[..count], grid.partitions[column].parts)

  if count > 0 { is_true_product(grid, factors, shapes, column, count - 1) }
}
