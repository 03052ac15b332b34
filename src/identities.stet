// The identities that a whole character table has to satisfy. Both the old module's table and the
// exact one are checked here, in exact arithmetic.
import big { Integer }
import parallel
import ./arithmetic { Prepared }
import ./formulas
import ./grid { Grid }
import ./partition { Partition }

// Returns the rows whose dimension isn't the one that the hook length formula gives.
pub fn wrong_dimensions(grid: Grid) -> List<Size> {
  claim every row in 0..grid.rows.size {
    result.has(row) == (grid.dimension(row) != formulas.hook_dimension(grid.partitions[row]))
  }

  // They're rows of the table, in order and once each. `check` counts them and shows the first.
  claim every row in result { row < grid.rows.size }
  claim every i in 1..result.size { result[i - 1] < result[i] }

  var wrong = List<Size>()
  for row, shape in grid.partitions {
    if grid.dimension(row) != formulas.hook_dimension(shape) { wrong.push(row) }
  }

  wrong
}

// Two rows' *inner product* is the sum of their values' products over all the permutations.
pub spec fn inner_product(class_sizes: [Integer], a: [Integer], b: [Integer]) -> Int {
  arithmetic.weighted_sum(class_sizes, a, b, class_sizes.size)
}

// Returns the pairs of rows whose inner product is wrong, each with its earlier row first. It has
// to be the group's order for a row with itself, and 0 for different rows.
pub fn wrong_inner_products(grid: Grid) -> List<(Size, Size)> {
  claim every row in 0..grid.rows.size {
    every other in row..grid.rows.size {
      product = inner_product(grid.class_sizes(), grid.rows[row], grid.rows[other])
      expected = if row == other { formulas.group_order(grid.degree).value() } else { 0 }
      result.has((row, other)) == (product != expected)
    }
  }

  // They're pairs of the table's rows, in order and once each.
  claim every pair in result { pair.0 <= pair.1 < grid.rows.size }
  claim every i in 1..result.size { result[i - 1] < result[i] }

  order = formulas.group_order(grid.degree)
  class_sizes = grid.class_sizes()
  rows = grid.rows.map(row => Prepared(row))
  as_pairs(parallel.filled_by(rows.size, row => wrong_partners(rows, row, class_sizes, order)))
}

spec fn is_wrong_pair(
  rows: [Prepared],
  row: Int,
  other: Int,
  sizes: [Integer],
  order: Integer,
) -> Bool {
  expected = if row == other { order.value() } else { 0 }
  0 <= row <= other < rows.size
    and inner_product(sizes, rows[row].values, rows[other].values) != expected
}

fn wrong_partners(rows: [Prepared], row: Size, sizes: [Integer], order: Integer) -> List<Size> {
  claim every other in row..rows.size {
    result.has(other) == is_wrong_pair(rows, row, other, sizes, order)
  }

  claim every other in result { row <= other < rows.size }
  claim every i in 1..result.size { result[i - 1] < result[i] }

  values = arithmetic.pointwise(sizes, rows[row].values)
  weighted = Prepared(values)
  var wrong = List<Size>()
  for other in row..rows.size {
    // Only wrong pairs have been kept.
    invariant every found in wrong { is_wrong_pair(rows, row, found, sizes, order) }

    // None has been passed over. A fresh search has failed to find the proof without this.
    invariant every done in row..other {
      wrong.has(done) or not is_wrong_pair(rows, row, done, sizes, order)
    }

    product = weighted.dot(rows[other])
    proof arithmetic.weigh_first(sizes, rows[row].values, values, rows[other].values, sizes.size)
    is_right = if other == row { product == order } else { product.is_zero() }
    prove is_right != is_wrong_pair(rows, row, other, sizes, order) by {
      product.equals_by_value(order)
    }

    if not is_right { wrong.push(other) }
  }

  wrong
}

fn as_pairs(partners: [List<Size>]) -> List<(Size, Size)> {
  proved require every others in partners {
    every i in 1..others.size { others[i - 1] < others[i] }
  }

  claim every row in 0..partners.size {
    every other in 0..partners.size { result.has((row, other)) == partners[row].has(other) }
  }

  claim every pair in result { pair.0 < partners.size and partners[pair.0].has(pair.1) }
  claim every i in 1..result.size { result[i - 1] < result[i] }

  var pairs = List<(Size, Size)>()
  for row, others in partners {
    invariant every pair in pairs { pair.0 < row and partners[pair.0].has(pair.1) }
    invariant every i in 1..pairs.size { pairs[i - 1] < pairs[i] }

    for at, other in others {
      invariant if pairs.last() is some(last) {
        if at == 0 { last.0 < row } else { last == (row, others[at - 1]) }
      }

      pairs.push((row, other))
    }
  }

  pairs
}

// All that's wrong with one version's table.
pub data Audit {
  partitions: List<Partition>,
  wrong_dimensions: List<Size>,
  wrong_inner_products: List<(Size, Size)>,
}

pub fn audit(grid: Grid) -> Audit {
  claim result.partitions == grid.partitions
  claim result.wrong_dimensions == wrong_dimensions(grid)
  claim result.wrong_inner_products == wrong_inner_products(grid)

  Audit {
    partitions: grid.partitions,
    wrong_dimensions: wrong_dimensions(grid),
    wrong_inner_products: wrong_inner_products(grid),
  }
}

pub fn Audit.is_clean(self) -> Bool {
  claim result == (@wrong_dimensions.size + @wrong_inner_products.size == 0)

  @wrong_dimensions.is_empty() and @wrong_inner_products.is_empty()
}
