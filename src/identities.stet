// The identities that a whole character table has to satisfy. Both the old module's table and the
// exact one are checked here, in exact arithmetic.
import big { Integer }
import parallel
import ./arithmetic { Prepared }
import ./formulas
import ./grid { Grid }
import ./partition { Partition }

// Returns the rows whose dimension isn't the one that the hook length formula gives.
pub fn wrong_dimensions(grid: Grid) -> List<Size> {
  var wrong = List<Size>()
  for row, shape in grid.partitions {
    if grid.dimension(row) != formulas.hook_dimension(shape) { wrong.push(row) }
  }

  wrong
}

// Two rows' *inner product* is the sum of their values' products over all the permutations. It has
// to be the group's order for a row with itself, and 0 for different rows. Returns the pairs for
// which it isn't, each with its earlier row first.
pub fn wrong_inner_products(grid: Grid) -> List<(Size, Size)> {
  order = formulas.group_order(grid.degree)
  class_sizes = grid.class_sizes()
  rows = grid.rows.map(row => Prepared(row))
  partners =
    parallel.filled_by(grid.rows.size, row => wrong_partners(rows, row, class_sizes, order))

  var pairs = List<(Size, Size)>()
  for row, others in partners {
    for other in others { pairs.push((row, other)) }
  }

  pairs
}

fn wrong_partners(
  rows: [Prepared],
  row: Size,
  class_sizes: [Integer],
  order: Integer,
) -> List<Size> {
  weighted_values = arithmetic.pointwise(class_sizes, rows[row].values)
  weighted = Prepared(weighted_values)
  var wrong = List<Size>()
  for other in row..rows.size {
    product = weighted.dot(rows[other])
    is_right = if other == row { product == order } else { product.is_zero() }
    if not is_right { wrong.push(other) }
  }

  wrong
}

// All that's wrong with one version's table.
pub data Audit {
  partitions: List<Partition>,
  wrong_dimensions: List<Size>,
  wrong_inner_products: List<(Size, Size)>,
}

pub fn audit(grid: Grid) -> Audit {
  Audit {
    partitions: grid.partitions,
    wrong_dimensions: wrong_dimensions(grid),
    wrong_inner_products: wrong_inner_products(grid),
  }
}

pub fn Audit.is_clean(self) -> Bool {
  @wrong_dimensions.is_empty() and @wrong_inner_products.is_empty()
}
