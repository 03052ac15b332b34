// What a true character value is, for claims to refer to. None of this is built into the program.
import big { Integer }
import ./arithmetic
import ./diagrams
import ./enumeration
import ./grid { Grid }
import ./listing
import ./partition { Partition }

// A shape's value on the class with these cycles, by the Murnaghan-Nakayama rule as textbooks give
// it. The sum is over every diagram that's smaller by the first cycle's length.
pub spec fn character(shape: [Int], cycles: [Int]) -> Int {
  decreases cycles.size

  length = cycles.first() else return 1
  enumeration.partitions(shape.sum() - length)
    .sum(rest => sign(shape, rest) * character(rest, cycles[1..]))
}

// Only a border strip counts, and one of odd height counts negatively.
pub spec fn sign(shape: [Int], rest: [Int]) -> Int {
  if not diagrams.is_strip(shape, rest) { return 0 }
  if diagrams.height(shape, rest) % 2 == 0 { 1 } else { -1 }
}

// Whether these are the values on one class of all the shapes of its size, in the listing's order.
pub spec fn is_column(values: [Integer], cycles: [Int]) -> Bool {
  shapes = enumeration.partitions(cycles.sum())
  values.size == shapes.size
    and every row in 0..shapes.size { values[row].value() == character(shapes[row], cycles) }
}

// Whether these are one shape's values on all the classes of its size, in the listing's order.
pub spec fn is_row(values: [Integer], shape: [Int]) -> Bool {
  classes = enumeration.partitions(shape.sum())
  values.size == classes.size and every column in 0..classes.size {
    values[column].value() == character(shape, classes[column])
  }
}

// Whether the grid has a row and a column for each partition of its degree, and only true values.
pub spec fn is_table(grid: Grid) -> Bool {
  listing.is_listing(grid.partitions, grid.degree) and every row, shape in grid.partitions {
    every column, cycles in grid.partitions {
      grid.rows[row][column].value() == character(shape.parts, cycles.parts)
    }
  }
}

// Whether the target occurs this many times in the product of the factors. That's the mean, over
// all the permutations, of the product's value times the target's. Only one number can be.
pub spec fn is_multiplicity(count: Int, target: [Int], factors: [Partition]) -> Bool {
  count * factorial(target.sum()) == sum_over(enumeration.partitions(target.sum()), target, factors)
}

spec fn sum_over(classes: [[Int]], target: [Int], factors: [Partition]) -> Int {
  classes.sum(cycles => class_size(cycles) * product(factors, cycles) * character(target, cycles))
}

// The product of the factors' values on one class.
pub spec fn product(factors: [Partition], cycles: [Int]) -> Int {
  last = factors.last() else return 1
  product(factors[..factors.size - 1], cycles) * character(last.parts, cycles)
}

// The inner product of the true values, divided by N!, is the multiplicity.
pub proof fn inner_product_gives_multiplicity(
  count: Int,
  target: [Int],
  factors: [Partition],
  sizes: [Integer],
  values: [Integer],
  row: [Integer],
) {
  require is_row(row, target), sizes.size == row.size, values.size == row.size
  require every column, cycles in enumeration.partitions(target.sum()) {
    sizes[column].value() == class_size(cycles)
      and values[column].value() == product(factors, cycles)
  }

  require count * factorial(target.sum()) == arithmetic.weighted_sum(sizes, values, row, row.size)
  claim is_multiplicity(count, target, factors)

  classes = enumeration.partitions(target.sum())
  prove every end in 0..=row.size {
    arithmetic.weighted_sum(sizes, values, row, end) == sum_over(classes[..end], target, factors)
  }
}

pub spec fn class_size(cycles: [Int]) -> Int {
  commuting = centralizer_order(cycles)
  if commuting == 0 { 0 } else { factorial(cycles.sum()) / commuting }
}

pub spec fn factorial(n: Int) -> Int {
  claim result >= 1

  if n <= 0 { 1 } else { factorial(n - 1) * n }
}

// The product of the hook lengths of all the boxes in the first `lines` lines.
pub spec fn hook_product(shape: [Int], lines: Int) -> Int {
  if lines <= 0 { return 1 }
  last = lines - 1
  hook_product(shape, last) * hooks_in_line(shape, last, diagrams.line(shape, last))
}

// The same, for the first `boxes` boxes of one line.
pub spec fn hooks_in_line(shape: [Int], line: Int, boxes: Int) -> Int {
  if not (0 <= line < shape.size and boxes > 0) { return 1 }
  to_the_right = shape[line] - boxes
  below = shape[line + 1..].count(lower => lower >= boxes)
  hooks_in_line(shape, line, boxes - 1) * (1 + to_the_right + below)
}

// How many permutations commute with one that has these cycles: the product of k^m * m!, where m
// cycles have the length k. So the mth cycle of length k gives the factor k * m.
pub spec fn centralizer_order(cycles: [Int]) -> Int {
  length = cycles.last() else return 1
  centralizer_order(cycles[..cycles.size - 1]) * length * cycles.count_of(length)
}
