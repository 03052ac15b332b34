// What a true character value is, for claims to refer to. None of this is built into the program.
import big { Integer }
import ./diagrams
import ./enumeration
import ./grid { Grid }
import ./listing

// A shape's value on the class with these cycles, by the Murnaghan-Nakayama rule as textbooks give
// it. The sum is over every diagram that's smaller by the first cycle's length.
pub spec fn character(shape: [Int], cycles: [Int]) -> Int {
  decreases cycles.size

  length = cycles.first() else return 1
  enumeration.partitions(shape.sum() - length)
    .sum(rest => sign(shape, rest) * character(rest, cycles[1..]))
}

// Only a border strip counts, and one of odd height counts negatively.
pub spec fn sign(shape: [Int], rest: [Int]) -> Int {
  if not diagrams.is_strip(shape, rest) { return 0 }
  if diagrams.height(shape, rest) % 2 == 0 { 1 } else { -1 }
}

// Whether these are the values on one class of all the shapes of its size, in the listing's order.
pub spec fn is_column(values: [Integer], cycles: [Int]) -> Bool {
  shapes = enumeration.partitions(cycles.sum())
  values.size == shapes.size
    and every row in 0..shapes.size { values[row].value() == character(shapes[row], cycles) }
}

// Whether these are one shape's values on all the classes of its size, in the listing's order.
pub spec fn is_row(values: [Integer], shape: [Int]) -> Bool {
  classes = enumeration.partitions(shape.sum())
  values.size == classes.size and every column in 0..classes.size {
    values[column].value() == character(shape, classes[column])
  }
}

// Whether the grid has a row and a column for each partition of its degree, and only true values.
pub spec fn is_table(grid: Grid) -> Bool {
  listing.is_listing(grid.partitions, grid.degree) and every row, shape in grid.partitions {
    every column, cycles in grid.partitions {
      grid.rows[row][column].value() == character(shape.parts, cycles.parts)
    }
  }
}

pub spec fn factorial(n: Int) -> Int {
  if n <= 0 { 1 } else { factorial(n - 1) * n }
}

// The product of the hook lengths of all the boxes in the first `lines` lines.
pub spec fn hook_product(shape: [Int], lines: Int) -> Int {
  if lines <= 0 { return 1 }
  last = lines - 1
  hook_product(shape, last) * hooks_in_line(shape, last, diagrams.line(shape, last))
}

// The same, for the first `boxes` boxes of one line.
pub spec fn hooks_in_line(shape: [Int], line: Int, boxes: Int) -> Int {
  if not (0 <= line < shape.size and boxes > 0) { return 1 }
  to_the_right = shape[line] - boxes
  below = shape[line + 1..].count(lower => lower >= boxes)
  hooks_in_line(shape, line, boxes - 1) * (1 + to_the_right + below)
}

// How many permutations commute with one that has these cycles: the product of k^m * m!, where m
// cycles have the length k. So the mth cycle of length k gives the factor k * m.
pub spec fn centralizer_order(cycles: [Int]) -> Int {
  length = cycles.last() else return 1
  centralizer_order(cycles[..cycles.size - 1]) * length * cycles.count_of(length)
}
