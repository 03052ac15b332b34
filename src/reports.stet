// What the commands print. A large table is printed a line at a time, and never held as text.
import big { Integer, Nat }
import io
import ./character_table { CharacterTable }
import ./identities { Audit }
import ./lookups { Column, Row }
import ./overflows { Difference }
import ./partition { Partition }

pub fn print_table(characters: CharacterTable, print: fn([u8]) fails io.Error) {
  grid = characters.grid
  print_aligned(grid.rows.size + 2, print, line => match line {
    0 => labeled("class", grid.partitions)
    1 => labeled("size", grid.class_sizes())
    else => labeled("{grid.partitions[line - 2]}", grid.rows[line - 2])
  })
}

pub fn print_audit(version: Str, audit: Audit, print: fn([u8]) fails io.Error) {
  shapes = audit.partitions
  print("{version} dimensions: {audit.wrong_dimensions.size} of {shapes.size} wrong")
  if audit.wrong_dimensions.first() is some(row) { print(", first in row {shapes[row]}") }

  pair_count = shapes.size * (shapes.size + 1) / 2
  print("\n{version} inner products: {audit.wrong_inner_products.size} of {pair_count} wrong")
  if audit.wrong_inner_products.first() is some((row, other)) {
    print(", first between rows {shapes[row]} and {shapes[other]}")
  }

  print("\n")
}

pub fn print_differences(
  partitions: [Partition],
  differences: [Difference],
  print: fn([u8]) fails io.Error,
) {
  print("old entries: {differences.size} of {partitions.size * partitions.size} wrong\n")
  if differences.is_empty() { return }

  print_aligned(differences.size + 1, print, line => {
    if line == 0 { return ["row", "class", "exact", "old", "wraps"] }

    difference = differences[line - 1]
    [
      "{partitions[difference.row]}",
      "{partitions[difference.column]}",
      "{difference.exact}",
      "{difference.old_value}",
      if difference.wraps() is some(wraps) { "{wraps}" } else { "unexplained" },
    ]
  })
}

// Leaves out the rows that don't occur.
pub fn print_decomposition(
  characters: CharacterTable,
  multiplicities: [Nat],
  print: fn([u8]) fails io.Error,
) {
  grid = characters.grid
  var lines: List<List<Text>> = [["row", "multiplicity", "dimension"]]
  for row, multiplicity in multiplicities {
    if not multiplicity.is_zero() {
      lines.push(["{grid.partitions[row]}", "{multiplicity}", "{grid.dimension(row)}"])
    }
  }

  print_aligned(lines.size, print, line => lines[line])
}

pub fn print_number(number: Integer, print: fn([u8]) fails io.Error) { print("{number}\n") }

pub fn print_row(row: Row, print: fn([u8]) fails io.Error) {
  print_aligned(row.classes.size + 1, print, line => {
    if line == 0 { return ["class", "value", "size"] }

    column = line - 1
    ["{row.classes[column]}", "{row.values[column]}", "{row.sizes[column]}"]
  })
}

pub fn print_column(column: Column, print: fn([u8]) fails io.Error) {
  print_aligned(column.shapes.size + 1, print, line => {
    if line == 0 { return ["row", "value", "dimension"] }

    row = line - 1
    ["{column.shapes[row]}", "{column.values[row]}", "{column.dimensions[row]}"]
  })
}

fn labeled<T: Shown>(label: Str, values: [T]) -> List<Text> {
  var cells: List<Text> = [label]
  for value in values { cells.push("{value}") }
  cells
}

// Lines up the first column on the left, and the others on the right. It asks for each line's
// cells twice, first to measure them.
fn print_aligned(
  line_count: Size,
  print: fn([u8]) fails io.Error,
  cells_of: fn(Size) -> List<Text>,
) {
  var widths = List<Size>()
  for line in 0..line_count {
    cells = cells_of(line)
    widths.grow_to(cells.size, 0)
    for column, cell in cells { widths[column] = max(widths[column], cell.size) }
  }

  for line in 0..line_count {
    for column, cell in cells_of(line) {
      print(if column == 0 { cell.pad_end(widths[0]) } else { cell.pad_start(widths[column] + 2) })
    }

    print("\n")
  }
}
