// A table that has passed its checks. Every command but the lookups takes its exact values from one
// of these, and only this module can make one.
import ./formulas
import ./grid { Grid }
import ./identities
import ./murnaghan_nakayama
import ./partition { Degree }
import ./theory

pub type CharacterTable { pub readonly grid: Grid }
  // It has every partition's row and column, and each entry is the true character value.
  claim theory.is_table(@grid)
  // Each row's dimension is the one that the hook length formula gives.
  claim every row in 0..@grid.rows.size {
    @grid.dimension(row) == formulas.hook_dimension(@grid.partitions[row])
  }
  // The rows are orthogonal.
  claim every row in 0..@grid.rows.size {
    every other in row..@grid.rows.size {
      identities.inner_product(@grid.class_sizes(), @grid.rows[row], @grid.rows[other])
        == if row == other { formulas.group_order(@grid.degree).value() } else { 0 }
    }
  }

pub table Withheld | message: LogLine {
  wrong_dimension  | "a dimension differs from the hook length formula's"
  not_orthogonal   | "its rows aren't orthogonal"
}

pub Withheld is Shown {
  fn text(self) -> LogLine { "the exact table is withheld, because {@message}" }
}

pub fn CharacterTable.of_degree(degree: Degree) -> CharacterTable {
  claim if succeeds { result.grid.degree == degree }

  grid = murnaghan_nakayama.calculate(degree)
  check_identities(grid)
  CharacterTable { grid }
}

fn check_identities(grid: Grid) {
  if not identities.wrong_dimensions(grid).is_empty() { fail Withheld.wrong_dimension }
  if not identities.wrong_inner_products(grid).is_empty() { fail Withheld.not_orthogonal }
}
