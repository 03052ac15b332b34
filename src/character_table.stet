// A table that has passed its checks. Every command that shows exact values takes them from one of
// these, and only this module can make one.
import ./grid { Grid }
import ./identities
import ./murnaghan_nakayama
import ./partition { Degree }

pub type CharacterTable { pub readonly grid: Grid }

pub table Withheld | message: LogLine {
  wrong_dimension  | "a dimension differs from the hook length formula's"
  not_orthogonal   | "its rows aren't orthogonal"
}

pub Withheld is Shown {
  fn text(self) -> LogLine { "the exact table is withheld, because {@message}" }
}

pub fn CharacterTable.of_degree(degree: Degree) -> CharacterTable {
  CharacterTable.release(murnaghan_nakayama.calculate(degree))
}

fn CharacterTable.release(take grid: Grid) -> CharacterTable {
  if not identities.wrong_dimensions(grid).is_empty() { fail Withheld.wrong_dimension }
  if not identities.wrong_inner_products(grid).is_empty() { fail Withheld.not_orthogonal }
  CharacterTable { grid }
}
