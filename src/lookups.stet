// Parts of a table that are found without the rest of it. With no whole table to check, each is
// checked as far as it can be on its own.
import big { Integer }
import ./combinations
import ./formulas
import ./partition { Partition }
import ./theory

pub table FailedCheck | message: LogLine {
  wrong_dimension     | "a dimension differs from the hook length formula's"
}

pub FailedCheck is Shown {
  fn text(self) -> LogLine { "the answer is withheld, because {@message}" }
}

pub fn value(shape: Partition, cycles: Partition) -> Integer {
  require shape.degree() == cycles.degree()
  claim if succeeds {
    result.value() == theory.character(shape.parts, cycles.parts)
  }

  claim if succeeds and cycles.is_identity() { result == formulas.hook_dimension(shape) }

  found = combinations.value(shape, cycles)
  if cycles.is_identity() { check_dimension(shape, found) }
  found
}

fn check_dimension(shape: Partition, dimension: Integer) {
  if dimension != formulas.hook_dimension(shape) { fail FailedCheck.wrong_dimension }
}
