// A shape's transpose has a line for each of its columns. The two have the same values on the even
// classes, and opposite values on the odd ones.
part proofs/transposes

import ./diagrams
import ./enumeration
import ./partition { Part, Partition }
import ./theory

pub fn transpose(shape: Partition) -> Partition {
  claim every cycles: Partition {
    theory.character(shape.parts, cycles.parts)
      == sign_of(cycles.parts) * theory.character(result.parts, cycles.parts)
  }

  columns = List.filled_by(shape.width(), column => Part(shape.parts.count(line => line > column)))
  prove columns == transposed(shape.parts)
  prove every cycles: Partition {
    theory.character(shape.parts, cycles.parts)
      == sign_of(cycles.parts) * theory.character(columns, cycles.parts)
  } by {
    only_changes_sign(shape.parts, cycles.parts)
  }

  Partition { parts: columns }
}

// A cycle of length k is made of k - 1 swaps.
pub spec fn sign_of(cycles: [Int]) -> Int {
  if (cycles.sum() - cycles.size) % 2 == 0 { 1 } else { -1 }
}

pub fn is_odd(cycles: Partition) -> Bool {
  claim sign_of(cycles.parts) == if result { -1 } else { 1 }

  (cycles.degree() - cycles.parts.size) % 2 != 0
}
