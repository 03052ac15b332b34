// The Murnaghan-Nakayama rule for a single shape, which never looks at the shapes outside it.
//
// It works down from the shape, a cycle at a time. What's left after some strips have been removed
// is a *combination*: some smaller shapes, each with the signed number of ways to reach it.
part proofs/combinations

import big { Integer }
import ./diagrams
import ./enumeration
import ./partition { Degree, Part, Partition }
import ./strips { Removal }
import ./theory
import ./transposes

type Combination = Map<Partition, Integer>

// A shape's value on the class with these cycles.
pub fn value(shape: Partition, cycles: Partition) -> Integer {
  claim result.value() == theory.character(shape.parts, cycles.parts)

  // Removing a strip takes time for each line, so a tall shape's transpose is much quicker. For a
  // shape that's only a little taller than it's wide, it can be slower.
  if shape.parts.size <= 2 * shape.width() { return value_by_strips(shape, cycles) }

  found = value_by_strips(transposes.transpose(shape), cycles)
  if transposes.is_odd(cycles) { found.neg() } else { found }
}

fn value_by_strips(shape: Partition, cycles: Partition) -> Integer {
  claim result.value() == theory.character(shape.parts, cycles.parts)

  var left = only(shape)
  for at, length in cycles.parts {
    invariant worth(left, cycles.parts[at..]) == theory.character(shape.parts, cycles.parts)

    left = without_strips(left, length)
  }

  total_weight(left)
}

// A shape's value on every class, in the listing's order.
pub fn row(shape: Partition) -> List<Integer> {
  claim theory.is_row(result, shape.parts)

  values_on(only(shape), shape.degree(), shape.degree())
}

// The values on the classes of `size` that have no cycle longer than `longest`. Classes that start
// with the same cycles share the work of removing their strips.
fn values_on(combination: Combination, size: Degree, longest: Degree) -> List<Integer> {
  claim result.size == enumeration.with_parts_up_to(size, longest).size
  claim every at, cycles in enumeration.with_parts_up_to(size, longest) {
    result[at].value() == worth(combination, cycles)
  }

  if size == 0 { return [total_weight(combination)] }
  if longest == 0 { return [] }
  if longest > size { return values_on(combination, size, size) }
  values_on(without_strips(combination, longest), size - longest, longest)
    + values_on(combination, size, longest - 1)
}

fn only(shape: Partition) -> Combination {
  claim every cycles: [Int] {
    worth(result, cycles) == theory.character(shape.parts, cycles)
  }

  var combination = Combination()
  add(edit combination, shape, Integer.from_int(1))
  combination
}

// Removes a strip from each shape, in every possible way.
fn without_strips(combination: Combination, length: Part) -> Combination {
  claim every cycles: [Int] {
    worth(result, cycles) == worth(combination, [length] + cycles)
  }

  var smaller = Combination()
  for at in 0..combination.size {
    invariant every cycles: [Int] {
      worth(smaller, cycles) == worth_of(combination.entry_list()[..at], [length] + cycles)
    }

    add_removals(edit smaller, combination.key_at(at), combination.value_at(at), length)
  }

  smaller
}

fn add_removals(edit combination: Combination, shape: Partition, weight: Integer, length: Part) {
  claim every cycles: [Int] {
    worth(combination, cycles)
      == worth(old combination, cycles)
        + weight.value() * theory.character(shape.parts, [length] + cycles)
  }

  if weight.is_zero() { return }

  removals = strips.removals(shape, length)
  for at, removal in removals {
    invariant every cycles: [Int] {
      worth(combination, cycles)
        == worth(old combination, cycles) + weight.value() * total_of(removals[..at], cycles)
    }

    add(edit combination, removal.rest, if removal.height % 2 == 1 { weight.neg() } else { weight })
  }

  prove every cycles: [Int] {
    total_of(removals, cycles) == theory.character(shape.parts, [length] + cycles)
  } by {
    removals_give_value(removals, shape.parts, length, cycles)
  }
}

fn add(edit combination: Combination, shape: Partition, weight: Integer) {
  claim every cycles: [Int] {
    worth(combination, cycles)
      == worth(old combination, cycles) + weight.value() * theory.character(shape.parts, cycles)
  }

  edit total = combination.get_or_insert(shape, Integer.from_int(0))
  total = total.add(weight)
}

// With no cycles left, each shape's value is 1.
fn total_weight(combination: Combination) -> Integer {
  claim result.value() == worth(combination, [])

  var sum = Integer.from_int(0)
  for _, weight in combination { sum = sum.add(weight) }
  sum
}
