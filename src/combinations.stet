// The Murnaghan-Nakayama rule for a single shape, which never looks at the shapes outside it.
//
// It works down from the shape, a cycle at a time. What's left after some strips have been removed
// is a *combination*: some smaller shapes, each with the signed number of ways to reach it.
import big { Integer }
import ./enumeration
import ./partition { Degree, Part, Partition }
import ./strips
import ./theory

type Combination = Map<Partition, Integer>

// A shape's value on the class with these cycles.
pub fn value(shape: Partition, cycles: Partition) -> Integer {
  claim result.value() == theory.character(shape.parts, cycles.parts)

  var left = only(shape)
  for length in cycles.parts { left = without_strips(left, length) }

  total_weight(left)
}

// A shape's value on every class, in the listing's order.
pub fn row(shape: Partition) -> List<Integer> {
  claim theory.is_row(result, shape.parts)

  values_on(only(shape), shape.degree(), shape.degree())
}

// The values on the classes of `size` that have no cycle longer than `longest`. Classes that start
// with the same cycles share the work of removing their strips.
fn values_on(combination: Combination, size: Degree, longest: Degree) -> List<Integer> {
  if size == 0 { return [total_weight(combination)] }
  if longest == 0 { return [] }
  if longest > size { return values_on(combination, size, size) }
  values_on(without_strips(combination, longest), size - longest, longest)
    + values_on(combination, size, longest - 1)
}

fn only(shape: Partition) -> Combination { Map.of_pairs([(shape, Integer.from_int(1))]) }

// Removes a strip from each shape, in every possible way.
fn without_strips(combination: Combination, length: Part) -> Combination {
  var smaller = Combination()
  for shape, weight in combination {
    if weight.is_zero() { continue }

    for removal in strips.removals(shape, length) {
      edit total = smaller.get_or_insert(removal.rest, Integer.from_int(0))
      total = if removal.height % 2 == 1 { total.sub(weight) } else { total.add(weight) }
    }
  }

  smaller
}

// With no cycles left, each shape's value is 1.
fn total_weight(combination: Combination) -> Integer {
  var sum = Integer.from_int(0)
  for _, weight in combination { sum = sum.add(weight) }
  sum
}
