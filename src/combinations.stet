// The Murnaghan-Nakayama rule for a single shape, which never looks at the shapes outside it.
//
// It works down from the shape, a cycle at a time. What's left after some strips have been removed
// is a *combination*: some smaller shapes, each with the signed number of ways to reach it.
import big { Integer }
import ./partition { Part, Partition }
import ./strips
import ./theory

type Combination = Map<Partition, Integer>

// A shape's value on the class with these cycles.
pub fn value(shape: Partition, cycles: Partition) -> Integer {
  claim result.value() == theory.character(shape.parts, cycles.parts)

  var left = only(shape)
  for length in cycles.parts { left = without_strips(left, length) }

  weighted_total(left, _ => Integer.from_int(1))
}

fn only(shape: Partition) -> Combination { Map.of_pairs([(shape, Integer.from_int(1))]) }

// Removes a strip from each shape, in every possible way.
fn without_strips(combination: Combination, length: Part) -> Combination {
  var smaller = Combination()
  for shape, weight in combination {
    if weight.is_zero() { continue }

    for removal in strips.removals(shape, length) {
      edit total = smaller.get_or_insert(removal.rest, Integer.from_int(0))
      total = if removal.height % 2 == 1 { total.sub(weight) } else { total.add(weight) }
    }
  }

  smaller
}

fn weighted_total(combination: Combination, value_of: fn(Partition) -> Integer) -> Integer {
  var sum = Integer.from_int(0)
  for shape, weight in combination { sum = sum.add(weight.mul(value_of(shape))) }
  sum
}
