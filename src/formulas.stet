// The closed formulas that a table is checked against. They share nothing with the rule that
// calculates its entries.
import big { Integer }
import ./arithmetic
import ./partition { Degree, Partition }
import ./theory

// The number of permutations of `degree` objects.
pub fn group_order(degree: Degree) -> Integer {
  claim result.value() == theory.factorial(degree)

  var order = Integer.from_int(1)
  for factor in 1..=degree { order = order.mul_int(factor) }
  order
}

// The hook length formula. A box's hook is the box itself and those to its right or below it.
pub fn hook_dimension(shape: Partition) -> Integer {
  claim result.value() * theory.hook_product(shape.parts, shape.parts.size)
    == theory.factorial(shape.degree())

  var hooks = Integer.from_int(1)
  for line, length in shape.parts {
    invariant hooks.value() == theory.hook_product(shape.parts, line)

    for box in 0..length {
      invariant hooks.value()
        == theory.hook_product(shape.parts, line) * theory.hooks_in_line(shape.parts, line, box)

      below = shape.parts[line + 1..].count(lower => lower > box)
      hooks = hooks.mul_int(length - box + below)
    }
  }

  order_divided_by(shape.degree(), hooks)
}

// The number of permutations whose cycles have these lengths.
pub fn class_size(cycles: Partition) -> Integer {
  claim result.value() * theory.centralizer_order(cycles.parts) == theory.factorial(cycles.degree())
  claim result.value() == theory.class_size(cycles.parts)

  // The permutations that commute with one of them can turn each cycle, and swap equal cycles.
  var commuting = Integer.from_int(1)
  for at, length in cycles.parts {
    invariant commuting.value() == theory.centralizer_order(cycles.parts[..at])

    swapped = cycles.parts[..=at].count(other => other == length)
    commuting = commuting.mul_int(length).mul_int(swapped)
  }

  order_divided_by(cycles.degree(), commuting)
}

fn order_divided_by(degree: Degree, divisor: Integer) -> Integer {
  arithmetic.exact_quotient(group_order(degree), divisor) else panic("it divides the group's order")
}
