// The closed formulas that a table is checked against. They share nothing with the rule that
// calculates its entries.
import big { Integer }
import ./arithmetic
import ./partition { Degree, Partition }

// The number of permutations of `degree` objects.
pub fn group_order(degree: Degree) -> Integer {
  var order = Integer.from_int(1)
  for factor in 1..=degree { order = order.mul_int(factor) }
  order
}

// The hook length formula. A box's hook is the box itself and those to its right or below it.
pub fn hook_dimension(shape: Partition) -> Integer {
  var hooks = Integer.from_int(1)
  for line, length in shape.parts {
    for box in 0..length {
      below = shape.parts[line + 1..].count(lower => lower > box)
      hooks = hooks.mul_int(length - box + below)
    }
  }

  order_divided_by(shape.degree(), hooks)
}

// The number of permutations whose cycles have these lengths.
pub fn class_size(cycles: Partition) -> Integer {
  // The permutations that commute with one of them can turn each cycle, and swap equal cycles.
  var commuting = Integer.from_int(1)
  for run in cycles.runs() {
    for swapped in 1..=run.count { commuting = commuting.mul_int(run.part).mul_int(swapped) }
  }

  order_divided_by(cycles.degree(), commuting)
}

fn order_divided_by(degree: Degree, divisor: Integer) -> Integer {
  arithmetic.exact_quotient(group_order(degree), divisor) else panic("it divides the group's order")
}
