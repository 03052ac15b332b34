// Why removing strips from a combination keeps the values that the textbook rule gives.
part of combinations

// A combination's value on the class with these cycles.
spec fn worth(combination: Combination, cycles: [Int]) -> Int {
  worth_of(combination.entry_list(), cycles)
}

spec fn worth_of(entries: [MapEntry<Partition, Integer>], cycles: [Int]) -> Int {
  entries.sum(entry => entry.value.value() * theory.character(entry.key.parts, cycles))
}

// The rule's sum, taken over just these strips.
spec fn total_of(removals: [Removal], cycles: [Int]) -> Int {
  removals.sum(removal => term_of(removal, cycles))
}

spec fn term_of(removal: Removal, cycles: [Int]) -> Int {
  unsigned = theory.character(removal.rest.parts, cycles)
  if removal.height % 2 == 1 { -unsigned } else { unsigned }
}

// Leaving out the diagrams that aren't a strip away doesn't change the rule's sum.
proof fn removals_give_value(removals: [Removal], shape: [Int], length: Int, cycles: [Int]) {
  require every removal in removals { strips.is_removal(removal, shape, length) }
  require removals.all_distinct(removal => removal.rest.parts)
  require every rest in enumeration.partitions(shape.sum() - length) {
    if diagrams.is_strip(shape, rest) { removals.any(removal => removal.rest.parts == rest) }
  }

  claim total_of(removals, cycles) == theory.character(shape, [length] + cycles)

  size = shape.sum() - length
  smaller = enumeration.partitions(size)
  prove every removal in removals { smaller.has(removal.rest.parts) } by {
    enumeration.has_each_once(removal.rest.parts, size)
  }

  sum_among(removals, shape, cycles, smaller)
}

spec fn term_among(smaller: [[Int]], removal: Removal, cycles: [Int]) -> Int {
  if smaller.has(removal.rest.parts) { term_of(removal, cycles) } else { 0 }
}

// The same, for any diagrams that are all different.
proof fn sum_among(removals: [Removal], shape: [Int], cycles: [Int], smaller: [[Int]]) {
  require enumeration.is_descending(smaller), removals.all_distinct(removal => removal.rest.parts)
  require every removal in removals {
    term_of(removal, cycles)
      == theory.sign(shape, removal.rest.parts) * theory.character(removal.rest.parts, cycles)
  }

  require every rest in smaller {
    theory.sign(shape, rest) == 0 or removals.any(removal => removal.rest.parts == rest)
  }

  decreases smaller.size
  claim smaller.sum(rest => theory.sign(shape, rest) * theory.character(rest, cycles))
    == removals.sum(removal => term_among(smaller, removal, cycles))

  last = smaller.last() else return
  earlier = smaller[..smaller.size - 1]
  sum_among(removals, shape, cycles, earlier)
  prove not earlier.has(last)
  if removals.find_where(removal => removal.rest.parts == last) is some(at) {
    sum_differs_at(
      removals,
      at,
      removal => term_among(smaller, removal, cycles),
      removal => term_among(earlier, removal, cycles),
    )
  }
}
