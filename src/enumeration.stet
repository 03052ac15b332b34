// All the partitions of a number, for claims to refer to. None of this is built into the program.

// Whether the parts are positive, in order and at most `largest`, and add up to `total`.
pub spec fn is_partition_of(parts: [Int], total: Int, largest: Int) -> Bool {
  parts.sum() == total
    and (every part in parts { 1 <= part <= largest })
    and every i in 1..parts.size { parts[i - 1] >= parts[i] }
}

// The partitions of a number, in reverse dictionary order. `has_each_once` shows that this is what
// it gives, so its recursion needn't be trusted.
pub spec fn partitions(total: Int) -> [[Int]] { with_parts_up_to(total, total) }

// Those that start with `largest` come first, and then those that only have smaller parts.
pub spec fn with_parts_up_to(total: Int, largest: Int) -> [[Int]] {
  decreases (largest, total)
  claim every parts in result { is_partition_of(parts, total, largest) }

  if total == 0 { return [[]] }
  if total < 0 or largest <= 0 { return [] }
  with_parts_up_to(total - largest, largest).map(rest => [largest] + rest)
    + with_parts_up_to(total, largest - 1)
}

pub spec fn is_descending(listing: [[Int]]) -> Bool {
  every later in 0..listing.size {
    every earlier in 0..later { listing[later] < listing[earlier] }
  }
}

pub proof fn has_each_once(parts: [Int], total: Int) {
  claim partitions(total).has(parts) == is_partition_of(parts, total, total)
  claim is_descending(partitions(total))

  if is_partition_of(parts, total, total) { none_is_missed(parts, total, total) }
  descends(total, total)
}

proof fn none_is_missed(parts: [Int], total: Int, largest: Int) {
  require is_partition_of(parts, total, largest)
  decreases (largest, total)
  claim with_parts_up_to(total, largest).has(parts)

  if parts.size == 0 { return }
  if parts[0] == largest {
    none_is_missed(parts[1..], total - largest, largest)
  } else {
    none_is_missed(parts, total, largest - 1)
  }
}

proof fn descends(total: Int, largest: Int) {
  decreases (largest, total)
  claim is_descending(with_parts_up_to(total, largest))

  if total <= 0 or largest <= 0 { return }
  descends(total - largest, largest)
  descends(total, largest - 1)
  first = with_parts_up_to(total - largest, largest).map(rest => [largest] + rest)
  prove is_descending(first)
  prove every parts in first { parts.size > 0 and parts[0] == largest }
}

// A descending list of a number's partitions, if it's long enough, can only be all of them.
pub proof fn is_complete(listing: [[Int]], total: Int) {
  require every parts in listing { is_partition_of(parts, total, total) }
  require is_descending(listing), listing.size == partitions(total).size
  claim listing == partitions(total)

  descends(total, total)
  prove every parts in listing { partitions(total).has(parts) } by {
    none_is_missed(parts, total, total)
  }

  pigeonhole(listing, parts => parts, partitions(total))
  same_members_sorted(listing, partitions(total), (a, b) => b < a)
}

// The last partition has only parts of 1.
pub proof fn ends_with_ones(total: Int, largest: Int) {
  require total >= 0, largest >= min(total, 1)
  decreases (largest, total)
  claim with_parts_up_to(total, largest).last() is some(last) and every part in last { part == 1 }

  if total == 0 { return }
  if largest == 1 { ends_with_ones(total - 1, 1) } else { ends_with_ones(total, largest - 1) }
}

// A larger number has at least as many partitions.
pub proof fn counts_rise(smaller: Int, larger: Int) {
  require 0 <= smaller <= larger
  decreases larger
  claim partitions(smaller).size <= partitions(larger).size

  if smaller == larger { return }
  counts_rise(smaller, larger - 1)
  one_more_has_as_many(larger - 1, larger)
}

proof fn one_more_has_as_many(total: Int, largest: Int) {
  require largest >= 1
  decreases (largest, total)
  claim with_parts_up_to(total, largest).size <= with_parts_up_to(total + 1, largest).size

  if total < 0 { return }
  one_more_has_as_many(total - largest, largest)
  if largest > 1 { one_more_has_as_many(total, largest - 1) }
}
