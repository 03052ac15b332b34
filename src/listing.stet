// The partitions of a number, as the old module lists them.
//
// Nothing can be proved about the C code, so its listing is checked here. If each item is a
// partition of the number, each sorts below the one listed before it, and there are as many as
// there should be, then the listing has every partition once.
import big
import ./enumeration
import ./legacy { Legacy }
import ./partition { Degree, Part, Partition }

pub data WrongListing { degree: Degree }

pub WrongListing is Shown {
  fn text(self) -> LogLine {
    "the old module's listing of the partitions of {@degree} is wrong"
  }
}

// Passes on each partition as it's found, so a listing of any length takes little memory. One that
// was left out is only noticed at the end.
pub fn each_partition<E>(degree: Degree, visit: fn(Partition) fails E) {
  // Even if it fails later, it only passes on partitions of the number, in order and once each.
  claim before pass_on(partition, _) {
    partition.degree() == degree
      and every pass_on(earlier, _) returned _ { partition.parts < earlier.parts }
  }

  // It only succeeds if it has passed on all of them.
  claim if succeeds {
    every parts in enumeration.partitions(degree) {
      any pass_on(partition, _) returned _ { partition.parts == parts }
    }
  }

  var next: Partition? = Partition.one_part(degree), listed: u64 = 0
  spec var seen: [[Int]] = []
  while next is some(partition) {
    invariant seen.size == listed and enumeration.is_descending(seen)
    invariant every parts in seen { enumeration.is_partition_of(parts, degree, degree) }
    invariant every parts in seen {
      any pass_on(passed, _) returned _ { passed.parts == parts }
    }

    invariant if next is some(upcoming) {
      upcoming.degree() == degree
        and (every parts in seen { upcoming.parts < parts })
        and every pass_on(earlier, _) returned _ { upcoming.parts < earlier.parts }
    }

    pass_on(partition, visit)
    spec seen = seen + [partition.parts]
    listed += 1
    next = successor(partition)
  }

  if count(degree).to_u64() != listed { fail WrongListing { degree } }

  // Each was a partition of the number, they descended, and there were enough, so none is missing.
  proof enumeration.is_complete(seen, degree)
}

// A claim can't name a callback's calls, so they all go through this.
fn pass_on<E>(partition: Partition, visit: fn(Partition) fails E) { visit(partition) }

// Whether these are all the partitions of the number, once each and in order.
pub spec fn is_listing(shapes: [Partition], degree: Int) -> Bool {
  all = enumeration.partitions(degree)
  shapes.size == all.size and every i in 0..all.size { shapes[i].parts == all[i] }
}

pub fn list(degree: Degree) -> List<Partition> {
  claim if succeeds {
    every partition in result { partition.degree() == degree }
  }

  claim if succeeds {
    every i in 1..result.size { result[i].parts < result[i - 1].parts }
  }

  claim if succeeds { result.size == count(degree).value() }
  claim if succeeds { is_listing(result, degree) }

  var partitions = List<Partition>()
  each_partition(degree, partition => partitions.push(partition))
  partitions
}

fn successor(current: Partition) -> Partition? {
  claim if succeeds and result is some(next) {
    next.degree() == current.degree() and next.parts < current.parts
  }

  degree = current.degree()
  shorts = try Legacy.next_partition(current.shorts())
  next = from_shorts(shorts) else fail WrongListing { degree }
  if next.degree() != degree or not (next.parts < current.parts) { fail WrongListing { degree } }
  next
}

fn from_shorts(shorts: [i16]) -> Partition? {
  var parts = List<Part>()
  for short in shorts { parts.push(try Part.of(short)) }
  Partition.from_parts(parts)
}

// Counts the partitions of a number without listing them.
pub fn count(degree: Degree) -> big.Nat {
  claim result.value() == enumeration.partitions(degree).size

  // How many ways there are to make each total from the sizes of part that have been tried.
  var ways = List.filled(degree + 1, big.Nat.zero())
  ways[0] = big.Nat.from_u64(1)
  for part in 1..=degree {
    invariant every total in 0..ways.size {
      ways[total].value() == enumeration.with_parts_up_to(total, part - 1).size
    }

    for total in part..=degree {
      invariant every other in 0..ways.size {
        largest = if other < total { part } else { part - 1 }
        ways[other].value() == enumeration.with_parts_up_to(other, largest).size
      }

      ways[total] = ways[total].add(ways[total - part])
    }
  }

  ways[degree]
}

// Whether the number has just this many partitions. It works up from the small numbers, because
// counting a huge one's is slow.
pub fn has_count(degree: Degree, expected: Size) -> Bool {
  claim result == (enumeration.partitions(degree).size == expected)

  wanted = big.Nat.from_u64(u64(expected))
  for smaller in 0..degree {
    proof enumeration.counts_rise(smaller, degree)
    if count(smaller).compare(wanted) > 0 { return false }
  }

  count(degree).compare(wanted) == 0
}
