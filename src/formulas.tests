import ./listing

// Counts the ways to number a diagram's boxes so that its lines and columns increase.
fn standard_tableaux(lines: [Int]) -> Int {
  if lines.sum() == 0 { return 1 }

  var ways = 0
  for i, length in lines {
    if length > (lines.get(i + 1) else 0) {
      var smaller = copy lines
      smaller[i] -= 1
      ways += standard_tableaux(smaller)
    }
  }

  ways
}

test "the hook length formula counts the standard tableaux" {
  for shape in listing.list(each(0..=9)) {
    expect hook_dimension(shape).to_int() == standard_tableaux(shape.parts.map(part => Int(part)))
  }
}

test "the numbers may be wider than 128 bits" {
  expect "{group_order(35)}" == "10333147966386144929666651337523200000000"

  // Two lines of 100 give the 100th Catalan number.
  expect "{hook_dimension(Partition { parts: [100, 100] })}"
    == "896519947090131496687170070074100632420837521538745909320"
}

fn permutations(size: Int) -> List<List<Int>> {
  if size == 0 { return [[]] }

  permutations(size - 1).flat_map(shorter => List.filled_by(size, at => {
    var longer = copy shorter
    longer.insert(at, size - 1)
    longer
  }))
}

fn cycle_lengths(permutation: [Int]) -> List<Int> {
  var lengths = List<Int>(), seen = Set<Int>()
  for start in 0..permutation.size {
    var at = start, length = 0
    while not seen.has(at) {
      seen.add(at)
      at = permutation[at]
      length += 1
    }

    if length > 0 { lengths.push(length) }
  }

  lengths.sorted().reversed()
}

test "a class's size is the number of permutations with its cycles" {
  degree = each(0..=6)
  all_cycles = permutations(degree).map(permutation => cycle_lengths(permutation))
  for cycles in listing.list(degree) {
    lengths = cycles.parts.map(part => Int(part))
    expect class_size(cycles).to_int() == all_cycles.count(found => found == lengths)
  }
}
