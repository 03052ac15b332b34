// Exact arithmetic on integers and on rows of them.
import big { Integer }

// Returns none unless the division leaves no remainder.
pub fn exact_quotient(dividend: Integer, divisor: Integer) -> Integer? {
  claim if result is some(quotient) { quotient.value() * divisor.value() == dividend.value() }
  claim (result is not none) == (divisor.value() != 0 and dividend.value() % divisor.value() == 0)

  division = try dividend.div_rem_floor(divisor)
  if division.remainder.is_zero() { division.quotient } else { none }
}

// Multiplies each entry by the one in the same place.
pub fn pointwise(a: [Integer], b: [Integer]) -> List<Integer> {
  require a.size == b.size
  claim result.size == a.size
  claim every i in 0..a.size { result[i].value() == a[i].value() * b[i].value() }

  List.filled_by(a.size, i => a[i].mul(b[i]))
}

// The sum of the first `count` products.
pub spec fn sum_of_products(a: [Integer], b: [Integer], count: Int) -> Int {
  if not (0 < count <= min(a.size, b.size)) { return 0 }
  sum_of_products(a, b, count - 1) + a[count - 1].value() * b[count - 1].value()
}

pub fn dot(a: [Integer], b: [Integer]) -> Integer {
  require a.size == b.size
  claim result.value() == sum_of_products(a, b, a.size)

  var sum = Integer.from_int(0)
  for i in 0..a.size { sum = sum.add(a[i].mul(b[i])) }

  sum
}

// The sum of the first `count` products, with a weight on each.
pub spec fn weighted_sum(weights: [Integer], a: [Integer], b: [Integer], count: Int) -> Int {
  if not (0 < count <= min(weights.size, min(a.size, b.size))) { return 0 }
  last = count - 1
  weighted_sum(weights, a, b, last) + weights[last].value() * a[last].value() * b[last].value()
}

// The weights can be multiplied into one row first.
pub proof fn weigh_first(
  weights: [Integer],
  a: [Integer],
  weighted: [Integer],
  b: [Integer],
  count: Int,
) {
  require weights.size == a.size, weighted.size == a.size, b.size == a.size
  require every i in 0..a.size { weighted[i].value() == weights[i].value() * a[i].value() }
  claim sum_of_products(weighted, b, count) == weighted_sum(weights, a, b, count)

  if count > 0 { weigh_first(weights, a, weighted, b, count - 1) }
}

// A row that's ready for many dot products. Checking a table takes one for each pair of rows, and
// allocating a big integer for every term would be nearly all of the program's time.
pub type Prepared { pub readonly values: [Integer], narrow: List<i128>? }
  claim if @narrow is some(narrow) { has_same_values(narrow, @values) }

spec fn has_same_values(narrow: [i128], values: [Integer]) -> Bool {
  narrow.size == values.size and every i in 0..values.size { narrow[i] == values[i].value() }
}

pub fn Prepared.new(values: [Integer]) -> Prepared {
  claim result.values == values

  Prepared { values, narrow: narrowed(values) }
}

fn narrowed(values: [Integer]) -> List<i128>? {
  claim if result is some(narrow) { has_same_values(narrow, values) }

  var narrow = List<i128>()
  for value in values { narrow.push(try value.to_i128()) }
  narrow
}

// Uses machine integers if every step fits in them, and otherwise starts again with big ones.
pub fn Prepared.dot(self, other: Prepared) -> Integer {
  require @values.size == other.values.size
  claim result.value() == sum_of_products(@values, other.values, @values.size)

  if @narrow_dot(other) is some(sum) { Integer.from_i128(sum) } else { dot(@values, other.values) }
}

fn Prepared.narrow_dot(self, other: Prepared) -> i128? {
  require @values.size == other.values.size
  claim if result is some(sum) { sum == sum_of_products(@values, other.values, @values.size) }

  a = try @narrow
  b = try other.narrow
  var sum: i128 = 0
  for i in 0..a.size { sum = try sum.checked_add(try a[i].checked_mul(b[i])) }

  sum
}
