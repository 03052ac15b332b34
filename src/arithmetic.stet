// Exact arithmetic on integers and on rows of them.
import big { Integer }

// Returns none unless the division leaves no remainder.
pub fn exact_quotient(dividend: Integer, divisor: Integer) -> Integer? {
  claim if result is some(quotient) { quotient.value() * divisor.value() == dividend.value() }
  claim (result is not none) == (divisor.value() != 0 and dividend.value() % divisor.value() == 0)

  division = try dividend.div_rem_floor(divisor)
  if division.remainder.is_zero() { division.quotient } else { none }
}

// Multiplies each entry by the one in the same place.
pub fn pointwise(a: [Integer], b: [Integer]) -> List<Integer> {
  require a.size == b.size
  claim result.size == a.size
  claim every i in 0..a.size { result[i].value() == a[i].value() * b[i].value() }

  List.filled_by(a.size, i => a[i].mul(b[i]))
}

// The sum of the first `count` products.
pub spec fn sum_of_products(a: [Integer], b: [Integer], count: Int) -> Int {
  if not (0 < count <= min(a.size, b.size)) { return 0 }
  sum_of_products(a, b, count - 1) + a[count - 1].value() * b[count - 1].value()
}

pub fn dot(a: [Integer], b: [Integer]) -> Integer {
  require a.size == b.size
  claim result.value() == sum_of_products(a, b, a.size)

  var sum = Integer.from_int(0)
  for i in 0..a.size {
    invariant sum.value() == sum_of_products(a, b, i)

    sum = sum.add(a[i].mul(b[i]))
  }

  sum
}
