// A small number times a power of two, so that sums and products land on both sides of 128 bits.
type Shift = Int where 0 <= it <= 130
data Sample { factor: i8, shift: Shift }

fn Sample.integer(self) -> Integer { Integer.from_int(@factor).shl(@shift) }

test "a prepared dot product equals a plain one" (pairs: List<(Sample, Sample)>) {
  a = pairs.map(pair => pair.0.integer())
  b = pairs.map(pair => pair.1.integer())
  expect Prepared(a).dot(Prepared(b)) == dot(a, b)
}

fn prepared_dot(a: List<Integer>, b: List<Integer>) -> Integer { Prepared(a).dot(Prepared(b)) }
fn two_to(power: Size) -> Integer { Integer.from_int(1).shl(power) }

test "an entry, a product or a sum may be just too wide for 128 bits" {
  expect prepared_dot([two_to(127)], [two_to(0)]) == two_to(127)
  expect prepared_dot([two_to(64)], [two_to(63)]) == two_to(127)
  expect prepared_dot([two_to(127).neg()], [two_to(0).neg()]) == two_to(127)
  expect prepared_dot([two_to(63), two_to(63)], [two_to(63), two_to(63)]) == two_to(127)
}
