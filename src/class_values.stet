// A factor that's given by its values, and how it's written.
import big { Integer, Nat }
import system

// An integer for each class, in the listing's order. They needn't be a character's.
pub data ClassValues { values: List<Integer> }

pub ClassValues is Shown {
  fn text(self) -> Text { @values.map(value => "{value}").join(",") }
}

pub ClassValues is FromText {
  misfit = "must be integers with commas between them and no spaces, such as -1,0,2"

  fn read(text: Str) -> ClassValues? {
    // Every list of integers is read, and each keeps its place and its exact value.
    claim (result is not none) == every piece in text.split(',').remaining() { is_integer(piece) }
    claim if result is some(list) {
      pieces = text.split(',').remaining()
      list.values.size == pieces.size
        and every i, piece in pieces { list.values[i].value() == value_of(piece) }
    }

    var values = List<Integer>()
    for piece in text.split(',') { values.push(try read_value(piece)) }
    ClassValues { values }
  }
}

spec fn is_integer(text: [u8]) -> Bool {
  first_digit = if text.first() == '-' { 1 } else { 0 }
  first_digit < text.size and every c in text[first_digit..] { '0' <= c <= '9' }
}

spec fn value_of(text: [u8]) -> Int {
  if text.first() == '-' { -value_of_digits(text[1..], 10) } else { value_of_digits(text, 10) }
}

// Integer's own reader would take a plus sign, and would stop at 5,000 digits.
fn read_value(text: Str) -> Integer? {
  claim (result is not none) == is_integer(text)
  claim if result is some(number) { number.value() == value_of(text) }

  magnitude = try Nat.parse_decimal(text.trim_prefix("-"), system.no_limit)
  Integer.from_sign_and_magnitude(text.starts_with("-"), magnitude)
}
