// A factor that's given by its values, and how it's written.
import big { Integer, Nat }
import system

// An integer for each class, in the listing's order. They needn't be a character's.
pub data ClassValues { values: List<Integer> }

pub ClassValues is Shown {
  fn text(self) -> Text { @values.map(value => "{value}").join(",") }
}

pub ClassValues is FromText {
  misfit = "must be integers with commas between them and no spaces, such as -1,0,2"

  fn read(text: Str) -> ClassValues? {
    var values = List<Integer>()
    for piece in text.split(',') { values.push(try read_value(piece)) }
    ClassValues { values }
  }
}

// Integer's own reader would take a plus sign, and would stop at 5,000 digits.
fn read_value(text: Str) -> Integer? {
  magnitude = try Nat.parse_decimal(text.trim_prefix("-"), system.no_limit)
  Integer.from_sign_and_magnitude(text.starts_with("-"), magnitude)
}
