// Helpers that let tests write their big integers as plain ones.
import big { Integer }
import ./class_values { ClassValues }

pub fn integers(values: [Int]) -> List<Integer> { values.map(value => Integer.from_int(value)) }
pub fn given_values(values: [Int]) -> ClassValues { ClassValues { values: integers(values) } }
