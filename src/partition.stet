// Partitions, which index a table's rows and columns, and how they're written.

// The number of objects that are permuted. The old module's listing keeps it in a short.
pub const max_degree = 32_767
pub type Degree = Int where 0 <= it <= max_degree, "has to be from 0 to 32767"
pub type Part = Int where 1 <= it <= max_degree

// As a row it's a diagram, with a line of boxes for each part. As a column it's the class of the
// permutations whose cycles have these lengths.
pub data Partition { parts: List<Part> } where is_partition(parts)

fn is_partition(parts: [Part]) -> Bool {
  parts.sum() <= max_degree and every i in 1..parts.size { parts[i - 1] >= parts[i] }
}

// Returns none if the parts aren't in order, or add up to too much.
pub fn Partition.from_parts(take parts: List<Part>) -> Partition? {
  if is_partition(parts) { Partition { parts } } else { none }
}

// The first partition in a listing.
pub fn Partition.one_part(degree: Degree) -> Partition {
  Partition { parts: if degree == 0 { [] } else { [degree] } }
}

pub fn Partition.degree(self) -> Degree { @parts.sum() }

// The number of columns in the diagram.
pub fn Partition.width(self) -> Degree { @parts.first() else 0 }

// Whether this is the class of the permutation that moves nothing.
pub fn Partition.is_identity(self) -> Bool { @parts.all(length => length == 1) }

// The parts as the old module takes them.
pub fn Partition.shorts(self) -> List<i16> {
  claim result.size == @parts.size and every i in 0..result.size { result[i] == @parts[i] }

  @parts.map(part => i16(part))
}

// A run of equal parts.
data Run { part: Part, count: Size }

fn Partition.runs(self) -> List<Run> {
  @parts.chunks_by(part => part).map(equal => Run { part: equal[0], count: equal.size })
}

// Writes 3 + 1 + 1 as "3,1^2", and the empty partition as "0".
pub Partition is Shown {
  fn text(self) -> Text {
    if @parts.is_empty() { return "0" }
    @runs()
      .map(run => if run.count == 1 { "{run.part}" } else { "{run.part}^{run.count}" })
      .join(",")
  }
}

pub Partition is FromText {
  misfit =
    "must be a partition of at most 32767, with its largest part first, such as 3,1,1 or 3,1^2"

  fn read(text: Str) -> Partition? {
    if text == "0" { return Partition { parts: [] } }

    var parts = List<Part>()
    for piece in text.split(',') {
      (part_digits, count_digits) = piece.cut('^')
      part = try read_part(part_digits)
      count = if count_digits is some(digits) { try read_part(digits) } else { 1 }
      if parts.size + count > max_degree { return none }
      parts.grow_by(count, part)
    }

    Partition.from_parts(parts)
  }
}

fn read_part(digits: Str) -> Part? { Part.of(try digits.parse_digits(10)) }
