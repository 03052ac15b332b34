import ./murnaghan_nakayama
import ./partition { Partition }
import ./samples { given_values, integers }

// The shapes that are left when one corner of the diagram is removed.
fn without_a_corner(shape: Partition) -> List<List<Int>> {
  var smaller = List<List<Int>>()
  for corner, length in shape.parts {
    if length > (shape.parts.get(corner + 1) else 0) {
      lines = List.filled_by(shape.parts.size, i => shape.parts[i] - Int(i == corner))
      smaller.push(lines.filter(line => line > 0))
    }
  }

  smaller
}

// Row 1 is the shape n - 1, 1. The branching rule gives its products with no character values: each
// way to remove a box and put it back anywhere counts once, less one for the shape itself.
test "products with the standard row follow the branching rule" {
  characters = CharacterTable.of_degree(each(2..=8))
  shapes = characters.grid.partitions
  for factor, shape in shapes {
    for row, multiplicity in decompose(characters, [1, factor]) {
      moves = without_a_corner(shape).count(rest => without_a_corner(shapes[row]).has(rest))
      expect "{multiplicity}" == "{moves - Int(row == factor)}"
    }
  }
}

test "the square of 3,2,1 is the published one" {
  expect "{decompose(CharacterTable.of_degree(6), [5, 5])}" == "[1, 2, 3, 4, 2, 5, 4, 2, 3, 2, 1]"
}

test "every product of two rows decomposes, and their dimensions multiply" {
  characters = CharacterTable.of_degree(each(0..=7))
  dimensions = characters.grid.partitions.map(shape => formulas.hook_dimension(shape))
  for first in 0..dimensions.size {
    for second in 0..dimensions.size {
      multiplicities = decompose(characters, [first, second]).map(count => count.to_integer())
      expect arithmetic.dot(multiplicities, dimensions) == dimensions[first].mul(dimensions[second])
    }
  }
}

// The row 2,1 is -1, 0, 2, so its 200th power has (2^200 + 2) / 6 of each row of dimension 1.
test "a multiplicity may be wider than 128 bits" {
  outer = "267823007376498379256993682056860433753700498963798805883563"
  middle = "535646014752996758513987364113720867507400997927597611767125"
  expect "{decompose(CharacterTable.of_degree(3), List.filled(200, Size(1)))}"
    == "[{outer}, {middle}, {outer}]"
}

test "values that aren't a character are refused" {
  grid = murnaghan_nakayama.calculate(3)
  expect multiplicities_in(grid, integers([0, 0, 1]), has_given: true) fails NotACharacter {
    fault: :fractional,
    ..,
  }

  expect multiplicities_in(grid, integers([0, 2, 0]), has_given: true) fails NotACharacter {
    fault: :negative,
    ..,
  }
}

// Only a fault of the program could lead here.
test "values that weren't given aren't blamed" {
  refusal = NotACharacter { shape: Partition { parts: [1, 1] }, fault: :negative, has_given: false }
  expect "{refusal}"
    == "the product isn't a character, because the multiplicity of row 1^2 is negative"
}

test "whole multiplicities from a wrong table are refused, if they don't add up" {
  grid = murnaghan_nakayama.calculate(2)
  repeated = Grid { ..grid, rows: [integers([1, 1]), integers([1, 1])] }
  expect multiplicities_in(repeated, integers([1, 1]), has_given: true) fails WrongSum {}
}

test "a row's own values give the same as the row" {
  characters = CharacterTable.of_degree(each(0..=6))
  for named in 0..characters.grid.rows.size {
    for row, values in characters.grid.rows {
      own = ClassValues { values }
      expect decompose(characters, [named], [own]) == decompose(characters, [named, row])
      expect decompose(characters, [named], [own, own]) == decompose(characters, [row, named, row])
    }
  }
}

type Count = Int where -1 <= it <= 9

test "a sum of rows is taken apart again, unless one is subtracted" (counts: [Count; 7]) {
  characters = CharacterTable.of_degree(5)
  columns = List.filled_by(7, column => characters.grid.rows.map(row => row[column]))
  weights = integers(counts.map(count => Int(count)))
  sum = ClassValues { values: columns.map(column => arithmetic.dot(weights, column)) }
  if counts.has(-1) {
    expect decompose(characters, [0], [sum]) fails NotACharacter { fault: :negative, .. }
  } else {
    expect decompose(characters, [0], [sum]).map(count => count.to_integer()) == weights
  }
}

// The row 2,1 is -1, 0, 2, so it hides the middle value.
test "only the whole product has to be a character" {
  characters = CharacterTable.of_degree(3)
  expect decompose(characters, [0], [given_values([1, 8, 1])]) fails NotACharacter {
    fault: :fractional,
    ..,
  }

  expect "{decompose(characters, [1], [given_values([1, 8, 1])])}" == "[0, 1, 0]"

  negated = given_values([-1, -1, -1])
  expect decompose(characters, [1], [negated]) fails NotACharacter { fault: :negative, .. }
  expect "{decompose(characters, [1], [negated, negated])}" == "[0, 1, 0]"
}
