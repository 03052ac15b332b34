import ./listing

type Cell = (Int, Int)

fn cells(shape: Partition) -> Set<Cell> {
  var all = Set<Cell>()
  for line, length in shape.parts {
    for box in 0..length { all.add((line, box)) }
  }

  all
}

// Cells with no 2 by 2 square have no loop, so they're connected if they have one join fewer than
// there are cells.
fn is_strip(strip: Set<Cell>) -> Bool {
  has_square = strip.any(((y, x)) => {
    strip.has((y + 1, x)) and strip.has((y, x + 1)) and strip.has((y + 1, x + 1))
  })

  joins =
    strip.count(((y, x)) => strip.has((y + 1, x))) + strip.count(((y, x)) => strip.has((y, x + 1)))
  not has_square and joins == strip.size - 1
}

// Tries every smaller diagram against the definition of a strip.
fn model(shape: Partition, smaller: [Partition]) -> List<Removal> {
  var found = List<Removal>()
  for rest in smaller {
    strip = cells(shape).difference(cells(rest))
    if cells(shape).has_all(cells(rest)) and is_strip(strip) {
      found.push(Removal { rest, height: Set.of(strip.map(((y, _)) => y)).size - 1 })
    }
  }

  found
}

test "the removals are those that the definition allows" {
  degree = each(1..=9)
  shapes = listing.list(degree)
  for length in 1..=degree {
    smaller = listing.list(degree - length)
    for shape in shapes {
      expect removals(shape, length).reversed() == model(shape, smaller)
    }
  }
}

test "a strip can't be longer than the edge" {
  expect removals(Partition { parts: [2, 2] }, each(4, 5)).is_empty()
  expect removals(Partition { parts: [] }, 1).is_empty()
}
