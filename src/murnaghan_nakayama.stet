// The Murnaghan-Nakayama rule, in integers of any size.
//
// To find a shape's value on a class, remove a strip as long as the class's first cycle in every
// possible way. Add up the values of what's left on the other cycles, with the sign reversed for a
// strip of odd height. The empty shape's value is 1.
import big { Integer }
import parallel
import ./capacity
import ./grid { Grid }
import ./listing
import ./partition { Degree, Part, Partition }
import ./strips

pub fn calculate(degree: Degree) -> Grid {
  capacity.check_room(degree)

  var listings = List<List<Partition>>()
  for size in 0..=degree { listings.push(listing.list(size)) }

  rule = Rule.new(listings)
  columns = parallel.map(listings[degree], cycles => rule.column(cycles.parts))
  Grid.from_columns(degree, listings[degree], columns)
}

// One term of the sum. `rest` is the position of the smaller shape in its own listing.
data Term { rest: Size, is_negative: Bool }

// Every column removes strips from the same shapes, so the strips are only found once. The key is
// the shapes' size and the strips' length, and the value has the terms for each shape in order.
type Rule { terms: Map<(Int, Int), List<List<Term>>> }

// `listings` has the partitions of 0, 1, 2 and so on.
fn Rule.new(listings: [List<Partition>]) -> Rule {
  var positions = Map<Partition, Size>(), terms = Map<(Int, Int), List<List<Term>>>()
  for size, shapes in listings {
    for position, shape in shapes { positions[shape] = position }
    for length in 1..=size {
      terms[(size, length)] = parallel.map(shapes, shape => terms_of(shape, length, positions))
    }
  }

  Rule { terms }
}

fn terms_of(shape: Partition, length: Part, positions: Map<Partition, Size>) -> List<Term> {
  strips.removals(shape, length).map(removal => Term {
    rest: positions.get(removal.rest) else panic("every smaller shape has been listed"),
    is_negative: removal.height % 2 == 1,
  })
}

// Returns the values on one class, for all the shapes of its size at once. That way no smaller
// shape's value is calculated twice.
fn Rule.column(self, cycles: [Part]) -> List<Integer> {
  length = cycles.first() else return [Integer.from_int(1)]
  smaller = @column(cycles[1..])
  shapes = @terms.get((cycles.sum(), length)) else panic("the rule covers every smaller size")
  shapes.map(terms => signed_sum(terms, smaller))
}

fn signed_sum(terms: [Term], values: [Integer]) -> Integer {
  var sum = Integer.from_int(0)
  for term in terms {
    sum = if term.is_negative { sum.sub(values[term.rest]) } else { sum.add(values[term.rest]) }
  }

  sum
}
