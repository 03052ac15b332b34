// The Murnaghan-Nakayama rule, in integers of any size.
//
// To find a shape's value on a class, remove a strip as long as the class's first cycle in every
// possible way. Add up the values of what's left on the other cycles, with the sign reversed for a
// strip of odd height. The empty shape's value is 1.
part proofs/murnaghan_nakayama

import big { Integer }
import parallel
import ./capacity
import ./diagrams
import ./enumeration
import ./grid { Grid }
import ./listing
import ./partition { Degree, Part, Partition }
import ./strips
import ./theory

pub fn calculate(degree: Degree) -> Grid {
  claim if succeeds { result.degree == degree and theory.is_table(result) }

  capacity.check_room(degree, :one_table)

  var listings = List<List<Partition>>()
  for size in 0..=degree {
    invariant listings.size == size
    invariant every smaller, shapes in listings { listing.is_listing(shapes, smaller) }

    listings.push(listing.list(size))
  }

  rule = Rule.new(listings)
  columns = parallel.map(listings[degree], cycles => rule.column(cycles.parts))
  Grid.from_columns(degree, listings[degree], columns)
}

// Returns every shape's value on one class, in the listing's order. It works up from the last
// cycle, and keeps no strips, since it only uses each once.
pub fn calculate_column(cycles: Partition) -> List<Integer> {
  claim if succeeds { theory.is_column(result, cycles.parts) }

  var shapes = listing.list(0), values: List<Integer> = [Integer.from_int(1)]
  for at in reverse 0..cycles.parts.size {
    invariant listing.is_listing(shapes, cycles.parts[at..].sum())
    invariant theory.is_column(values, cycles.parts[at..])

    positions = positions_in(shapes)
    shapes = listing.list(cycles.parts[at..].sum())
    values = next_column(shapes, cycles.parts[at..], positions, values)
  }

  values
}

// `smaller` is the column of all the cycles but the first, and `positions` has its shapes.
fn next_column(
  shapes: [Partition],
  cycles: [Part],
  positions: Map<Partition, Size>,
  smaller: [Integer],
) -> List<Integer> {
  proved require cycles.size > 0, listing.is_listing(shapes, cycles.sum())
  proved require are_positions(positions), theory.is_column(smaller, cycles[1..])
  claim theory.is_column(result, cycles)

  parallel.map(shapes, shape => {
    terms = terms_of(shape, cycles[0], positions)
    proof terms_give_value(terms, shape.parts, cycles, smaller)
    signed_sum(terms, smaller)
  })
}

fn positions_in(shapes: [Partition]) -> Map<Partition, Size> {
  proved require every position, shape in shapes {
    enumeration.partitions(shape.parts.sum()).get(position) == shape.parts
  }

  claim are_positions(result)

  var positions = Map<Partition, Size>()
  for position, shape in shapes { positions[shape] = position }
  positions
}

// One term of the sum. `rest` is the position of the smaller shape in its own listing.
data Term { rest: Size, is_negative: Bool }

// Every column removes strips from the same shapes, so the strips are only found once. The key is
// the shapes' size and the strips' length, and the value has the terms for each shape in order.
type Rule { terms: Map<(Int, Int), List<List<Term>>> }
  claim every key, terms in @terms { are_terms_of_all(terms, key.0, key.1) }

// `listings` has the partitions of 0, 1, 2 and so on.
fn Rule.new(listings: [List<Partition>]) -> Rule {
  proved require every size, shapes in listings { listing.is_listing(shapes, size) }

  positions = listings.map(shapes => positions_in(shapes))
  var terms = Map<(Int, Int), List<List<Term>>>()
  for size, shapes in listings {
    invariant every key, found in terms { are_terms_of_all(found, key.0, key.1) }

    for length in 1..=size {
      smaller = positions[size - length]
      terms[(size, length)] = parallel.map(shapes, shape => terms_of(shape, length, smaller))
    }
  }

  Rule { terms }
}

fn terms_of(shape: Partition, length: Part, positions: Map<Partition, Size>) -> List<Term> {
  proved require are_positions(positions)
  claim are_terms_of(result, shape.parts, length)

  removals = strips.removals(shape, length)
  terms = removals.map(removal => Term {
    rest: positions.get(removal.rest) else panic("every smaller shape has been listed"),
    is_negative: removal.height % 2 == 1,
  })

  spec smaller = enumeration.partitions(shape.parts.sum() - length)
  prove every i, removal in removals { smaller.get(terms[i].rest) == removal.rest.parts }
  prove every i in 0..smaller.size {
    if diagrams.is_strip(shape.parts, smaller[i]) { terms.any(term => term.rest == i) }
  } by {
    enumeration.has_each_once(smaller[i], shape.parts.sum() - length)
    if removals.find_where(removal => removal.rest.parts == smaller[i]) is some(at) {
      prove terms[at].rest == i
    }
  }

  terms
}

// Returns the values on one class, for all the shapes of its size at once. That way no smaller
// shape's value is calculated twice.
fn Rule.column(self, cycles: [Part]) -> List<Integer> {
  claim theory.is_column(result, cycles)

  length = cycles.first() else return [Integer.from_int(1)]
  smaller = @column(cycles[1..])
  shapes = @terms.get((cycles.sum(), length)) else panic("the rule covers every smaller size")
  spec all = enumeration.partitions(cycles.sum())
  prove every i in 0..shapes.size {
    total_of(shapes[i], smaller) == theory.character(all[i], cycles)
  } by {
    terms_give_value(shapes[i], all[i], cycles, smaller)
  }

  shapes.map(terms => signed_sum(terms, smaller))
}

fn signed_sum(terms: [Term], values: [Integer]) -> Integer {
  claim result.value() == total_of(terms, values)

  var sum = Integer.from_int(0)
  for term in terms {
    sum = if term.is_negative { sum.sub(values[term.rest]) } else { sum.add(values[term.rest]) }
  }

  sum
}
