// Why the saved terms give the same sums as the textbook rule.
part of murnaghan_nakayama

spec fn are_terms_of_all(terms: [List<Term>], size: Int, length: Int) -> Bool {
  shapes = enumeration.partitions(size)
  terms.size == shapes.size
    and every i in 0..shapes.size { are_terms_of(terms[i], shapes[i], length) }
}

// Whether there's one term for each strip of this length, with that strip's sign.
spec fn are_terms_of(terms: [Term], shape: [Int], length: Int) -> Bool {
  smaller = enumeration.partitions(shape.sum() - length)
  terms.all_distinct(term => term.rest)
    and (every term in terms {
      term.rest < smaller.size and theory.sign(shape, smaller[term.rest]) == sign_of(term)
    })
    and every i in 0..smaller.size {
      theory.sign(shape, smaller[i]) == 0 or terms.any(term => term.rest == i)
    }
}

spec fn sign_of(term: Term) -> Int {
  if term.is_negative { -1 } else { 1 }
}

// Whether each shape's position is the one that it has in its own listing.
spec fn are_positions(positions: Map<Partition, Size>) -> Bool {
  every shape, position in positions {
    enumeration.partitions(shape.parts.sum()).get(position) == shape.parts
  }
}

spec fn total_of(terms: [Term], values: [Integer]) -> Int {
  terms.sum(term => sign_of(term) * value_at(values, term.rest))
}

spec fn value_at(values: [Integer], at: Int) -> Int {
  if 0 <= at < values.size { values[at].value() } else { 0 }
}

// Leaving out the diagrams that aren't a strip away doesn't change the rule's sum.
proof fn terms_give_value(terms: [Term], shape: [Int], cycles: [Int], values: [Integer]) {
  require cycles.size > 0, shape.sum() == cycles.sum()
  require are_terms_of(terms, shape, cycles[0]), theory.is_column(values, cycles[1..])
  claim total_of(terms, values) == theory.character(shape, cycles)

  smaller = enumeration.partitions(shape.sum() - cycles[0])
  all = smaller.map(rest => theory.sign(shape, rest) * theory.character(rest, cycles[1..]))
  sparse_sum(terms, all, all.size)
  sum_same(
    terms,
    term => sign_of(term) * value_at(values, term.rest),
    term => picked(all, all.size, term),
  )
}

// The item that a term points to, if that's before `end`.
spec fn picked(all: [Int], end: Int, term: Term) -> Int {
  if term.rest < min(end, all.size) { all[term.rest] } else { 0 }
}

// If the terms point to each item that isn't 0, and to none twice, they pick the whole sum.
proof fn sparse_sum(terms: [Term], all: [Int], end: Int) {
  require 0 <= end <= all.size, terms.all_distinct(term => term.rest)
  require every i in 0..all.size { all[i] == 0 or terms.any(term => term.rest == i) }
  claim all[..end].sum() == terms.sum(term => picked(all, end, term))

  if end == 0 { return }
  last = end - 1
  sparse_sum(terms, all, last)
}
