// Why the textbook rule gives a shape and its transpose the same values, up to the class's sign.
//
// Transposing turns each strip of one into a strip of the other. A strip of k boxes takes k - 1
// steps, each of them up or across, so the two heights add up to k - 1.
part of transposes

spec fn is_diagram(shape: [Int]) -> Bool {
  (every line in shape { line >= 1 }) and every i in 1..shape.size { shape[i - 1] >= shape[i] }
}

spec fn column_length(shape: [Int], column: Int) -> Int { shape.count(line => line > column) }

spec fn transposed(shape: [Int]) -> [Int] {
  range_list(0, diagrams.line(shape, 0)).map(column => column_length(shape, column))
}

proof fn column_reaches(shape: [Int], at: Int, column: Int) {
  require is_diagram(shape), at >= 0, column >= 0
  decreases shape.size
  claim (column < diagrams.line(shape, at)) == (at < column_length(shape, column))

  if shape.size == 0 { return }
  column_reaches(shape[1..], max(at - 1, 0), column)
}

// A shape has a box just where its transpose has the mirror image.
proof fn mirrors(shape: [Int], at: Int, column: Int) {
  require is_diagram(shape), at >= 0, column >= 0
  claim (column < diagrams.line(shape, at)) == (at < diagrams.line(transposed(shape), column))
  claim diagrams.line(transposed(shape), column) >= 0

  column_reaches(shape, at, column)
}

proof fn columns_hold(shape: [Int], width: Int) {
  require width >= 0, every line in shape { line >= 0 }
  decreases width
  claim range_list(0, width).map(column => column_length(shape, column)).sum()
    == shape.sum(line => min(line, width))

  if width == 0 { return }
  columns_hold(shape, width - 1)
}

proof fn is_diagram_too(shape: [Int]) {
  require is_diagram(shape)
  claim is_diagram(transposed(shape)) and transposed(shape).sum() == shape.sum()

  columns = transposed(shape)
  prove every column in 0..columns.size { columns[column] >= 1 }

  columns_hold(shape, diagrams.line(shape, 0))
}

proof fn same_line_twice(shape: [Int], at: Int) {
  require is_diagram(shape), at >= 0
  claim diagrams.line(transposed(transposed(shape)), at) == diagrams.line(shape, at)

  columns = transposed(shape)
  length = diagrams.line(shape, at)
  mirrors(shape, at, length)
  mirrors(columns, length, at)
  if length > 0 {
    mirrors(shape, at, length - 1)
    mirrors(columns, length - 1, at)
  }
}

proof fn undoes_itself(shape: [Int]) {
  require is_diagram(shape)
  claim transposed(transposed(shape)) == shape

  twice = transposed(transposed(shape))
  prove every at in 0..shape.size { twice[at] == shape[at] } by { same_line_twice(shape, at) }
}

// The columns that lose boxes run from where the bottom line is cut to the end of the top line.
proof fn column_loses(shape: [Int], rest: [Int], top: Int, bottom: Int, column: Int) {
  require is_diagram(shape), is_diagram(rest), column >= 0
  require diagrams.is_strip_between(shape, rest, top, bottom)

  spec had = diagrams.line(transposed(shape), column)
  spec kept = diagrams.line(transposed(rest), column)
  claim if diagrams.line(rest, bottom) <= column < shape[top] { kept < had } else { kept == had }

  mirrors(shape, top, column)
  mirrors(shape, kept, column)
  mirrors(rest, kept, column)
  mirrors(shape, had, column)
  mirrors(rest, had, column)
  if had > 0 { mirrors(rest, had - 1, column) }
}

// What two neighboring columns lose shares exactly one line.
proof fn columns_meet(shape: [Int], rest: [Int], top: Int, bottom: Int, column: Int) {
  require is_diagram(shape), is_diagram(rest), diagrams.is_strip_between(shape, rest, top, bottom)
  require diagrams.line(rest, bottom) <= column < shape[top] - 1
  claim diagrams.line(transposed(shape), column + 1) - diagrams.line(transposed(rest), column) == 1

  next = diagrams.line(transposed(shape), column + 1)
  mirrors(shape, next, column + 1)
  mirrors(shape, next - 1, column + 1)
  mirrors(rest, next - 1, column)
  if next > 1 { mirrors(rest, next - 2, column) }
}

proof fn is_strip_too(shape: [Int], rest: [Int], top: Int, bottom: Int) {
  require is_diagram(shape), is_diagram(rest), diagrams.is_strip_between(shape, rest, top, bottom)

  spec left = diagrams.line(rest, bottom)
  claim diagrams.is_strip_between(transposed(shape), transposed(rest), left, shape[top] - 1)

  had = transposed(shape)
  kept = transposed(rest)
  right = shape[top] - 1
  prove every at in 0..had.size {
    if left <= at <= right {
      diagrams.line(kept, at) < had[at]
    } else {
      diagrams.line(kept, at) == had[at]
    }
  } by {
    column_loses(shape, rest, top, bottom, at)
  }

  prove every at in left..right { had[at + 1] - diagrams.line(kept, at) == 1 } by {
    columns_meet(shape, rest, top, bottom, at)
  }
}

proof fn heights_add_up(shape: [Int], rest: [Int]) {
  require is_diagram(shape), is_diagram(rest), diagrams.is_strip(shape, rest)

  spec across = diagrams.height(transposed(shape), transposed(rest))
  claim diagrams.is_strip(transposed(shape), transposed(rest))
    and diagrams.height(shape, rest) + across == shape.sum() - rest.sum() - 1

  prove every top in 0..shape.size {
    every bottom in top..shape.size {
      if diagrams.is_strip_between(shape, rest, top, bottom) {
        diagrams.is_strip(transposed(shape), transposed(rest))
          and diagrams.height(shape, rest) + across == shape.sum() - rest.sum() - 1
      }
    }
  } by {
    is_strip_too(shape, rest, top, bottom)
    diagrams.measure(shape, rest, top, bottom)
    left = diagrams.line(rest, bottom)
    diagrams.measure(transposed(shape), transposed(rest), left, shape[top] - 1)
  }
}

proof fn strip_changes_sign(shape: [Int], rest: [Int], length: Int) {
  require is_diagram(shape), is_diagram(rest), rest.sum() == shape.sum() - length
  claim theory.sign(shape, rest)
    == sign_of([length]) * theory.sign(transposed(shape), transposed(rest))

  is_diagram_too(shape)
  undoes_itself(shape)
  if diagrams.is_strip(shape, rest) {
    heights_add_up(shape, rest)
  } else if diagrams.is_strip(transposed(shape), transposed(rest)) {
    heights_add_up(transposed(shape), transposed(rest))
  }
}

// Transposing the partitions of a number only puts them in another order.
proof fn only_reorders(total: Int) {
  spec all = enumeration.partitions(total)
  claim is_permutation(all.map(shape => transposed(shape)), all)

  enumeration.has_each_once([], total)
  prove every shape in all {
    all.has(transposed(shape)) and transposed(transposed(shape)) == shape
  } by {
    is_diagram_too(shape)
    undoes_itself(shape)
    enumeration.has_each_once(transposed(shape), total)
  }

  others = all.map(shape => transposed(shape))
  prove all.all_distinct(shape => shape)
  prove others.all_distinct(shape => shape)
  prove every shape in all { others.has(shape) }
}

// One term of the rule's sum.
spec fn term(shape: [Int], rest: [Int], cycles: [Int]) -> Int {
  theory.sign(shape, rest) * theory.character(rest, cycles)
}

proof fn only_changes_sign(shape: [Int], cycles: [Int]) {
  require is_diagram(shape)
  decreases cycles.size
  claim theory.character(shape, cycles)
    == sign_of(cycles) * theory.character(transposed(shape), cycles)

  length = cycles.first() else return
  others = cycles[1..]
  columns = transposed(shape)
  smaller = enumeration.partitions(shape.sum() - length)
  prove sign_of(cycles) == sign_of([length]) * sign_of(others)
  prove every rest in smaller {
    term(shape, rest, others) == sign_of(cycles) * term(columns, transposed(rest), others)
  } by {
    strip_changes_sign(shape, rest, length)
    only_changes_sign(rest, others)
  }

  sum_scaled(
    smaller,
    sign_of(cycles),
    rest => term(columns, transposed(rest), others),
    rest => term(shape, rest, others),
  )

  is_diagram_too(shape)
  only_reorders(shape.sum() - length)
  permutation_sum(
    smaller.map(rest => transposed(rest)),
    smaller,
    rest => term(columns, rest, others),
  )
  prove theory.character(shape, cycles) == smaller.sum(rest => term(shape, rest, others))
  prove theory.character(columns, cycles) == smaller.sum(rest => term(columns, rest, others))
}
