// Border strips: connected runs of boxes along a diagram's edge, with no 2 by 2 square in them,
// whose removal leaves another diagram.
import ./diagrams
import ./enumeration
import ./partition { Part, Partition }

// `height` is the number of lines that the strip was in, less one.
pub data Removal { rest: Partition, height: Size }

// Whether this takes a strip of `length` boxes from the shape, and has that strip's height.
pub spec fn is_removal(removal: Removal, shape: [Int], length: Int) -> Bool {
  rest = removal.rest.parts
  diagrams.is_strip(shape, rest)
    and rest.sum() == shape.sum() - length
    and removal.height == diagrams.height(shape, rest)
}

// Returns every way to remove a strip of `length` boxes.
pub fn removals(shape: Partition, length: Part) -> List<Removal> {
  claim every removal in result { is_removal(removal, shape.parts, length) }

  // No strip is missed, and none is found twice.
  claim every rest in enumeration.partitions(shape.parts.sum() - length) {
    if diagrams.is_strip(shape.parts, rest) { result.any(removal => removal.rest.parts == rest) }
  }

  claim result.all_distinct(removal => removal.rest.parts)

  lines = shape.parts
  spec smaller = enumeration.partitions(lines.sum() - length)
  var found = List<Removal>()
  for top in 0..lines.size {
    // Every strip that starts above this line has been found.
    invariant every rest in smaller {
      if comes_before(lines, rest, top, top) { found.any(removal => removal.rest.parts == rest) }
    }

    // A strip has a box in each of its lines. Stopping there keeps a tall shape quick.
    for bottom in top..min(top + length, lines.size) {
      // Only true strips have been kept.
      invariant every removal in found { is_removal(removal, lines, length) }
      invariant found.all_distinct(removal => removal.rest.parts)
      invariant every removal in found { comes_before(lines, removal.rest.parts, top, bottom) }
      invariant every rest in smaller {
        if comes_before(lines, rest, top, bottom) {
          found.any(removal => removal.rest.parts == rest)
        }
      }

      if removal_between(shape, length, top, bottom) is some(removal) { found.push(removal) }
    }

    prove every rest in smaller {
      every bottom in top..lines.size {
        if diagrams.is_strip_between(lines, rest, top, bottom) { bottom < top + length }
      }
    } by {
      diagrams.is_longer_than_high(lines, rest, top, bottom)
    }
  }

  found
}

// Whether this is a strip that's found before the one between `top` and `bottom`.
spec fn comes_before(shape: [Int], rest: [Int], top: Int, bottom: Int) -> Bool {
  any first in 0..shape.size {
    any last in first..shape.size {
      (first, last) < (top, bottom) and diagrams.is_strip_between(shape, rest, first, last)
    }
  }
}

fn removal_between(shape: Partition, length: Part, top: Size, bottom: Size) -> Removal? {
  require top <= bottom < shape.parts.size
  claim if result is some(removal) {
    is_removal(removal, shape.parts, length)
      and diagrams.is_strip_between(shape.parts, removal.rest.parts, top, bottom)
  }

  claim every rest in enumeration.partitions(shape.parts.sum() - length) {
    if diagrams.is_strip_between(shape.parts, rest, top, bottom) {
      result is some(removal) and removal.rest.parts == rest
    }
  }

  // A strip between these lines takes all of the edge above its bottom line, which fixes how
  // much of that line is kept. It has to take a box there, and not undercut the next line.
  lines = shape.parts
  kept = lines[top] + (bottom - top) - length
  next_line = if bottom + 1 < lines.size { lines[bottom + 1] } else { 0 }
  spec smaller = enumeration.partitions(lines.sum() - length)
  prove every other in smaller {
    if diagrams.is_strip_between(lines, other, top, bottom) { next_line <= kept < lines[bottom] }
  } by {
    diagrams.measure(lines, other, top, bottom)
  }

  if not (next_line <= kept < lines[bottom]) { return none }

  rest = without_strip(lines, top, bottom, kept)
  proof diagrams.measure(lines, rest.parts, top, bottom)
  prove every other in smaller {
    if diagrams.is_strip_between(lines, other, top, bottom) { rest.parts == other }
  } by {
    diagrams.lines_fix_the_strip(lines, rest.parts, other, top, bottom)
  }

  Removal { rest, height: bottom - top }
}

fn without_strip(lines: [Part], top: Size, bottom: Size, kept: Int) -> Partition {
  proved require every i in 1..lines.size { lines[i - 1] >= lines[i] }
  proved require top <= bottom < lines.size
  proved require diagrams.line(lines, bottom + 1) <= kept < lines[bottom]
  claim diagrams.is_strip_between(lines, result.parts, top, bottom)
  claim diagrams.line(result.parts, bottom) == kept

  var rest = List<Part>()
  for i, line in lines {
    invariant rest.size <= i
    invariant every at in 0..i {
      boxes = if top <= at < bottom { lines[at + 1] - 1 } else { lines[at] }
      diagrams.line(rest, at) == if at == bottom { kept } else { boxes }
    }

    left = if top <= i < bottom { lines[i + 1] - 1 } else if i == bottom { kept } else { line }
    if left > 0 { rest.push(left) }
  }

  Partition { parts: rest }
}
