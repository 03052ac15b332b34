// What a border strip is, for claims to refer to. None of this is built into the program.
//
// A strip is given by two diagrams. Its boxes are those that `shape` has and `rest` doesn't.

// The number of boxes in one line. There are none below the diagram.
pub spec fn line(shape: [Int], at: Int) -> Int {
  if 0 <= at < shape.size { shape[at] } else { 0 }
}

pub spec fn is_strip(shape: [Int], rest: [Int]) -> Bool {
  any top in 0..shape.size {
    any bottom in top..shape.size { is_strip_between(shape, rest, top, bottom) }
  }
}

// The lines from `top` to `bottom` lose boxes, and the others stay as they are. What one line loses
// shares exactly one column with what the next loses: with none the strip would fall apart, and
// with two it would have a 2 by 2 square.
pub spec fn is_strip_between(shape: [Int], rest: [Int], top: Int, bottom: Int) -> Bool {
  0 <= top <= bottom < shape.size
    and rest.size <= shape.size
    and (every at in 0..shape.size {
      if top <= at <= bottom { line(rest, at) < shape[at] } else { line(rest, at) == shape[at] }
    })
    and every at in top..bottom { shape[at + 1] - line(rest, at) == 1 }
}

// The number of lines that lose boxes, less one.
pub spec fn height(shape: [Int], rest: [Int]) -> Int {
  range_list(0, shape.size).count(at => line(rest, at) < line(shape, at)) - 1
}

// A strip's lines give its height, and with what's kept of its bottom line, its length.
pub proof fn measure(shape: [Int], rest: [Int], top: Int, bottom: Int) {
  require is_strip_between(shape, rest, top, bottom)
  claim height(shape, rest) == bottom - top
  claim shape.sum() - rest.sum() == shape[top] + (bottom - top) - line(rest, bottom)

  measure_above(shape, rest, top, bottom, shape.size)
}

proof fn measure_above(shape: [Int], rest: [Int], top: Int, bottom: Int, end: Int) {
  require is_strip_between(shape, rest, top, bottom), 0 <= end <= shape.size
  claim range_list(0, end).count(at => line(rest, at) < line(shape, at))
    == max(min(end, bottom + 1) - top, 0)
  claim shape[..end].sum() - rest[..min(end, rest.size)].sum()
    == if end <= top {
      0
    } else if end <= bottom {
      shape[top] + (end - top) - shape[end]
    } else {
      shape[top] + (bottom - top) - line(rest, bottom)
    }

  if end > 0 { measure_above(shape, rest, top, bottom, end - 1) }
}

// A strip has at least one box in each of its lines.
pub proof fn is_longer_than_high(shape: [Int], rest: [Int], top: Int, bottom: Int) {
  require is_strip_between(shape, rest, top, bottom)
  claim shape.sum() - rest.sum() > bottom - top

  measure(shape, rest, top, bottom)
  prove every at in top..=bottom { shape[at] <= shape[top] }
}

// Only one strip of each length runs between two given lines.
pub proof fn lines_fix_the_strip(shape: [Int], a: [Int], b: [Int], top: Int, bottom: Int) {
  require is_strip_between(shape, a, top, bottom), is_strip_between(shape, b, top, bottom)
  require a.sum() == b.sum(), (every part in a { part > 0 }), every part in b { part > 0 }
  claim a == b

  measure(shape, a, top, bottom)
  measure(shape, b, top, bottom)
  prove line(a, b.size) == 0 and line(b, a.size) == 0
}
