// Border strips: connected runs of boxes along a diagram's edge, with no 2 by 2 square in them,
// whose removal leaves another diagram.
import ./partition { Part, Partition }

// `height` is the number of lines that the strip was in, less one.
pub data Removal { rest: Partition, height: Size }

// Returns every way to remove a strip of `length` boxes.
pub fn removals(shape: Partition, length: Part) -> List<Removal> {
  lines = shape.parts
  var found = List<Removal>()
  for top in 0..lines.size {
    for bottom in top..lines.size {
      // A strip between these lines takes all of the edge above its bottom line, which fixes how
      // much of that line is kept. It has to take a box there, and not undercut the next line.
      kept = lines[top] + (bottom - top) - length
      next_line = if bottom + 1 < lines.size { lines[bottom + 1] } else { 0 }
      if next_line <= kept < lines[bottom] {
        found.push(Removal { rest: without_strip(lines, top, bottom, kept), height: bottom - top })
      }
    }
  }

  found
}

fn without_strip(lines: [Part], top: Size, bottom: Size, kept: Int) -> Partition {
  var rest = List<Part>()
  for i, line in lines {
    left = if top <= i < bottom { lines[i + 1] - 1 } else if i == bottom { kept } else { line }
    if left > 0 { rest.push(left) }
  }

  Partition { parts: rest }
}
