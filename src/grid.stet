// A square of integers that's meant to be a character table, but hasn't been checked.
import big { Integer }
import ./formulas
import ./partition { Degree, Partition }

// The partitions index both the rows and the columns. The last is the class of the identity.
pub data Grid { degree: Degree, partitions: List<Partition>, rows: List<List<Integer>> }
  where is_square(rows, partitions.size), ends_with_identity(partitions)

fn is_square(rows: [List<Integer>], size: Size) -> Bool {
  rows.size == size and rows.all(row => row.size == size)
}

fn ends_with_identity(partitions: [Partition]) -> Bool {
  partitions.last() is some(last) and last.is_identity()
}

pub fn Grid.from_columns(
  degree: Degree,
  take partitions: List<Partition>,
  take columns: List<List<Integer>>,
) -> Grid {
  proved require columns.size == partitions.size
  proved require every column in columns { column.size == partitions.size }
  claim result.degree == degree and result.partitions == old partitions
  claim every row in 0..result.rows.size {
    every column in 0..result.rows.size { result.rows[row][column] == (old columns)[column][row] }
  }

  var rows = List.filled(partitions.size, List<Integer>())
  for done, column in take columns {
    invariant every at in 0..rows.size {
      rows[at].size == done and every i in 0..done { rows[at][i] == (old columns)[i][at] }
    }

    for row, entry in take column {
      invariant every at in 0..rows.size {
        rows[at].size == if at < row { done + 1 } else { done }
      }

      rows[row].push(entry)
    }
  }

  Grid { degree, partitions, rows }
}

pub fn Grid.class_sizes(self) -> List<Integer> {
  claim result.size == @partitions.size
  claim every column, cycles in @partitions { result[column] == formulas.class_size(cycles) }

  @partitions.map(cycles => formulas.class_size(cycles))
}

// A row's dimension is its value on the identity.
pub fn Grid.dimension(self, row: Size) -> read Integer {
  claim any column, cycles in @partitions {
    cycles.parts.all(length => length == 1) and result == @rows[row][column]
  }

  @rows[row][@partitions.size - 1]
}
