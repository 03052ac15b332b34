// The table as the old module calculates it, wrapped values and all.
import big { Integer }
import ./capacity
import ./grid { Grid }
import ./legacy { Legacy }
import ./listing
import ./partition { Degree }

pub data WrongColumnSize {}

pub WrongColumnSize is Shown {
  fn text(self) -> LogLine { "the old module's columns don't match its listing" }
}

pub fn calculate(degree: Degree) -> Grid {
  claim if succeeds {
    result.degree == degree and listing.is_listing(result.partitions, degree)
  }

  // Each column is just what the old module answered for that class.
  claim if succeeds {
    every column, cycles in result.partitions {
      any Legacy.column(asked) returned answer {
        asked == cycles.shorts()
          and answer.size == result.rows.size
          and every row in 0..answer.size { result.rows[row][column].value() == answer[row] }
      }
    }
  }

  capacity.check_room(degree, :one_table)

  partitions = listing.list(degree)
  var columns = List<List<Integer>>()
  for done, cycles in partitions {
    invariant columns.size == done and every column in columns { column.size == partitions.size }
    invariant every i, column in columns {
      any Legacy.column(asked) returned answer {
        asked == partitions[i].shorts()
          and answer.size == column.size
          and every row in 0..answer.size { column[row].value() == answer[row] }
      }
    }

    shorts = Legacy.column(cycles.shorts())
    if shorts.size != partitions.size { fail WrongColumnSize {} }
    columns.push(shorts.map(short => Integer.from_int(short)))
  }

  Grid.from_columns(degree, partitions, columns)
}
