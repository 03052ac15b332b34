// The table as the old module calculates it, wrapped values and all.
import big { Integer }
import ./capacity
import ./grid { Grid }
import ./legacy { Legacy }
import ./listing
import ./partition { Degree }

pub data WrongColumnSize {}

pub WrongColumnSize is Shown {
  fn text(self) -> LogLine { "the old module's columns don't match its listing" }
}

pub fn calculate(degree: Degree) -> Grid {
  capacity.check_room(degree)

  partitions = listing.list(degree)
  var columns = List<List<Integer>>()
  for cycles in partitions {
    shorts = Legacy.column(cycles.shorts())
    if shorts.size != partitions.size { fail WrongColumnSize {} }
    columns.push(shorts.map(short => Integer.from_int(short)))
  }

  Grid.from_columns(degree, partitions, columns)
}
