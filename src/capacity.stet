// Refuses a table, a row or a column that can't fit in memory. They grow so quickly that a slip
// such as 60 for 16 would otherwise fill the machine before it failed.
import big { Nat }
import runtime
import ./listing
import ./partition { Degree }

// What a command holds at once. From 22 to 28, each entry was measured to take at least 72 bytes in
// one table and 119 in both. From 40 to 70, it took at least 347 in a row and 288 in a column,
// where each has a partition beside it. These figures are a little lower, so as not to refuse what
// would fit. There's an entry for each partition along each axis.
pub table Contents | axes: Size | least_bytes_per_entry: u64 | description: LogLine {
  one_table        | 2          | 64                         | "the table"
  both_tables      | 2          | 112                        | "the old and the exact table"
  row              | 1          | 320                        | "a row"
  column           | 1          | 256                        | "a column"
}

pub data TooLarge { degree: Degree, contents: Contents }

pub TooLarge is Shown {
  fn text(self) -> LogLine {
    "{@contents.description} of {@degree} wouldn't fit in this machine's memory"
  }
}

pub fn check_room(degree: Degree, contents: Contents) {
  if runtime.read(:memory_limit) is some(limit) and not could_fit(degree, contents, u64(limit)) {
    fail TooLarge { degree, contents }
  }
}

// It works up from the small tables, because even counting a huge one's rows is slow.
fn could_fit(degree: Degree, contents: Contents, bytes: u64) -> Bool {
  most_entries = Nat.from_u64(bytes / contents.least_bytes_per_entry)
  for size in 0..=degree {
    if listing.count(size).pow(contents.axes).compare(most_entries) > 0 { return false }
  }

  true
}
