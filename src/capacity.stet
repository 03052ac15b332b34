// Refuses a table that can't fit in memory. Tables grow so quickly that a slip such as 60 for 16
// would otherwise fill the machine before it failed.
import big { Nat }
import runtime
import ./listing
import ./partition { Degree }

// An entry takes more than this, with its copy for the orthogonality check, so nothing is refused
// that would have fit.
const least_bytes_per_entry = 40

pub data TooLarge { degree: Degree }

pub TooLarge is Shown {
  fn text(self) -> LogLine {
    "the table of {@degree} wouldn't fit in this machine's memory"
  }
}

pub fn check_room(degree: Degree) {
  if runtime.read(:memory_limit) is some(limit) and not could_fit(degree, u64(limit)) {
    fail TooLarge { degree }
  }
}

// It works up from the small tables, because even counting a huge one's rows is slow.
fn could_fit(degree: Degree, bytes: u64) -> Bool {
  most_entries = Nat.from_u64(bytes / least_bytes_per_entry)
  for size in 0..=degree {
    if listing.count(size).pow(2).compare(most_entries) > 0 { return false }
  }

  true
}
