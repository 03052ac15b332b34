# Reviews

## 2027-01-07, of 567f4fd

No wrong number was found. There are two small bugs: one of speed, and one in a message.

### What was tried
- The built program agreed with a new model in Python, which moves beads on an abacus:
  - `partitions`, `table` and `overflows` from 0 to 18, and `check` to 16.
  - About 800 products, with up to three lists of `--values` among the rows. The values were near
    2^31, 2^63, 2^64, 2^127, 2^128 and 10^400, of both signs. Just the products that aren't
    characters were refused. `multiplicity` was tried on those with no list.
  - Rows and columns up to 31, and 300 single values from 20 to 64.
- About 90 odd command lines, with empty, signed, huge, repeated and misplaced arguments.
- Wide, tall, hooked and square rows in `value`, up to 32,767, a product of 1,000 rows, lookups at
  40 and 52, and the edges of the refusals for memory.
- A full or closed output, a missing `.foreign` folder, a link to the program, a path with a space,
  one core, and 20 runs at once.

### Bugs
1. **`value` takes minutes on a thin row that's tall.** The ticket for lookups asks that it be
   "quick for a thin row", and README.md only warns of rows that aren't thin. A row and its
   transpose have the same values up to sign, so two columns should take seconds, as two lines do.
   The answers are right, and it takes an N in the thousands. These shared four cores with up to
   three other runs.

   | Input | Right answer | Took | Its transpose took |
   |-|-|-|-|
   | `value 2^2000 1^4000` | C(4000, 2000) / 2001 | 53 s | 0.9 s |
   | `value 2^4000 1^8000` | C(8000, 4000) / 4001 | 400 s | 2.9 s |
   | `value 2^3000 2,1^5998` | minus that of `3000,3000` | 122 s | 1.5 s |
   | `value 3^500 1^1500` | that of `500^3` | 237 s | 15 s |
   | `value 3000,1^3000 1^6000` | C(5999, 3000) | 266 s | not tried |

2. **A list typed with spaces is blamed on the rows.** The ticket says that for a list that's
   malformed or too short, "the message names `--values`". Both of these rightly print nothing and
   exit with 2, but neither message names it, and the one row that was meant is fine.
   - `product 4 --values 0 0 2 2 6` says `ROW: needs partitions of the same number`.
   - `product 4 --values 0,0,2 2,6` says `ROW must be a partition of at most 32767, ...`.

### For the owner to decide
- **Values that aren't a character get no answer.** This is the open question in NOTES.md.
  `product 3 --values 0,2,0` is row `3` less row `1^3`, but exits with 1, and says only that "a
  multiplicity is negative". The message names no row, so after a miscount, or with the identity
  first as in `product 4 --values 6,2,2,0,0`, the inner products still have to be done on paper.
- **A size that won't fit can be started,** as NOTES.md says and an earlier ticket settled. With
  `STET_MEMORY=240M`, `table 25` was started and used 265 MB. With 24 GB, `table 36` is started with
  no warning. By README.md's figures it would need over 30 GB. It was stopped after a second.

## 2027-01-07, a second look, of 1289ca9

No wrong number was found. There's one small bug of speed, which widens the first one above. The
code hasn't changed since that review, so its bugs and its questions for the owner still stand.

### What was tried
- Larger sizes than before, against new models in C++ and Python. All of these agreed:
  - Every line of `table`, `overflows` and `check` from 17 to 26, with the old module's counts,
    first faults and wraps.
  - 300 lines each of rows at 45 and 60, and of columns at 52 and 60.
  - 200 values of thin rows, with N around 128 and 256 and up to 32,767.
  - 40 multiplicities from 33 to 42, against the rule for moving one box.
- About 4,900 spellings of a partition, most of them malformed, against a separate reader. They had
  other scripts' digits, line ends, and numbers just past 2^16, 2^32, 2^64 and 2^128.
- The program's own output as its input: each row of 0, 1, 7 and 12, given back as `--values`.
- Times, which were in line with README.md: slow rows and columns at 52. Also `partitions 70`, a
  thin row and a column of 70, and a 1,000th power at 40, which each took under 30 seconds.
- Trouble during a run: four signals, a minute's pause, a stalled reader on a nonblocking pipe, the
  C code's process killed, and the program replaced. Also its library cut short, closed standard
  streams, an empty environment, small limits on files and the stack, and odd values of STET_MEMORY
  and STET_CORES. Each run gave the right answer or a failing exit code.

### Bugs
1. **`value` takes over a minute on the identity for wide rows too.** Transposing a tall row won't
   be enough to mend the first bug above. The ticket for lookups asks that a thin row be quick, and
   here even a row of two lines isn't. The right answer is the hook length formula's dimension,
   which Python gave in 0.2 seconds or less. The program's answers were right, and it takes an N
   well past the 60 that the ticket promises for every row. These shared four cores with other runs.

   | Input | Right answer | Took |
   |-|-|-|
   | `value 16383,16383 1^32766` | C(32766, 16383) / 16384 | 113 s |
   | `value 1000^3 1^3000` | 1,420 digits, from 1268652054 | 83 s |
   | `value 250^4 1^1000` | 585 digits, from 1739951405 | 87 s |
   | `value 100^5 1^500` | 327 digits, from 4073699129 | 72 s |

### For the owner to decide
- **`value` can fill the memory with no warning,** as README.md and NOTES.md say, and as the ticket
  for lookups allows. `value 100^100 100^100` had taken 9.5 GB when it was stopped after 40 seconds.
- **Two odd failures exit with 101,** which README.md gives only for a crash of the C code. Both
  come from Stet's runtime, and neither gives a wrong answer.
  - `--help > /dev/full` does, where a command that can't print exits with 1.
  - Under `ulimit -f 100`, `table 2` panics, and blames "too many open files". It works under
    `ulimit -f 1000`.
