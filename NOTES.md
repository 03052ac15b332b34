# Notes

## Open questions
- The spec doesn't say how wide the old module's "short integers" are. They're taken to be C's
  16-bit `short`, from -32,768 to 32,767.
- The spec says that a table is released only if its rows are orthogonal, but not what happens to
  products and overflow reports. They're taken to need a released table too. So even a product of
  two simple rows takes as long as their whole table, and is refused when that is.
- The spec sets no largest N, so whatever might fit in memory is started, with no warning. With
  24 GB that includes `table 36`, which would take hours and may then run out of memory. Should a
  doubtful size be refused instead, even though some of those would have fit?

## Rules that must always hold
1. Every value that I'm shown as exact is the true one, however large it is.
2. Each row's dimension is the one that the hook length formula gives.
3. I'm never shown a table whose rows fail the exact orthogonality check.
4. Every multiplicity in a decomposed product is a nonnegative whole number, and the rows taken that
   many times add up to the product.
5. A listing has every partition of the number, once each.
6. An overflow report names every entry that the old module gets wrong, and no other.

## Other rules
- N may be from 0 to 32,767, which is what the old listing's shorts hold. The one partition of 0 is
  written `0`.
- A command is refused at once if its tables clearly can't fit in memory. `overflows` holds two, so
  it's refused sooner. The last one or two sizes that are accepted may still run out of memory.
- The memory that counts is the machine's or its container's, unless STET_MEMORY gives another
  amount, as in `STET_MEMORY=32G`.
- `partitions` prints as it goes. If the C listing turns out to be wrong, it stops with exit code 1,
  after the lines that it has printed.
- Faults in the old table are findings, so `check` and `overflows` still exit with 0. `check` exits
  with 1 if the exact table fails.
- `check` counts each pair of rows once, and includes each row with itself.
- An overflow is an entry whose final value is wrong. A sum that wraps and then wraps back isn't one.
  A wrong entry that wrapping doesn't account for is listed as `unexplained`.
- The number of wraps is a net count, and is negative for a value that ran off the bottom.
- `product` takes one row or more, all of the same N, and leaves out rows whose multiplicity is 0.
