# Notes

## Open questions
None.

## Rules that must always hold
1. Every value that I'm shown as exact is the true one, however large it is.
2. Each row's dimension is the one that the hook length formula gives.
3. I'm never shown a table, a row, a column or a multiplicity that fails its checks. For a table,
   those include the exact orthogonality of its rows.
4. Every multiplicity in a decomposed product is a nonnegative whole number, and the rows taken that
   many times add up to the product.
5. A listing has every partition of the number, once each.
6. An overflow report names every entry that the old module gets wrong, and no other.
7. Every value or multiplicity that I look up is exactly the one in the whole table or the whole
   decomposition, even where that's too large to make.
8. Each value that I give is used exactly, on the class at its place in the listing, so giving a
   row's own values prints the same as naming that row.
9. When a product is refused for my values, the row that's named is the first whose multiplicity is
   fractional or negative.
10. A wrong command line prints nothing on standard output, and exits with 2.

## Other rules
- The one partition of 0 is written `0`.
- `partitions` prints as it goes. If the C listing turns out to be wrong, it stops with exit code 1,
  after the lines that it has printed.
- `check` counts each pair of rows once, and includes each row with itself.
- An overflow is an entry whose final value is wrong. A sum that wraps and then wraps back isn't one.
  A wrong entry that wrapping doesn't account for is listed as `unexplained`.
- The number of wraps is a net count, and is negative for a value that ran off the bottom.
- Only the whole product has to be a character. A list of `--values` needn't be one by itself.
- A value may have leading zeros, and `-0` is 0. A `+` makes the list malformed.
- A list of the wrong length exits with 2 even if its table would be refused for its size.
- With `--values`, a fault in the rows is reported with a reminder that `--values` takes commas and
  no spaces. If a list is malformed as well, that's only reported once the rows are right.
- `multiplicity` prints 0 for a row that `product` leaves out.
- If `multiplicity` has too few arguments, or its second isn't `in`, the message gives its form,
  even if a partition is malformed too. An unknown option is reported before either.
- A lookup that fails a check prints nothing, says which check it was, and exits with 1.
