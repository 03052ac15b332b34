# Notes

## Open questions
- The spec doesn't say how wide the old module's "short integers" are. They're taken to be C's
  16-bit `short`, from -32,768 to 32,767.
- The spec says that a table is released only if its rows are orthogonal, but not what happens to
  products and overflow reports. They're taken to need a released table too.

## Rules that must always hold
1. Every value that I'm shown as exact is the true one, however large it is.
2. Each row's dimension is the one that the hook length formula gives.
3. I'm never shown a table whose rows fail the exact orthogonality check.
4. Every multiplicity in a decomposed product is a nonnegative whole number, and the rows taken that
   many times add up to the product.
5. A listing has every partition of the number, once each.
6. An overflow report names every entry that the old module gets wrong, and no other.
