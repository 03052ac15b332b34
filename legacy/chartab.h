/* The workshop's old module for the character tables of symmetric groups.
 *
 * A partition is an array of positive parts, from the largest to the smallest, and a length. The
 * partitions of n are listed in reverse dictionary order, from {n} to {1, 1, ..., 1}.
 */
#ifndef CHARTAB_H
#define CHARTAB_H

/* Changes a partition of n into the next one in the listing, and returns its length. Returns 0,
 * and changes nothing, if it was the last. The array needs room for n parts. */
int chartab_next(short *parts, int length);

/* Calculates the value of each partition of n, in the listing's order, on the class with these
 * cycles. The sums are kept in shorts, which wrap without warning.
 *
 * Returns an array for the caller to free, and sets *count to its length. Returns NULL if there
 * isn't room to calculate it. */
short *chartab_column(const short *cycles, int length, long *count);

#endif
