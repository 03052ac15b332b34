/* The workshop's old module for the character tables of symmetric groups.
 *
 * A partition is an array of positive parts, from the largest to the smallest, and a length. The
 * partitions of n are listed in reverse dictionary order, from {n} to {1, 1, ..., 1}.
 */
#ifndef CHARTAB_H
#define CHARTAB_H

/* Changes a partition of n into the next one in the listing, and returns its length. Returns 0,
 * and changes nothing, if it was the last. The array needs room for n parts. */
int chartab_next(short *parts, int length);

#endif
