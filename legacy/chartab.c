#include "chartab.h"

#include <stdlib.h>

int chartab_next(short *parts, int length) {
  int spare = 0;
  short largest;

  while (length > 0 && parts[length - 1] == 1) {
    length--;
    spare++;
  }
  if (length == 0) return 0;

  /* Take a box from the last part above 1, and deal it out with the 1s in parts of that size. */
  largest = --parts[length - 1];
  for (spare++; spare > largest; spare -= largest) parts[length++] = largest;
  parts[length++] = (short)spare;
  return length;
}

/* The size of the work arrays. A table for this n has more entries than any memory could hold. */
#define MAX_N 100

struct memo {
  short value;
  char is_known;
};

struct work {
  long counts[MAX_N + 1][MAX_N + 1]; /* [n][k] counts the partitions of n with no part above k. */
  long starts[MAX_N + 2];            /* Where the partitions of each number start in memos. */
  struct memo *memos;
};

static void count_partitions(struct work *work, int max_n) {
  int n, k;

  work->starts[0] = 0;
  for (n = 0; n <= max_n; n++) {
    work->counts[n][0] = n == 0;
    for (k = 1; k <= max_n; k++)
      work->counts[n][k] = work->counts[n][k - 1] + (k <= n ? work->counts[n - k][k] : 0);
    work->starts[n + 1] = work->starts[n] + work->counts[n][n];
  }
}

/* Returns the number of partitions of n that are listed before this one. */
static long position(const struct work *work, const short *parts, int length, int n) {
  long before = 0;
  int i, largest = n;

  for (i = 0; i < length; i++) {
    before += work->counts[n][largest] - work->counts[n][parts[i]];
    largest = parts[i];
    n -= parts[i];
  }
  return before;
}

/* The Murnaghan-Nakayama rule, on an abacus. Each part i has a bead at parts[i] + length - 1 - i.
 * Removing a strip of k boxes moves a bead down k places to a gap, and the sign changes for each
 * bead that it passes. */
static short entry(struct work *work, const short *parts, int length, int n, const short *cycles) {
  struct memo *memo = &work->memos[work->starts[n] + position(work, parts, length, n)];
  short rest[MAX_N], sum = 0, term;
  int moved, i, rest_length;

  if (n == 0) return 1;
  if (memo->is_known) return memo->value;

  for (moved = 0; moved < length; moved++) {
    int target = parts[moved] + length - 1 - moved - cycles[0], passed = 0;

    if (target < 0) break;
    for (i = 0; i < length; i++) rest[i] = parts[i];
    for (i = moved + 1; i < length && parts[i] + length - 1 - i > target; i++) {
      rest[i - 1] = parts[i] - 1;
      passed++;
    }
    if (i < length && parts[i] + length - 1 - i == target) continue;

    rest[i - 1] = target - (length - i);
    for (rest_length = length; rest_length > 0 && rest[rest_length - 1] == 0;) rest_length--;
    term = entry(work, rest, rest_length, n - cycles[0], cycles + 1);
    sum = (short)(passed % 2 ? sum - term : sum + term);
  }

  memo->value = sum;
  memo->is_known = 1;
  return sum;
}

short *chartab_column(const short *cycles, int length, long *count) {
  struct work work;
  short parts[MAX_N], *values;
  long n = 0, row;
  int i, part_count;

  for (i = 0; i < length; i++) n += cycles[i];
  if (n > MAX_N) return NULL;

  count_partitions(&work, n);
  *count = work.counts[n][n];
  work.memos = calloc(work.starts[n + 1], sizeof *work.memos);
  values = work.memos ? malloc(*count * sizeof *values) : NULL;

  parts[0] = n;
  part_count = n > 0;
  for (row = 0; values && row < *count; row++) {
    values[row] = entry(&work, parts, part_count, n, cycles);
    part_count = chartab_next(parts, part_count);
  }

  free(work.memos);
  return values;
}
