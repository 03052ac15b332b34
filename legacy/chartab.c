#include "chartab.h"

int chartab_next(short *parts, int length) {
  int spare = 0;
  short largest;

  while (length > 0 && parts[length - 1] == 1) {
    length--;
    spare++;
  }
  if (length == 0) return 0;

  /* Take a box from the last part above 1, and deal it out with the 1s in parts of that size. */
  largest = --parts[length - 1];
  for (spare++; spare > largest; spare -= largest) parts[length++] = largest;
  parts[length++] = (short)spare;
  return length;
}
