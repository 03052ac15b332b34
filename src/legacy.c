// Answers the port in legacy.stet by calling the old module.
// files: legacy
// cc: -Ilegacy legacy/chartab.c
#include <stdlib.h>
#include "chartab.h"
#include "stet.h"

static I16ListOrNone legacy_next_partition(I16Slice parts) {
  size_t boxes = 0;
  for (size_t i = 0; i < parts.size; i++) boxes += parts.data[i];

  short *next = stet_allocate(boxes * sizeof *next);
  for (size_t i = 0; i < parts.size; i++) next[i] = parts.data[i];

  int length = chartab_next(next, parts.size);
  return (I16ListOrNone){.is_some = length > 0, .value = {.data = next, .size = length}};
}

static StetOutcome legacy_column(I16Slice cycles, StetOutcome ok(I16List result)) {
  long count;
  short *values = chartab_column(cycles.data, cycles.size, &count);
  if (!values) return stet_fail("the old module has no room for this table");

  I16List column = {0};
  stet_append(&column, values, count);
  free(values);
  return ok(column);
}
