// Answers the port in legacy.stet by calling the old module.
// files: legacy
// cc: -Ilegacy legacy/chartab.c
#include "chartab.h"
#include "stet.h"

static I16ListOrNone legacy_next_partition(I16Slice parts) {
  size_t boxes = 0;
  for (size_t i = 0; i < parts.size; i++) boxes += parts.data[i];

  short *next = stet_allocate(boxes * sizeof *next);
  for (size_t i = 0; i < parts.size; i++) next[i] = parts.data[i];

  int length = chartab_next(next, parts.size);
  return (I16ListOrNone){.is_some = length > 0, .value = {.data = next, .size = length}};
}
