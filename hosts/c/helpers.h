// What the tests and the timings share. model.c stands alone, so that it can be copied.
#pragma once
#include <stdio.h>
#include <stdlib.h>
#include <time.h>
#include "air.h"

#define EXPECT(condition) \
  do { if (!(condition)) { fprintf(stderr, "%s:%d: failed: %s\n", __FILE__, __LINE__, #condition); exit(1); } } while (0)

static inline double seconds(void) {
  struct timespec now;
  clock_gettime(CLOCK_MONOTONIC, &now);
  return now.tv_sec + now.tv_nsec * 1e-9;
}

static inline double *doubles(size_t count) {
  double *numbers = malloc(count * sizeof *numbers);
  EXPECT(numbers);
  return numbers;
}

static inline air_PlacedLayering apart(air_Layering layering) {
  air_Place place = {air_Place_apart, .apart = layering.thickness};
  return (air_PlacedLayering){place, layering.layers, layering.column_stride, layering.layer_stride};
}

// Calls air_remap if there are no families, and otherwise air_remap_families with the same grid.
static inline air_RefusalListOrBadLayout remap(air_Layering before, air_Layering after, air_MutableF64Slice values,
                                               air_Layout layout, air_FamilySlice families) {
  if (!families.size) return air_remap(&before, &after, values, &layout);
  air_Grid grid = {.before = apart(before), .after = apart(after), .layout = layout};
  return air_remap_families(&grid, families, values);
}

// It also frees the list.
static inline void expect_none_listed(air_RefusalListOrBadLayout result) {
  EXPECT(result.kind == air_RefusalListOrBadLayout_ok && result.ok.size == 0);
  air_drop_RefusalList(&result.ok);
}

static inline void expect_failure(air_RefusalListOrBadLayout result, air_BadLayout fault) {
  EXPECT(result.kind == air_RefusalListOrBadLayout_failed && result.failed == fault);
}

// A heap that runs out once it has made the allocations that are `allowed`.
typedef struct { air_Heap heap; long allowed, made; } Ration;

static inline void *allocate_while_allowed(void *context, size_t size) {
  Ration *ration = context;
  return ration->made++ < ration->allowed ? malloc(size) : NULL;
}

static inline void release(void *context, void *block) { (void)context, free(block); }

static inline void allow(Ration *ration, long allocations) {
  *ration = (Ration){{.allocate = allocate_while_allowed, .release = release, .context = ration}, .allowed = allocations};
}

// Lets memory run out at each of a call's allocations in turn, until it returns. `is_unchanged` has to hold
// each time that it doesn't. Its list is then in the ration's heap, so free that.
#define FAIL_EACH_ALLOCATION(ration, call, is_unchanged)          \
  for (allow(ration, 0);; allow(ration, (ration)->allowed + 1)) { \
    air_TryStatus status = air_TRY(&(ration)->heap, call);        \
    if (status == air_RETURNED) break;                            \
    EXPECT(status == air_OUT_OF_MEMORY && (is_unchanged));        \
    air_free_heap(&(ration)->heap);                               \
  }
