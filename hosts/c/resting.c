// Times columns at rest against columns that are moved, in every order of the axes. It fails if they take
// over twice as long.
#define _GNU_SOURCE
#include <math.h>
#include <stdio.h>
#include <stdlib.h>
#include "air.h"
#include "helpers.h"

// With a power of two, a column's values compete for the same few places in the cache.
enum { COLUMNS = 32768, QUANTITIES = 40, LAYERS = 72 };

// Every eighth quantity may be a tracer that's all in the top layer, and so has to be moved even at rest.
// Families have `members` each, unless that's 0.
typedef struct { const char *name; int64_t quantities, members; bool has_tracers; } Kind;

static void fill_tracers(double *values, air_Layout layout) {
  for (int64_t quantity = 0; quantity < layout.quantities; quantity += 8) {
    for (int64_t at = 0; at < COLUMNS * LAYERS; at++) {
      int64_t column = at / LAYERS, layer = at % LAYERS;
      values[column * layout.column_stride + quantity * layout.quantity_stride + layer * layout.layer_stride] = layer == 0;
    }
  }
}

// The new thicknesses are 1 and then 1400s, and the old ones begin with `first` and `second` instead.
static double time_call(Kind kind, double *values, air_Layout layout, double first, double second) {
  double drifted[LAYERS], standard[LAYERS];
  for (int layer = 0; layer < LAYERS; layer++) drifted[layer] = standard[layer] = layer ? 1400 : 1;
  drifted[0] = first, drifted[1] = second;
  air_Layering before = {{drifted, LAYERS}, .layers = LAYERS, .layer_stride = 1};
  air_Layering after = {{standard, LAYERS}, .layers = LAYERS, .layer_stride = 1};
  air_MutableF64Slice all = {values, COLUMNS * layout.quantities * LAYERS};
  air_Member members[QUANTITIES];
  air_Family families[QUANTITIES];
  size_t count = kind.members ? kind.quantities / kind.members : 0;
  for (int i = 0; i < QUANTITIES; i++) members[i] = (air_Member){.quantity = i, .weight = 1};
  for (size_t i = 0; i < count; i++) families[i] = (air_Family){{members + i * kind.members, kind.members}};
  if (kind.has_tracers) fill_tracers(values, layout);

  double start = seconds();
  air_RefusalListOrBadLayout result = remap(before, after, all, layout, (air_FamilySlice){families, count});
  double time = seconds() - start;
  expect_none_listed(result);
  return time;
}

// `order` has the axes' initials, from the outermost.
static air_Layout laid_out(const char *order, int64_t quantities) {
  air_Layout layout = {.columns = COLUMNS, .quantities = quantities};
  for (int64_t axis = 2, stride = 1; axis >= 0; axis--) {
    if (order[axis] == 'c') layout.column_stride = stride, stride *= COLUMNS;
    if (order[axis] == 'q') layout.quantity_stride = stride, stride *= quantities;
    if (order[axis] == 'l') layout.layer_stride = stride, stride *= LAYERS;
  }
  return layout;
}

int main(void) {
  double *values = doubles(COLUMNS * QUANTITIES * LAYERS), worst = 0;

  const char *orders[] = {"clq", "cql", "qcl", "lcq", "qlc", "lqc"};
  Kind kinds[] = {
    {"all stay", QUANTITIES, 0, false},
    {"some are moved", QUANTITIES, 0, true},
    {"one quantity", 1, 0, false},
    {"in pairs", QUANTITIES, 2, true},
    {"in one family", QUANTITIES, QUANTITIES, false},
  };
  for (size_t i = 0; i < 6 * sizeof kinds / sizeof *kinds; i++) {
    Kind kind = kinds[i / 6];
    air_Layout layout = laid_out(orders[i % 6], kind.quantities);
    for (long at = 0; at < COLUMNS * layout.quantities * LAYERS; at++) values[at] = drand48();

    double resting = INFINITY, moved = INFINITY;
    for (int round = 0; round < 3; round++) {
      resting = fmin(resting, time_call(kind, values, layout, 1 + 1e-11, 1400));
      moved = fmin(moved, time_call(kind, values, layout, 1.1, 1399.9));
    }
    printf("%s, %s: %.3f s at rest, %.3f s moved, %.1f times\n", kind.name, orders[i % 6], resting, moved, resting / moved);
    worst = fmax(worst, resting / moved);
  }
  free(values);
  return worst > 2;
}
