// Times one remap of a one-degree globe, on one thread, in each of the usual layouts.
// Usage: bench [QUANTITIES [COLUMNS [MEMBERS]]], where MEMBERS puts the quantities in families of that size.
#define _GNU_SOURCE
#include <math.h>
#include <stdio.h>
#include <stdlib.h>
#include "air.h"
#include "helpers.h"

enum { LAYERS = 72 };

// The standard layers thicken toward the ground, and each inner edge has drifted by up to a third of one.
static void fill_layers(double *standard, double *drifted, size_t columns) {
  for (int layer = 0; layer < LAYERS; layer++) standard[layer] = 10 + 40 * layer;
  for (size_t column = 0; column < columns; column++) {
    double above = 0;
    for (int layer = 0; layer < LAYERS; layer++) {
      double below = layer + 1 < LAYERS ? standard[layer] * (2 * drand48() - 1) / 3 : 0;
      drifted[column * LAYERS + layer] = standard[layer] + below - above;
      above = below;
    }
  }
}

int main(int argc, char **argv) {
  long quantities = argc > 1 ? atol(argv[1]) : 40, columns = argc > 2 ? atol(argv[2]) : 360 * 180;
  long size = argc > 3 ? atol(argv[3]) : 0;
  if (quantities < 1 || columns < 1 || size < 0) return fputs("Usage: bench [QUANTITIES [COLUMNS [MEMBERS]]]\n", stderr), 2;

  size_t count = columns * quantities * LAYERS;
  double standard[LAYERS], *drifted = doubles(columns * LAYERS), *values = doubles(count);
  fill_layers(standard, drifted, columns);
  air_Layering before = {{drifted, columns * LAYERS}, .layers = LAYERS, .column_stride = LAYERS, .layer_stride = 1};
  air_Layering after = {{standard, LAYERS}, .layers = LAYERS, .column_stride = 0, .layer_stride = 1};

  size_t family_count = size ? quantities / size : 0;
  air_Member *members = calloc(quantities, sizeof *members);
  air_Family *families = calloc(quantities, sizeof *families);
  if (!members || !families) return perror("bench"), 1;
  for (long i = 0; i < quantities; i++) members[i] = (air_Member){.quantity = i, .weight = 1};
  for (size_t i = 0; i < family_count; i++) families[i] = (air_Family){{members + i * size, size}};

  struct { const char *name; long column, quantity, layer; } orders[] = {
    {"[column][layer][quantity]", LAYERS * quantities, 1, quantities},
    {"[column][quantity][layer]", LAYERS * quantities, LAYERS, 1},
    {"[quantity][column][layer]", LAYERS, LAYERS * columns, 1},
    {"[quantity][layer][column]", 1, LAYERS * columns, columns},
  };
  for (size_t i = 0; i < sizeof orders / sizeof *orders; i++) {
    air_Layout layout = {
      .columns = columns, .quantities = quantities,
      .column_stride = orders[i].column, .quantity_stride = orders[i].quantity, .layer_stride = orders[i].layer,
    };
    air_MutableF64Slice all = {values, count};
    for (size_t at = 0; at < count; at++) values[at] = drand48();

    double best = INFINITY;
    for (int round = 0; round < 3; round++) {
      double start = seconds();
      air_RefusalListOrBadLayout result = remap(before, after, all, layout, (air_FamilySlice){families, family_count});
      best = fmin(best, seconds() - start);
      expect_none_listed(result);
    }
    printf("%s %7.3f s %6.2f ns a value\n", orders[i].name, best, best / count * 1e9);
  }
  free(drifted), free(values), free(members), free(families);
}
