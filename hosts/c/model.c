// A toy model. Its layers drift for a while, and are then put back on the standard levels.
#include <fenv.h>
#include <stdio.h>
#include "air.h"

enum { COLUMNS = 3, LAYERS = 6 };
enum { HEAT, MOISTURE, DUST, SALT, SOOT, QUANTITIES };  // The last three are shares of the aerosol.

static const double standard[LAYERS] = {5000, 10000, 20000, 30000, 25000, 10000};  // In pascals.
static double drifted[COLUMNS][LAYERS];
static double state[QUANTITIES][COLUMNS][LAYERS];

static void start_column(int column) {
  static const double heat[LAYERS] = {215, 220, 240, 265, 282, 290};
  static const double moisture[LAYERS] = {0, 0, 0.5, 3, 8, 12};
  static const double dust[LAYERS] = {0, 0.1, 0.3, 0.7, 0.8, 0.8}, salt[LAYERS] = {0.4, 0.5, 0.6, 0.2, 0.1, 0.1};
  for (int layer = 0; layer < LAYERS; layer++) {
    drifted[column][layer] = standard[layer];
    state[HEAT][column][layer] = heat[layer];
    state[MOISTURE][column][layer] = moisture[layer];
    state[DUST][column][layer] = dust[layer];
    state[SALT][column][layer] = salt[layer];
    state[SOOT][column][layer] = 1 - dust[layer] - salt[layer];
  }
}

// Moves each inner edge down, which stands in for the model's dynamics.
static void drift(int column, double pascals) {
  drifted[column][0] += pascals;
  drifted[column][LAYERS - 1] -= pascals;
}

static void print_moisture(const char *when, int column, const double *thickness) {
  double total = 0;
  printf("column %d %-6s", column, when);
  for (int layer = 0; layer < LAYERS; layer++) {
    printf(" %7.3f", state[MOISTURE][column][layer]);
    total += thickness[layer] * state[MOISTURE][column][layer];
  }
  printf("   total %.3f\n", total);
}

static void print_shares(int column) {
  printf("column %d shares", column);
  for (int layer = 0; layer < LAYERS; layer++) {
    printf(" %7.3f", state[DUST][column][layer] + state[SALT][column][layer] + state[SOOT][column][layer]);
  }
  printf("\n");
}

int main(void) {
  for (int column = 0; column < COLUMNS; column++) start_column(column);
  drift(0, 3000);
  drift(2, -2000);
  drifted[2][3] += 50;  // This is a bug in the dynamics: the column has gained air.
  print_moisture("before", 0, drifted[0]);

  air_Grid grid = {
    .before = {
      .thickness = {air_Place_apart, .apart = {&drifted[0][0], COLUMNS * LAYERS}},
      .layers = LAYERS, .column_stride = LAYERS, .layer_stride = 1,
    },
    .after = {
      .thickness = {air_Place_apart, .apart = {standard, LAYERS}},
      .layers = LAYERS, .column_stride = 0, .layer_stride = 1,
    },
    .layout = {
      .columns = COLUMNS, .quantities = QUANTITIES,
      .column_stride = LAYERS, .quantity_stride = COLUMNS * LAYERS, .layer_stride = 1,
    },
  };
  air_MutableF64Slice values = {&state[0][0][0], QUANTITIES * COLUMNS * LAYERS};

  // The shares are a family, so that they still add up to 1 afterward.
  air_Member shares[] = {{.quantity = DUST, .weight = 1}, {.quantity = SALT, .weight = 1}, {.quantity = SOOT, .weight = 1}};
  air_Family families[] = {{.members = {shares, 3}}};

  // A call can wipe the floating-point flags that the dynamics raised, so they're saved and put back.
  fenv_t saved;
  fegetenv(&saved);
  air_RefusalListOrBadLayout result = air_remap_families(&grid, (air_FamilySlice){families, 1}, values);
  fesetenv(&saved);
  if (result.kind == air_RefusalListOrBadLayout_failed) {
    fprintf(stderr, "bad layout: %d\n", result.failed);
    return 1;
  }

  print_moisture("after", 0, standard);
  print_shares(0);
  for (size_t i = 0; i < result.ok.size; i++) {
    air_Refusal refusal = result.ok.data[i];
    printf("column %d was left untouched: %s\n", (int)refusal.column,
           refusal.reason == air_Reason_totals_disagree ? "its totals disagree" : "it has a bad number");
  }
  air_drop_RefusalList(&result.ok);
}
