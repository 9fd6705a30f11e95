// Tests what only a C caller can show: real vector code, threads, floating-point modes and sizes.
#define _GNU_SOURCE
#include <fenv.h>
#include <float.h>
#include <math.h>
#include <pthread.h>
#include <stdio.h>
#include <stdlib.h>
#include <string.h>
#include "air.h"
#include "helpers.h"

// Its thicknesses are [column][layer]. Its values are [column][quantity][layer], or
// [quantity][layer][column] if they're interleaved.
typedef struct {
  size_t columns, quantities, layers;
  bool is_interleaved;
  double *before, *after, *start, *values;
  air_FamilySlice families;
} Grid;

static size_t value_count(const Grid *grid) { return grid->columns * grid->quantities * grid->layers; }

static void fill_thickness(double *thickness, size_t layers) {
  long double total = 0;
  for (size_t i = 0; i < layers; i++) total += thickness[i] = pow(10, -4 * drand48());
  for (size_t i = 0; i < layers; i++) thickness[i] *= 1e5 / total;
}

static bool is_spoiled(size_t column) { return column % 97 == 5; }
static bool is_still(size_t column) { return column % 97 == 6; }

static Grid new_grid(size_t columns, size_t quantities, size_t layers) {
  Grid grid = {.columns = columns, .quantities = quantities, .layers = layers};
  grid.before = doubles(columns * layers);
  grid.after = doubles(columns * layers);
  grid.start = doubles(value_count(&grid));
  grid.values = doubles(value_count(&grid));
  for (size_t column = 0; column < columns; column++) {
    double *before = grid.before + column * layers, *after = grid.after + column * layers;
    fill_thickness(before, layers);
    fill_thickness(after, layers);
    if (is_still(column)) memcpy(after, before, layers * sizeof *after);
    if (is_spoiled(column)) after[0] += 1e-6;
  }

  // The quantities take turns to be a wind, a temperature, a patchy tracer and a subnormal one.
  for (size_t i = 0; i < value_count(&grid); i++) {
    double x = drand48();
    double kinds[] = {40 * x - 20, 200 + 100 * x, x < 0.9 ? 0 : x, 1e-310 * x};
    grid.start[i] = grid.values[i] = kinds[i / layers % quantities % 4];
  }
  return grid;
}

// Deals the quantities out to `count` families in turn, with weights of either sign. Free it with free_families.
static air_FamilySlice new_families(size_t quantities, size_t count) {
  air_Family *families = calloc(count + 1, sizeof *families);
  EXPECT(families);
  for (size_t i = 0; i < count; i++) {
    air_Member *members = calloc(quantities, sizeof *members);
    EXPECT(families[i].members.data = members);
    for (size_t quantity = i; quantity < quantities; quantity += count) {
      members[families[i].members.size++] = (air_Member){quantity, (lrand48() % 3 ? 1 : -1) * (0.5 + drand48())};
    }
  }
  return (air_FamilySlice){families, count};
}

static void free_families(air_FamilySlice families) {
  for (size_t i = 0; i < families.size; i++) free((void *)families.data[i].members.data);
  free((void *)families.data);
}

static void free_grid(Grid *grid) {
  free(grid->before), free(grid->after), free(grid->start), free(grid->values);
  free_families(grid->families);
}

// Remaps `count` columns from `first`, and expects just the spoiled ones to be listed.
static void remap_columns(const Grid *grid, size_t first, size_t count) {
  size_t layers = grid->layers, width = grid->quantities * layers;
  air_Layering before = {
    .thickness = {grid->before + first * layers, count * layers},
    .layers = layers, .column_stride = layers, .layer_stride = 1,
  };
  air_Layering after = before;
  after.thickness.data = grid->after + first * layers;
  air_Layout layout = {
    .columns = count, .quantities = grid->quantities,
    .column_stride = width, .quantity_stride = layers, .layer_stride = 1,
  };
  air_MutableF64Slice values = {grid->values + first * width, count * width};
  if (grid->is_interleaved) {
    layout.column_stride = 1;
    layout.layer_stride = grid->columns;
    layout.quantity_stride = layers * grid->columns;
    values = (air_MutableF64Slice){grid->values + first, value_count(grid) - first};
  }
  air_RefusalListOrBadLayout result = remap(before, after, values, layout, grid->families);
  EXPECT(result.kind == air_RefusalListOrBadLayout_ok);

  size_t listed = 0;
  for (size_t column = 0; column < count; column++) {
    if (!is_spoiled(first + column)) continue;
    EXPECT(listed < result.ok.size);
    air_Refusal refusal = result.ok.data[listed++];
    EXPECT((size_t)refusal.column == column && refusal.reason == air_Reason_totals_disagree);
  }
  EXPECT(listed == result.ok.size);
  air_drop_RefusalList(&result.ok);
}

// Expects one quantity to keep its range, and its total within the bound that README.md states.
static void expect_conserved(size_t layers, const double *before, const double *after,
                             const double *start, const double *end, double tolerance) {
  long double air = 0, old_total = 0, new_total = 0;
  double low = start[0], high = start[0], thickest = 0;
  for (size_t i = 0; i < layers; i++) {
    air += before[i];
    old_total += (long double)before[i] * start[i];
    new_total += (long double)after[i] * end[i];
    low = fmin(low, start[i]), high = fmax(high, start[i]), thickest = fmax(thickest, after[i]);
  }
  for (size_t i = 0; i < layers; i++) EXPECT(low <= end[i] && end[i] <= high);

  long double largest = fmax(-low, high), scale = largest;
  if (low >= 0 || high <= 0) scale = fminl(scale, fabsl(old_total) / thickest);
  double fraction = 16 * 2 * layers * DBL_EPSILON + 2 * tolerance;
  EXPECT(fabsl(new_total - old_total) <= air * (fraction * scale + 1e-300 * (1 + largest)));
}

static long double sum_of(air_MemberSlice members, const double *column, size_t layers, size_t layer) {
  long double sum = 0;
  for (size_t i = 0; i < members.size; i++) {
    sum += (long double)members.data[i].weight * column[members.data[i].quantity * layers + layer];
  }
  return sum;
}

// Expects a family's sum to keep its range in one column, within the bound that README.md states.
static void expect_consistent(air_MemberSlice members, size_t layers, const double *start, const double *end) {
  long double low = INFINITY, high = -INFINITY, bound = 0;
  for (size_t layer = 0; layer < layers; layer++) {
    long double sum = sum_of(members, start, layers, layer);
    low = fminl(low, sum), high = fmaxl(high, sum);
  }
  for (size_t i = 0; i < members.size; i++) {
    double largest = 0;
    for (size_t layer = 0; layer < layers; layer++) largest = fmax(largest, fabs(start[members.data[i].quantity * layers + layer]));
    bound += fabsl(members.data[i].weight) * (16.0L * (2 * layers + members.size) * DBL_EPSILON * largest + 1e-310);
  }
  for (size_t layer = 0; layer < layers; layer++) {
    long double sum = sum_of(members, end, layers, layer);
    EXPECT(low - bound <= sum && sum <= high + bound);
  }
}

// Changes a family's first member so that the sum is 1, since a wide range would hide a fault.
static void make_sum_constant(Grid *grid, air_MemberSlice members) {
  air_MemberSlice others = {members.data + 1, members.size - 1};
  for (size_t column = 0; column < grid->columns; column++) {
    double *start = grid->start + column * grid->quantities * grid->layers;
    for (size_t layer = 0; layer < grid->layers; layer++) {
      start[members.data[0].quantity * grid->layers + layer] = (1 - sum_of(others, start, grid->layers, layer)) / members.data[0].weight;
    }
  }
  memcpy(grid->values, grid->start, value_count(grid) * sizeof(double));
}

static void test_rules(size_t columns, size_t quantities, size_t layers, size_t families) {
  Grid grid = new_grid(columns, quantities, layers);
  grid.families = new_families(quantities, families);
  for (size_t i = 0; i < families; i += 2) make_sum_constant(&grid, grid.families.data[i].members);
  remap_columns(&grid, 0, columns);
  for (size_t line = 0; line < columns * quantities; line++) {
    size_t column = line / quantities;
    const double *start = grid.start + line * layers, *end = grid.values + line * layers;
    if (is_spoiled(column) || is_still(column)) EXPECT(!memcmp(start, end, layers * sizeof *end));
    else expect_conserved(layers, grid.before + column * layers, grid.after + column * layers, start, end, 0);
  }
  for (size_t i = 0; i < columns * families; i++) {
    size_t first = i / families * quantities * layers;
    expect_consistent(grid.families.data[i % families].members, layers, grid.start + first, grid.values + first);
  }
  free_grid(&grid);
}

// Each layer is off by up to 1.75 ε H, which is much of the thin ones. The first quantity is all in the top
// layer, which is thinner still, so it has to be moved. The others are spread out, and have to stay.
static void test_columns_at_rest(size_t columns, size_t quantities, size_t layers, size_t families) {
  Grid grid = new_grid(columns, quantities, layers);
  grid.families = new_families(quantities, families);
  for (size_t i = 0; i < columns * layers; i++) {
    if (i % layers == 0) grid.before[i] = 1e-13, grid.after[i] = 3e-13;
    else grid.after[i] = grid.before[i] + 1.75 * DBL_EPSILON * 1e5 * (2 * drand48() - 1);
    if (i % layers == 1 && is_spoiled(i / layers)) grid.after[i] += 1;
  }
  for (size_t i = 0; i < value_count(&grid); i++) {
    size_t quantity = i / layers % quantities, layer = i % layers;
    grid.start[i] = grid.values[i] = quantity == 0 ? 1e-30 * (layer == 0) : 200 + 100 * drand48();
  }

  remap_columns(&grid, 0, columns);
  for (size_t line = 0; line < columns * quantities; line++) {
    size_t column = line / quantities;
    const double *start = grid.start + line * layers, *end = grid.values + line * layers;
    EXPECT(!memcmp(start, end, layers * sizeof *end) == (is_spoiled(column) || line % quantities > 0));
    if (!is_spoiled(column)) expect_conserved(layers, grid.before + column * layers, grid.after + column * layers, start, end, 0);
  }
  free_grid(&grid);
}

// The old thicknesses are differences of hybrid pressures, and the new ones are worked out directly.
static void test_hybrid_levels_keep_their_bits(void) {
  enum { COLUMNS = 1000, LAYERS = 72 };
  double a[LAYERS + 1], b[LAYERS + 1];
  for (int edge = 0; edge <= LAYERS; edge++) {
    double eta = 1e-5 + (1 - 1e-5) * pow((double)edge / LAYERS, 2.7);
    b[edge] = pow(fmax(eta - 0.2, 0) / 0.8, 1.3), a[edge] = 1e5 * (eta - b[edge]);
  }

  Grid grid = new_grid(COLUMNS, 8, LAYERS);
  for (size_t column = 0; column < COLUMNS; column++) {
    double ground = 8e4 + 2.5e4 * drand48();
    for (int k = 0; k < LAYERS; k++) {
      grid.before[column * LAYERS + k] = (a[k + 1] + b[k + 1] * ground) - (a[k] + b[k] * ground);
      grid.after[column * LAYERS + k] = (a[k + 1] - a[k]) + (b[k + 1] - b[k]) * ground;
    }
    if (is_spoiled(column)) grid.after[column * LAYERS] += 1;
  }
  remap_columns(&grid, 0, COLUMNS);
  EXPECT(!memcmp(grid.start, grid.values, value_count(&grid) * sizeof(double)));
  free_grid(&grid);
}

// With a million even layers, the thickest is as thin as it can be. It still has to take up totals
// that differ by nearly all that's allowed for rounding, and a steady slope has to stay one.
static void test_longest_column(double direction) {
  size_t layers = air_max_layers;
  Grid grid = new_grid(1, 1, layers);
  for (size_t i = 0; i < layers; i++) {
    grid.before[i] = grid.after[i] = 1;
    grid.start[i] = grid.values[i] = i + 0.5;
  }

  // Each new edge is half a layer above an old one, down to the thickest layer, in the middle.
  size_t middle = layers / 2;
  grid.after[0] = 0.5;
  grid.after[middle] = 1.5 + direction * 0.99 * 4 * (2 * layers) * DBL_EPSILON * layers;
  remap_columns(&grid, 0, 1);
  expect_conserved(layers, grid.before, grid.after, grid.start, grid.values, 0);
  for (size_t i = 2; i < middle; i++) EXPECT(fabs(grid.values[i] - i) <= 4 * DBL_EPSILON * i);
  EXPECT(fabs(grid.values[middle] - (middle + 0.25)) <= 4 * DBL_EPSILON * middle);
  for (size_t i = middle + 1; i < layers; i++) EXPECT(grid.values[i] == grid.start[i]);
  free_grid(&grid);
}

// The same column takes up the largest tolerance too, with a tracer that's all in its thickest new layer.
static void test_longest_column_with_a_tolerance(double direction) {
  size_t layers = air_max_layers, middle = layers / 2;
  double *array = doubles(3 * layers), *start = doubles(layers), tolerance = 0.1 / layers;
  double *before = array, *values = array + layers, *after = array + 2 * layers;
  for (size_t i = 0; i < layers; i++) {
    before[i] = 1;
    after[i] = 1 + direction * tolerance + (i == middle) * 1e-9;
    start[i] = values[i] = i == middle;
  }

  air_Grid grid = {
    .before = {{air_Place_among_values, .among_values = 0}, .layers = layers, .layer_stride = 1},
    .after = {{air_Place_among_values, .among_values = 2 * layers}, .layers = layers, .layer_stride = 1},
    .first_value = layers,
    .layout = {.columns = 1, .quantities = 1, .layer_stride = 1},
    .tolerance = tolerance,
  };
  expect_none_listed(air_remap_grid(&grid, (air_MutableF64Slice){array, 3 * layers}));
  expect_conserved(layers, before, after, start, values, tolerance);
  free(array), free(start);
}

enum { THREADS = 4 };
typedef struct { const Grid *grid; size_t index; pthread_barrier_t *gate; } Job;

// Takes every fourth block of 5 columns. Each thread has a rounding mode of its own, and traps.
static void *remap_share(void *argument) {
  const Job *job = argument;
  int mode = (int[THREADS]){FE_TONEAREST, FE_UPWARD, FE_DOWNWARD, FE_TOWARDZERO}[job->index];
  fesetround(mode);
  feenableexcept(FE_INVALID | FE_DIVBYZERO | FE_OVERFLOW | FE_UNDERFLOW);
  pthread_barrier_wait(job->gate);
  for (size_t first = 5 * job->index; first < job->grid->columns; first += 5 * THREADS) {
    remap_columns(job->grid, first, 5);
  }
  EXPECT(fegetround() == mode);
  return NULL;
}

static void test_threads_give_the_same_bits(bool is_interleaved, size_t families) {
  Grid grid = new_grid(4000, 11, 30);
  grid.families = new_families(11, families);
  grid.is_interleaved = is_interleaved;
  size_t bytes = value_count(&grid) * sizeof(double);
  Grid alone = grid;
  alone.values = grid.start;
  remap_columns(&alone, 0, grid.columns);

  pthread_barrier_t gate;
  pthread_barrier_init(&gate, NULL, THREADS);
  pthread_t threads[THREADS];
  Job jobs[THREADS];
  for (size_t i = 0; i < THREADS; i++) {
    jobs[i] = (Job){&grid, i, &gate};
    EXPECT(!pthread_create(&threads[i], NULL, remap_share, &jobs[i]));
  }
  for (size_t i = 0; i < THREADS; i++) pthread_join(threads[i], NULL);
  EXPECT(!memcmp(grid.values, alone.values, bytes));
  free_grid(&grid);
}

enum { SINGLE_COLUMNS = 1000, SINGLE_LAYERS = 72, SINGLE_QUANTITIES = 9 };
typedef struct { double drifted[SINGLE_LAYERS], values[SINGLE_QUANTITIES][SINGLE_LAYERS], standard[SINGLE_LAYERS]; } Column;
typedef struct { Column *state; size_t index; pthread_barrier_t *gate; } Share;

// Remaps every `step`th column from `first`, and returns how many are listed.
static size_t remap_structs(Column *state, size_t first, size_t step, double tolerance) {
  int64_t width = sizeof(Column) / sizeof(double), start = first * width, stride = step * width;
  int64_t standard = start + offsetof(Column, standard) / sizeof(double);
  air_Grid grid = {
    .before = {{air_Place_among_values, .among_values = start}, SINGLE_LAYERS, stride, 1},
    .after = {{air_Place_among_values, .among_values = standard}, SINGLE_LAYERS, stride, 1},
    .first_value = start + offsetof(Column, values) / sizeof(double),
    .layout = {SINGLE_COLUMNS / step, SINGLE_QUANTITIES, stride, SINGLE_LAYERS, 1},
    .tolerance = tolerance,
  };
  air_RefusalListOrBadLayout result = air_remap_grid(&grid, (air_MutableF64Slice){(double *)state, SINGLE_COLUMNS * width});
  EXPECT(result.kind == air_RefusalListOrBadLayout_ok);
  size_t listed = result.ok.size;
  air_drop_RefusalList(&result.ok);
  return listed;
}

static void *remap_struct_share(void *argument) {
  const Share *share = argument;
  pthread_barrier_wait(share->gate);
  EXPECT(remap_structs(share->state, share->index, THREADS, 1e-6) == 0);
  return NULL;
}

// A model has a struct for each column, and thicknesses in single precision. Its threads share the array.
static void test_single_precision_structs(void) {
  static Column start[SINGLE_COLUMNS], alone[SINGLE_COLUMNS], shared[SINGLE_COLUMNS];
  for (Column *column = start; column < start + SINGLE_COLUMNS; column++) {
    fill_thickness(column->drifted, SINGLE_LAYERS), fill_thickness(column->standard, SINGLE_LAYERS);
    for (size_t i = 0; i < SINGLE_LAYERS; i++) {
      column->drifted[i] = (float)column->drifted[i], column->standard[i] = (float)column->standard[i];
      for (size_t quantity = 0; quantity < SINGLE_QUANTITIES; quantity++) column->values[quantity][i] = drand48();
    }
  }
  memcpy(alone, start, sizeof start), memcpy(shared, start, sizeof start);
  EXPECT(remap_structs(alone, 0, 1, 0) == SINGLE_COLUMNS && !memcmp(alone, start, sizeof start));
  EXPECT(remap_structs(alone, 0, 1, 1e-6) == 0);
  for (size_t i = 0; i < SINGLE_COLUMNS * SINGLE_QUANTITIES; i++) {
    size_t column = i / SINGLE_QUANTITIES, quantity = i % SINGLE_QUANTITIES;
    expect_conserved(SINGLE_LAYERS, start[column].drifted, start[column].standard,
                     start[column].values[quantity], alone[column].values[quantity], 1e-6);
  }

  pthread_barrier_t gate;
  pthread_barrier_init(&gate, NULL, THREADS);
  pthread_t threads[THREADS];
  Share shares[THREADS];
  for (size_t i = 0; i < THREADS; i++) {
    shares[i] = (Share){shared, i, &gate};
    EXPECT(!pthread_create(&threads[i], NULL, remap_struct_share, &shares[i]));
  }
  for (size_t i = 0; i < THREADS; i++) pthread_join(threads[i], NULL);
  EXPECT(!memcmp(shared, alone, sizeof alone));
}

static void test_odd_calls(void) {
  double thickness[] = {1, 3, 2, 2}, values[] = {8, 4};
  air_Layering before = {.thickness = {thickness, 2}, .layers = 2, .layer_stride = 1};
  air_Layering after = {.thickness = {thickness + 2, 2}, .layers = 2, .layer_stride = 1};
  air_Layout layout = {.columns = 1, .quantities = 1, .layer_stride = 1};

  expect_failure(air_remap(&before, &after, (air_MutableF64Slice){values, 1}, &layout), air_BadLayout_values_too_short);
  EXPECT(values[0] == 8 && values[1] == 4);

  // The values may not be the thicknesses themselves.
  air_MutableF64Slice shared = {thickness, 2};
  air_RefusalListOrBadLayout result;
  EXPECT(air_TRY(NULL, result = air_remap(&before, &after, shared, &layout)) != air_RETURNED);
  EXPECT(thickness[0] == 1 && thickness[1] == 3);

  // A NaN's payload survives in a column that's refused.
  uint64_t marked = 0x7ff0000000000123;
  memcpy(&values[1], &marked, sizeof marked);
  result = air_remap(&before, &after, (air_MutableF64Slice){values, 2}, &layout);
  EXPECT(result.kind == air_RefusalListOrBadLayout_ok && result.ok.size == 1);
  EXPECT(result.ok.data[0].reason == air_Reason_bad_value && !memcmp(&values[1], &marked, sizeof marked));
  air_drop_RefusalList(&result.ok);

  // A process that has no columns may have no arrays either.
  before.thickness = after.thickness = (air_F64Slice){NULL, 0};
  layout.columns = 0;
  expect_none_listed(air_remap(&before, &after, (air_MutableF64Slice){NULL, 0}, &layout));
}

// A struct for each column puts its thicknesses among the values, which stops air_remap for several
// columns. It works if they're copied out, or with a call for each column.
static void test_thicknesses_among_the_values(void) {
  struct { double drifted[2], values[2]; } start[2] = {{{1, 3}, {8, 4}}, {{3, 1}, {8, 4}}}, grid[2];
  double standard[] = {2, 2}, copied[] = {1, 3, 3, 1};
  air_Layering before = {.thickness = {grid[0].drifted, 6}, .layers = 2, .column_stride = 4, .layer_stride = 1};
  air_Layering after = {.thickness = {standard, 2}, .layers = 2, .layer_stride = 1};
  air_Layout layout = {.columns = 2, .quantities = 1, .column_stride = 4, .layer_stride = 1};
  air_MutableF64Slice all = {grid[0].values, 6};

  memcpy(grid, start, sizeof grid);
  EXPECT(air_TRY(NULL, air_remap(&before, &after, all, &layout)) == air_PANICKED);
  EXPECT(!memcmp(grid, start, sizeof grid));

  before.thickness = (air_F64Slice){copied, 4};
  before.column_stride = 2;
  expect_none_listed(air_remap(&before, &after, all, &layout));
  EXPECT(grid[0].values[0] == 6 && grid[0].values[1] == 4 && grid[1].values[0] == 8 && grid[1].values[1] == 6);

  layout.columns = 1;
  for (size_t column = 0; column < 2; column++) {
    before.thickness = (air_F64Slice){start[column].drifted, 2};
    expect_none_listed(air_remap(&before, &after, (air_MutableF64Slice){start[column].values, 2}, &layout));
  }
  EXPECT(!memcmp(grid, start, sizeof grid));
}

// There's enough memory to move these columns, but not to list the half of them that are refused.
static void test_no_memory_for_the_list(void) {
  enum { COLUMNS = 5000 };
  static double drifted[COLUMNS][2], values[COLUMNS][2];
  double standard[] = {2, 2};
  for (size_t column = 0; column < COLUMNS; column++) {
    drifted[column][0] = 1, drifted[column][1] = column % 2 ? 3.5 : 3;
    values[column][0] = 8, values[column][1] = 4;
  }
  air_Layering before = {.thickness = {drifted[0], 2 * COLUMNS}, .layers = 2, .column_stride = 2, .layer_stride = 1};
  air_Layering after = {.thickness = {standard, 2}, .layers = 2, .layer_stride = 1};
  air_Layout layout = {.columns = COLUMNS, .quantities = 1, .column_stride = 2, .layer_stride = 1};
  air_MutableF64Slice all = {values[0], 2 * COLUMNS};

  air_Heap heap = {.limit = 30000};
  EXPECT(air_TRY(&heap, air_remap(&before, &after, all, &layout)) == air_OUT_OF_MEMORY);
  for (size_t column = 0; column < COLUMNS; column++) EXPECT(values[column][0] == 8 && values[column][1] == 4);
}

// Shares out 1000 units of air among the top `used` layers.
static void deal_air(double *thickness, size_t layers, size_t used) {
  memset(thickness, 0, layers * sizeof *thickness);
  for (int unit = 0; unit < 1000; unit++) thickness[lrand48() % used]++;
}

// Draws a grid, and lets memory run out at each of the call's allocations in turn. Later columns
// have more layers with air, and may be refused more or less often, so any list can need to grow.
// In half of the grids, the layerings have as many layers, and later columns may be at rest.
static void test_no_memory_changes_nothing(size_t family_count) {
  size_t columns = 1 + lrand48() % 70, quantities = 1 + lrand48() % 19;
  size_t old_layers = 1 + lrand48() % 40, new_layers = lrand48() % 2 ? old_layers : (size_t)(1 + lrand48() % 40);
  size_t layers = old_layers > new_layers ? old_layers : new_layers, count = columns * quantities * layers;
  double *drifted = doubles(columns * old_layers), *standard = doubles(columns * new_layers);
  double *start = doubles(count), *values = doubles(count);
  double first_odds = drand48(), last_odds = drand48();
  for (size_t column = 0; column < columns; column++) {
    deal_air(drifted + column * old_layers, old_layers, 1 + column * old_layers / columns);
    deal_air(standard + column * new_layers, new_layers, new_layers);
    if (old_layers == new_layers && column >= columns / 2 && lrand48() % 2) {
      double *before = drifted + column * layers, *after = standard + column * layers;
      memcpy(after, before, layers * sizeof *after);
      if (before[layers - 1] == 0) before[layers - 1] = 1e-18, after[layers - 1] = 2e-18;
    }
    if (drand48() < (column < columns / 2 ? first_odds : last_odds)) drifted[column * old_layers] += 1;
  }
  for (size_t i = 0; i < count; i++) values[i] = start[i] = drand48();

  air_Layering before = {{drifted, columns * old_layers}, old_layers, .column_stride = old_layers, .layer_stride = 1};
  air_Layering after = {{standard, columns * new_layers}, new_layers, .column_stride = new_layers, .layer_stride = 1};
  bool is_interleaved = lrand48() % 2;
  air_Layout layout = {
    .columns = columns, .quantities = quantities,
    .column_stride = is_interleaved ? 1 : quantities * layers,
    .quantity_stride = is_interleaved ? layers * columns : layers,
    .layer_stride = is_interleaved ? columns : 1,
  };
  air_MutableF64Slice all = {values, count};
  air_FamilySlice families = new_families(quantities, family_count);
  Ration ration;
  FAIL_EACH_ALLOCATION(&ration, remap(before, after, all, layout, families), !memcmp(values, start, count * sizeof *values));
  EXPECT(ration.allowed > 0);
  air_free_heap(&ration.heap);
  free(drifted), free(standard), free(start), free(values), free_families(families);
}

// A layering's places in the array of values, or in an array of its own if it has one.
typedef struct { double *apart; long start, layers, column_stride, layer_stride; } Spot;

// A model's whole state, in one array.
typedef struct {
  double *array;
  bool *is_value;
  long size, first_value;
  air_Layout layout;
  Spot before, after;
} State;

static double *thickness_at(const State *state, const Spot *spot, long column, long layer) {
  return (spot->apart ? spot->apart : state->array + spot->start) + column * spot->column_stride + layer * spot->layer_stride;
}

// Returns whether each thickness is inside its array, in a place that no value has.
static bool is_clear(const State *state, const Spot *spot) {
  for (long column = 0; column < state->layout.columns && !spot->apart; column++) {
    for (long layer = 0; layer < spot->layers; layer++) {
      long at = spot->start + column * spot->column_stride + layer * spot->layer_stride;
      if (at < 0 || at >= state->size || state->is_value[at]) return false;
    }
  }
  return true;
}

// Most are drawn again until they're clear. Some are then moved by one place, so that they only just miss or hit.
static Spot draw_spot(const State *state, long layers) {
  const air_Layout *layout = &state->layout;
  if (lrand48() % 5 == 0) return (Spot){doubles(layout->columns * layers), 0, layers, layers, 1};

  Spot spot = {.layers = layers};
  for (int tries = lrand48() % 8 ? 300 : 1; tries > 0; tries--) {
    long strides[] = {layout->column_stride, layout->quantity_stride, layout->layer_stride, layers, lrand48() % 4, lrand48() % 40};
    spot.start = lrand48() % state->size;
    spot.column_stride = strides[lrand48() % 2 ? 0 : lrand48() % 6];
    spot.layer_stride = strides[lrand48() % 2 ? 2 : lrand48() % 6];
    if (is_clear(state, &spot)) break;
  }
  if (lrand48() % 4 == 0) spot.start += lrand48() % 2 ? 1 : -1;
  return spot;
}

// The values' axes are in any order, with room before them, after them and between them.
static State draw_state(void) {
  long old_layers = 1 + lrand48() % 5, new_layers = 1 + lrand48() % 5;
  long counts[] = {1 + lrand48() % (lrand48() % 2 ? 4 : 36), lrand48() % 11, old_layers > new_layers ? old_layers : new_layers};
  long strides[3], reach = 1 + lrand48() % 2;
  for (int i = 0, axis = lrand48() % 3, turn = 1 + lrand48() % 2; i < 3; i++, axis = (axis + turn) % 3) {
    strides[axis] = counts[axis] == 1 ? lrand48() % 9 : reach;
    reach = reach * (counts[axis] + lrand48() % 3) + lrand48() % 3 + !counts[axis];
  }

  State state = {.first_value = lrand48() % 2 * (lrand48() % 60)};
  state.layout = (air_Layout){counts[0], counts[1], strides[0], strides[1], strides[2]};
  state.size = state.first_value + reach + lrand48() % 2 * (lrand48() % 60);
  state.array = doubles(state.size);
  EXPECT(state.is_value = calloc(state.size, sizeof(bool)));
  for (long i = 0; i < counts[0] * counts[1] * counts[2]; i++) {
    long column = i % counts[0], quantity = i / counts[0] % counts[1], layer = i / counts[0] / counts[1];
    state.is_value[state.first_value + column * strides[0] + quantity * strides[1] + layer * strides[2]] = true;
  }
  for (long at = 0; at < state.size; at++) state.array[at] = lrand48() % 500 ? drand48() : NAN;
  state.before = draw_spot(&state, old_layers);
  state.after = draw_spot(&state, new_layers);
  return state;
}

// Gives each column 1000 units of air. Where thicknesses share places, some totals end up different.
static void deal_thicknesses(const State *state, const Spot *spot) {
  for (long column = 0; column < state->layout.columns; column++) {
    double thickness[5];
    deal_air(thickness, spot->layers, 1 + lrand48() % spot->layers);
    for (long layer = 0; layer < spot->layers; layer++) *thickness_at(state, spot, column, layer) = thickness[layer];
  }
}

static air_Layering copied_out(const State *state, const Spot *spot) {
  size_t count = state->layout.columns * spot->layers;
  double *copy = doubles(count);
  for (size_t i = 0; i < count; i++) copy[i] = *thickness_at(state, spot, i / spot->layers, i % spot->layers);
  return (air_Layering){{copy, count}, spot->layers, .column_stride = spot->layers, .layer_stride = 1};
}

static air_PlacedLayering in_place(const State *state, const Spot *spot) {
  air_Place place = {air_Place_among_values, .among_values = spot->start};
  if (spot->apart) place = (air_Place){air_Place_apart, .apart = {spot->apart, state->layout.columns * spot->layers}};
  return (air_PlacedLayering){place, spot->layers, spot->column_stride, spot->layer_stride};
}

static air_RefusalListOrBadLayout remap_state(const State *state) {
  air_Grid grid = {
    .before = in_place(state, &state->before), .after = in_place(state, &state->after),
    .first_value = state->first_value, .layout = state->layout,
  };
  return air_remap_grid(&grid, (air_MutableF64Slice){state->array, state->size});
}

// Wherever the thicknesses lie, the call returns. If they're clear of the values, it does just what it
// would with copies of them, and otherwise it fails. If it fails or runs out of memory, nothing changes.
// Returns whether any value was moved.
static bool test_thicknesses_anywhere(void) {
  State state = draw_state();
  bool is_sound = is_clear(&state, &state.before) && is_clear(&state, &state.after);
  if (is_sound) deal_thicknesses(&state, &state.before), deal_thicknesses(&state, &state.after);

  size_t bytes = state.size * sizeof(double);
  double *start = memcpy(doubles(state.size), state.array, bytes), *wanted = memcpy(doubles(state.size), start, bytes);
  air_RefusalListOrBadLayout expected = {.kind = air_RefusalListOrBadLayout_failed}, result;
  if (is_sound) {
    air_Layering before = copied_out(&state, &state.before), after = copied_out(&state, &state.after);
    air_MutableF64Slice values = {wanted + state.first_value, state.size - state.first_value};
    expected = air_remap(&before, &after, values, &state.layout);
    EXPECT(expected.kind == air_RefusalListOrBadLayout_ok);
    free((void *)before.thickness.data), free((void *)after.thickness.data);
  }

  Ration ration;
  FAIL_EACH_ALLOCATION(&ration, result = remap_state(&state), !memcmp(state.array, start, bytes));
  EXPECT(result.kind == expected.kind && !memcmp(state.array, wanted, bytes));
  if (is_sound) {
    EXPECT(result.ok.size == expected.ok.size);
    for (size_t i = 0; i < result.ok.size; i++) {
      EXPECT(result.ok.data[i].column == expected.ok.data[i].column && result.ok.data[i].reason == expected.ok.data[i].reason);
    }
    air_drop_RefusalList(&expected.ok);
  }
  air_free_heap(&ration.heap);

  bool has_moved = memcmp(start, wanted, bytes);
  free(state.array), free(state.is_value), free(state.before.apart), free(state.after.apart), free(start), free(wanted);
  return has_moved;
}

int main(void) {
  test_rules(200, 3, 1, 0);
  test_rules(5000, 43, 72, 0);
  test_rules(100, 1001, 9, 0);
  test_rules(2, 3, air_max_layers, 0);
  test_rules(200, 3, 1, 1);
  test_rules(500, 43, 72, 13);
  test_rules(100, 1001, 9, 1);
  test_rules(100, 1001, 9, 500);
  test_rules(2, 3, air_max_layers, 1);
  for (size_t families = 0; families <= 1; families++) {
    test_columns_at_rest(100, 1001, 72, families);
    test_columns_at_rest(2, 3, air_max_layers, families);
  }
  test_hybrid_levels_keep_their_bits();
  test_longest_column(1);
  test_longest_column(-1);
  test_longest_column_with_a_tolerance(1);
  test_longest_column_with_a_tolerance(-1);
  for (size_t families = 0; families <= 3; families += 3) {
    test_threads_give_the_same_bits(false, families);
    test_threads_give_the_same_bits(true, families);
  }
  test_single_precision_structs();
  test_odd_calls();
  test_thicknesses_among_the_values();
  int moved = 0;
  for (int trial = 0; trial < 30000; trial++) moved += test_thicknesses_anywhere();
  EXPECT(moved > 10000);
  for (int trial = 0; trial < 300; trial++) test_no_memory_changes_nothing(0);
  for (int trial = 0; trial < 300; trial++) test_no_memory_changes_nothing(1 + trial % 4);
  test_no_memory_for_the_list();
  puts("passed");
}
