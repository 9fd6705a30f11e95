// Runs the samples in README.md. test/hosts.sh copies each to a file that's named for its section.
#define _GNU_SOURCE
#include <fenv.h>
#include <math.h>
#include <stdio.h>
#include <stdlib.h>
#include <string.h>
#include "air.h"
#include "helpers.h"

#ifdef __SSE2__
#include <xmmintrin.h>
static void flush_to_zero(void) { _MM_SET_FLUSH_ZERO_MODE(_MM_FLUSH_ZERO_ON); }
static unsigned vector_mode(void) { return _mm_getcsr() & ~_MM_EXCEPT_MASK; }
#else  // C has no way to ask for it, so other processors only try the other modes.
static void flush_to_zero(void) {}
static unsigned vector_mode(void) { return 0; }
#endif

#define main first_sample
#include "try_it.inc"
#undef main
#include "floating_point_flags.inc"
#include "quantities_in_separate_arrays.inc"

// It prints its answers, which test/hosts.sh looks at.
static void try_it(void) { EXPECT(first_sample() == 0); }

static void thicknesses_among_the_values(void) {
#include "thicknesses_among_the_values.inc"
  expect_none_listed(result);
  EXPECT(!memcmp(state, (double[]){1, 3, 6, 4, 3, 1, 8, 6}, sizeof state));
}

static void families_of_tracers(void) {
#include "families_of_tracers.inc"
  expect_none_listed(result);
  EXPECT(!memcmp(state, (double[]){30, 70, 90, 10, 70, 90}, sizeof state));
}

// Makes a call with no families, one with a family and one that stops. None may raise a flag either.
static void floating_point_flags(void) {
  double drifted[] = {100, 300}, standard[] = {200, 200};
  air_Grid grid = {
    .before = {{air_Place_apart, .apart = {drifted, 2}}, .layers = 2, .layer_stride = 1},
    .after = {{air_Place_apart, .apart = {standard, 2}}, .layers = 2, .layer_stride = 1},
    .layout = {.columns = 1, .quantities = 2, .quantity_stride = 2, .layer_stride = 1},
  };
  air_Family family = {{(air_Member[]){{0, 1}, {1, 1}}, 2}};
  air_RefusalListOrBadLayout result;
  int flags = fetestexcept(FE_ALL_EXCEPT);
  for (size_t families = 0; families <= 1; families++) {
    double state[] = {280, 240, 8, 4};
    EXPECT(try_remap(NULL, &grid, (air_FamilySlice){&family, families}, (air_MutableF64Slice){state, 4}, &result) == air_RETURNED);
    expect_none_listed(result);
    EXPECT(!memcmp(state, (double[]){260, 240, 6, 4}, sizeof state));
  }
  EXPECT(try_remap(NULL, &grid, (air_FamilySlice){NULL, 0}, (air_MutableF64Slice){drifted, 2}, &result) == air_PANICKED);
  EXPECT(fetestexcept(FE_ALL_EXCEPT) == flags);
}

static size_t reports;

static void report(air_Refusal refusal) {
  EXPECT(refusal.column == 1 && refusal.reason == air_Reason_bad_value);
  reports++;
}

// The second column has a NaN, so there's a list to free.
static void freeing_a_list_with_its_heap(void) {
  double drifted[] = {100, 300}, standard[] = {200, 200}, state[] = {280, 240, 8, NAN};
  air_Grid grid = {
    .before = apart((air_Layering){{drifted, 2}, .layers = 2, .layer_stride = 1}),
    .after = apart((air_Layering){{standard, 2}, .layers = 2, .layer_stride = 1}),
    .layout = {.columns = 2, .quantities = 1, .column_stride = 2, .layer_stride = 1},
  };
  air_FamilySlice families = {NULL, 0};
  air_MutableF64Slice array = {state, 4};
  reports = 0;
#include "freeing_a_list_with_its_heap.inc"
  EXPECT(reports == 1 && heap.size == 0);
  EXPECT(!memcmp(state, (double[]){260, 240, 8, NAN}, sizeof state));
}

// The second column's moisture has a NaN, and either array may come first.
static void quantities_in_separate_arrays(void) {
  double drifted[] = {100, 300}, standard[] = {200, 200}, work[8];
  air_Layering before = {.thickness = {drifted, 2}, .layers = 2, .layer_stride = 1};
  air_Layering after = {.thickness = {standard, 2}, .layers = 2, .layer_stride = 1};
  for (int first = 0; first <= 1; first++) {
    double heat[] = {280, 240, 280, 240}, moisture[] = {8, 4, 8, NAN}, *arrays[] = {heat, moisture, heat};
    air_RefusalListOrBadLayout result = remap_arrays(&before, &after, 2, arrays + first, 2, work);
    EXPECT(result.kind == air_RefusalListOrBadLayout_ok && result.ok.size == 1);
    EXPECT(result.ok.data[0].column == 1 && result.ok.data[0].reason == air_Reason_bad_value);
    air_drop_RefusalList(&result.ok);
    EXPECT(!memcmp(heat, (double[]){260, 240, 280, 240}, sizeof heat));
    EXPECT(!memcmp(moisture, (double[]){6, 4, 8, NAN}, sizeof moisture));
  }
}

// The model runs on if it has put the sample's thicknesses in the wrong place.
static void test_misplaced_thicknesses(void) {
#include "thicknesses_among_the_values.inc"
  expect_none_listed(result);

  air_MutableF64Slice all = {(double *)state, 8};
  grid.before.thickness.among_values = 1;
  expect_failure(air_remap_grid(&grid, all), air_BadLayout_thickness_on_value);
  grid.before.thickness.among_values = 7;
  expect_failure(air_remap_grid(&grid, all), air_BadLayout_thickness_too_short);
  EXPECT(!memcmp(state, (double[]){1, 3, 6, 4, 3, 1, 8, 6}, sizeof state));
}

// Makes the sample's call again, with faults in its family, with no families and with an empty one too.
static void test_other_families(void) {
#include "families_of_tracers.inc"
  expect_none_listed(result);

  double start[] = {30, 30, 90, 0, 30, 90};
  air_MutableF64Slice all = {state[0], 6};
  memcpy(state, start, sizeof start);
  air_Member faults[] = {{2, -1}, {0, -1}, {1, NAN}};
  air_BadLayout reasons[] = {air_BadLayout_no_such_quantity, air_BadLayout_quantity_named_twice, air_BadLayout_bad_weight};
  for (size_t i = 0; i < 3; i++) {
    air_Family bad = {{(air_Member[]){vapor[0], faults[i]}, 2}};
    expect_failure(air_remap_families(&grid, (air_FamilySlice){&bad, 1}, all), reasons[i]);
    EXPECT(!memcmp(state, start, sizeof start));
  }

  air_Family with_empty[] = {families[0], {.members = {NULL, 0}}};
  for (size_t count = 0; count <= 2; count++) {
    memcpy(state, start, sizeof start);
    expect_none_listed(air_remap_families(&grid, (air_FamilySlice){count ? with_empty : NULL, count}, all));
    EXPECT(fabs(state[0][1] - 70) <= 1e-12 && fabs(state[1][1] - (count ? 70 : 73.75)) <= 1e-12);
  }
}

enum { COLUMNS = 20, ARRAYS = 10, LAYERS = 5 };

// Shares out 100 units of air. Now and then the total is wrong, or a thickness is bad.
static void draw_faulty_layering(double *thickness, size_t layers) {
  memset(thickness, 0, layers * sizeof *thickness);
  for (int unit = 0; unit < 100; unit += 20) thickness[lrand48() % layers] += 20;
  if (lrand48() % 20 == 0) thickness[0] += lrand48() % 2 ? 1 : NAN;
}

// Draws arrays with faults anywhere. A column is listed and keeps its bits in all of them, or else gets in each
// what it would by itself. If memory runs out at any point, no array changes.
static void test_no_column_is_on_two_layerings(void) {
  size_t columns = 1 + lrand48() % COLUMNS, count = 1 + lrand48() % ARRAYS;
  size_t old_layers = 1 + lrand48() % LAYERS, new_layers = 1 + lrand48() % LAYERS;
  size_t layers = old_layers > new_layers ? old_layers : new_layers;
  double drifted[COLUMNS * LAYERS], standard[COLUMNS * LAYERS], work[ARRAYS * COLUMNS * LAYERS];
  double start[ARRAYS][COLUMNS * LAYERS], end[ARRAYS][COLUMNS * LAYERS], alone[ARRAYS][COLUMNS * LAYERS], *arrays[ARRAYS];
  for (size_t column = 0; column < columns; column++) {
    draw_faulty_layering(drifted + column * LAYERS, old_layers);
    draw_faulty_layering(standard + column * LAYERS, new_layers);
  }
  for (size_t i = 0; i < ARRAYS; i++) {
    for (size_t at = 0; at < COLUMNS * LAYERS; at++) start[i][at] = end[i][at] = alone[i][at] = lrand48() % 50 ? drand48() : NAN;
    arrays[i] = end[i];
  }

  air_Layering before = {{drifted, COLUMNS * LAYERS}, old_layers, .column_stride = LAYERS, .layer_stride = 1};
  air_Layering after = {{standard, COLUMNS * LAYERS}, new_layers, .column_stride = LAYERS, .layer_stride = 1};
  air_Layout layout = {.columns = columns, .quantities = 1, .column_stride = layers, .layer_stride = 1};
  bool is_faulty[COLUMNS] = {0};
  air_RefusalListOrBadLayout result;
  for (size_t i = 0; i < count; i++) {
    result = air_remap(&before, &after, (air_MutableF64Slice){alone[i], COLUMNS * LAYERS}, &layout);
    for (size_t at = 0; at < result.ok.size; at++) is_faulty[result.ok.data[at].column] = true;
    air_drop_RefusalList(&result.ok);
  }

  Ration ration;
  FAIL_EACH_ALLOCATION(&ration, result = remap_arrays(&before, &after, columns, arrays, count, work),
                       !memcmp(end, start, sizeof start));
  EXPECT(result.kind == air_RefusalListOrBadLayout_ok);
  size_t listed = 0;
  for (size_t column = 0; column < columns; column++) {
    if (is_faulty[column]) EXPECT(listed < result.ok.size && (size_t)result.ok.data[listed++].column == column);
    for (size_t i = 0; i < count; i++) {
      const double *wanted = is_faulty[column] ? start[i] : alone[i];
      EXPECT(!memcmp(end[i] + column * layers, wanted + column * layers, layers * sizeof(double)));
    }
  }
  EXPECT(listed == result.ok.size);
  air_free_heap(&ration.heap);
}

// A model's floating-point mode, and the flags that its dynamics raise.
typedef struct { bool flushes; int rounding, traps, flags; } Setting;

// It uses real arithmetic, since feraiseexcept may set the flags of a unit that doubles don't use.
static void raise_flags(int flags) {
  volatile double zero = 0, huge = 1e300, tiny = 1e-300, result;
  if (flags & FE_INVALID) result = zero / zero;
  if (flags & FE_DIVBYZERO) result = huge / zero;
  if (flags & FE_OVERFLOW) result = huge * huge;
  if (flags & FE_UNDERFLOW) result = tiny * tiny;
  if (flags & FE_INEXACT) result = huge + tiny;
  (void)result;
}

static void expect_flags_are_kept(void (*sample)(void), Setting setting) {
  if (setting.flushes) flush_to_zero();
  fesetround(setting.rounding);
  feenableexcept(setting.traps);
  raise_flags(setting.flags);
  int traps = fegetexcept();
  unsigned mode = vector_mode();

  sample();
  EXPECT(fetestexcept(setting.flags) == setting.flags);
  EXPECT(fegetround() == setting.rounding && fegetexcept() == traps && vector_mode() == mode);
  fesetenv(FE_DFL_ENV);
}

// Tries every set of flags, in every mode, with and without a trap.
static void test_flags_are_kept(void (*sample)(void)) {
  int roundings[] = {FE_TONEAREST, FE_UPWARD, FE_DOWNWARD, FE_TOWARDZERO};
  for (int flags = 0; flags <= FE_ALL_EXCEPT; flags++) {
    if (flags & ~FE_ALL_EXCEPT) continue;
    for (int mode = 0; mode < 16; mode++) {
      int traps = mode & 2 ? (FE_INVALID | FE_DIVBYZERO | FE_OVERFLOW) & ~flags : 0;
      expect_flags_are_kept(sample, (Setting){mode & 1, roundings[mode / 4], traps, flags});
    }
  }
}

int main(void) {
  for (int trial = 0; trial < 1000; trial++) test_no_column_is_on_two_layerings();
  test_misplaced_thicknesses();
  test_other_families();
  test_flags_are_kept(try_it);
  test_flags_are_kept(quantities_in_separate_arrays);
  test_flags_are_kept(floating_point_flags);
  test_flags_are_kept(freeing_a_list_with_its_heap);
  test_flags_are_kept(thicknesses_among_the_values);
  test_flags_are_kept(families_of_tracers);
  puts("passed");
}
