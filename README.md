# air

A library for a climate model in C. It moves heat, moisture and tracers from one vertical layering
to another, in place, conserving each column's totals and making no new extremes.

It fits a parabola in each layer (the piecewise parabolic method, for uneven layers), flattens it
where it would overshoot, and averages it over the new layers. That's third-order accurate where a
quantity is smooth, except at its peaks and in the top and bottom layers, which are flat.

## Try it

    stet release air.stet --lib c -o out
    cc -O2 -iquote out hosts/c/model.c out/air_rt.c out/libair.a -pthread -o out/model
    out/model

[hosts/c/model.c](hosts/c/model.c) is a toy model to start from. There's one call:

```c
#include <stdio.h>
#include "air.h"

int main(void) {
  double drifted[] = {100, 300}, standard[] = {200, 200};  // Thicknesses, in pascals.
  double state[2][2] = {{280, 240}, {8, 4}};               // Heat and moisture, by layer.

  air_Layering before = {.thickness = {drifted, 2}, .layers = 2, .layer_stride = 1};
  air_Layering after = {.thickness = {standard, 2}, .layers = 2, .layer_stride = 1};
  air_Layout layout = {.columns = 1, .quantities = 2, .quantity_stride = 2, .layer_stride = 1};
  air_RefusalListOrBadLayout result =
      air_remap(&before, &after, (air_MutableF64Slice){&state[0][0], 4}, &layout);
  if (result.kind == air_RefusalListOrBadLayout_failed) return 1;

  for (size_t i = 0; i < result.ok.size; i++) printf("refused %d\n", (int)result.ok.data[i].column);
  air_drop_RefusalList(&result.ok);
  printf("%g %g\n", state[0][0], state[1][0]);  // 260 6
}
```

## The call
- **Values** are amounts per unit of thickness, such as temperatures or mixing ratios. Each is at
  `column * column_stride + quantity * quantity_stride + layer * layer_stride`, counted in doubles.
  The axes may be in any order, with padding. For quantities in separate arrays, call once for each.
- **The layerings** have their own strides, and may have different numbers of layers, up to a
  million. The values need room for the longer one.
- **A layer may have no air.** The value in such an old layer is ignored, and such a new layer gets
  the profile's value at its depth.
- **A refused column** is left untouched, and listed with its index in the call and its reason:

  | `air_Reason_…` | When |
  |-|-|
  | `totals_disagree` | The thickness totals differ by more than 4 N ε H (see below) |
  | `bad_thickness` | A thickness is negative, a NaN or over 1e300, or the column has no air |
  | `bad_value` | A value in a layer with air is a NaN, or its magnitude is over 1e300 |

- **A bad layout** fails the whole call and changes nothing. air.h lists the cases.
- **Threads** may call at once on different columns, since the library keeps no state and starts no
  threads. The answers have the same bits however the columns are shared out.
- **The process aborts** if memory runs out, or if a thickness array lies within the span of the
  values. Make the call inside `air_TRY` to get a status instead. A call allocates working copies of
  up to 16 columns.

## The rounding bound
Let N be the number of old layers plus new layers, ε be 2⁻⁵², and H be the column's total thickness.
A quantity's total is the sum of thickness × value, and V is its largest magnitude in the column.

    |new total − old total| ≤ 16 N ε H V

If the quantity doesn't change sign, the bound also holds with |old total| ÷ (the thickest new layer)
for V. So a tracer that's all in one thin layer is conserved relative to its own mass. Underflow can
add 1e-300 H (1 + the largest magnitude).

The bound allows for thickness totals that differ by the whole tolerance, and the thickest new layer
takes up that difference. On random columns of 72 layers, the worst change seen was under 1e-15 of
the sum of thickness × |value|.

## What's proved
These hold for every call, in floating point as it's really done:
- No new value is a NaN, or outside the range that its quantity had in the column's layers with air.
  That holds because each rounded average is finally limited to that range.
- A column with identical layerings keeps its bits.
- A column is listed exactly when the table above says so, once, in order and with that reason. It
  keeps its bits.
- Nothing in the array changes but the columns' new layers, and a call that fails changes nothing.
- A call ends, with no index out of bounds and no integer overflow. That trusts the sizes that C gives.

## What's only tested
- The rounding bound. It comes from an analysis by hand, and is tested with exact sums on generated
  columns, whose layers differ in thickness by up to 40 orders of magnitude.
- That the answers are the method's. They're compared with a plain textbook version, and with exact
  answers for smooth profiles.
- That ordinary layouts are accepted, and that neither the layout nor the other columns and
  quantities affect an answer.
- From C: threads, the caller's rounding mode and traps, NaN payloads, and a million layers. Threads
  whose columns are interleaved in one array are tested too, though that's more than air.h's general
  rule against changing what a call has borrowed allows.

## Speed
[hosts/c/bench.c](hosts/c/bench.c) remaps a one-degree globe of 64,800 columns, 72 layers and 40
quantities in 0.5 to 0.7 s on one core of an AMD EPYC, depending on the layout. That's about 3 ns a
value. Quantities share their column's geometry and go eight at a time, so pass them together: one
quantity alone takes 0.14 s.
