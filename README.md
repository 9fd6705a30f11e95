# air

This is a library for a climate model in C. A model's layers of air drift up and down, and have to be put back on
standard levels. Given each column's old and new layer thicknesses, the library moves heat, moisture and tracers onto
the new layers, in place. It conserves each column's totals, and makes no new highs or lows.

It fits a parabola in each layer (the piecewise parabolic method), flattens it where it would overshoot, and averages
it over the new layers. That's third-order accurate where a quantity is smooth, except at its peaks and in the top and
bottom layers, which are flat.

## Try it
This program moves the heat and moisture of one column. Save it in this folder as first.c.

```c
#include <fenv.h>
#include <stdio.h>
#include "air.h"

int main(void) {
  double drifted[] = {100, 300}, standard[] = {200, 200};  // Thicknesses, in pascals.
  double state[2][2] = {{280, 240}, {8, 4}};               // Heat and moisture, by layer.

  air_Layering before = {.thickness = {drifted, 2}, .layers = 2, .layer_stride = 1};
  air_Layering after = {.thickness = {standard, 2}, .layers = 2, .layer_stride = 1};
  air_Layout layout = {.columns = 1, .quantities = 2, .quantity_stride = 2, .layer_stride = 1};
  fenv_t saved;  // A call can wipe the floating-point flags, so save them and put them back.
  fegetenv(&saved);
  air_RefusalListOrBadLayout result =
      air_remap(&before, &after, (air_MutableF64Slice){&state[0][0], 4}, &layout);
  fesetenv(&saved);
  if (result.kind == air_RefusalListOrBadLayout_failed) return 1;

  for (size_t i = 0; i < result.ok.size; i++) printf("refused %d\n", (int)result.ok.data[i].column);
  air_drop_RefusalList(&result.ok);
  printf("%g %g\n", state[0][0], state[1][0]);  // 260 6
  return 0;
}
```

Then build the library and run the program, which prints `260 6`. The first build takes a few minutes, since it
checks the proofs.

    stet release air.stet --lib c -o out
    cc -O2 -iquote out first.c out/air_rt.c out/libair.a -pthread -lm -o out/first
    out/first

[hosts/c/model.c](hosts/c/model.c) is a toy model to start from, which is built in the same way.

## Which call to choose
Each of the three calls does all that the one above it does.

| Call | Choose it if |
|-|-|
| `air_remap` | The thicknesses are in arrays of their own, and were worked out in doubles. |
| `air_remap_grid` | They lie [among the values](#thicknesses-among-the-values), or need [a tolerance](#a-tolerance-for-the-thickness-totals), as they do in single precision. |
| `air_remap_families` | Some tracers [belong together](#families-of-tracers), such as shares that have to add up to 1. |

## How far to trust it
It's **proved** of the library as it runs that no layer with air gets a value outside its quantity's old range, that
identical layerings keep their bits, and that just the faulty columns are listed and left untouched. That totals are
conserved, and that a family's sum keeps its range, is **proved only as if nothing were rounded.** The bounds on that
rounding, the accuracy and the wrapper for C are **only tested.** The details are [near the end](#whats-proved).

## Using any of the calls
The rest of this page uses these symbols, each of which is about one column.

| Symbol | Meaning |
|-|-|
| N | The number of old layers plus the number of new layers |
| H | The total of the old thicknesses |
| ε | `DBL_EPSILON`, which is 2⁻⁵² |
| t | The call's tolerance, which is 0 unless you give one |

- **Values** are amounts per unit of thickness, such as temperatures or mixing ratios. Each is at
  `column * column_stride + quantity * quantity_stride + layer * layer_stride`, counted in doubles, so the axes may be
  in any order, with padding. A finite fill value, such as 9.97e36, is data, and mixes into its neighbors.
- **The layerings** have their own strides, and may have different numbers of layers, up to a million. The values need
  room for the longer one, and any past the last new layer don't change. The layers may run from the ground up.
- **A layer may have no air.** The value in such an old layer is ignored, and such a new layer gets the profile's
  value at its depth.
- **A refused column** is left untouched, and is listed with its index in the call and its reason. Free the list even
  if it's empty.

  | `air_Reason_…` | When |
  |-|-|
  | `bad_thickness` | A thickness is negative, a NaN or over 1e300, or neither layering has any air. |
  | `totals_disagree` | The thickness totals differ, either way, by more than (4 N ε + t) H. |
  | `bad_value` | A value in a layer with air is a NaN, or its magnitude is over 1e300. |

- **A bad layout, tolerance or family** fails the call and changes nothing. air.h lists the cases.
- **The process aborts** if memory runs out, or if the array of values overlaps anything else that's passed by a
  pointer. Make the call inside `air_TRY` to get a status instead, and no value will have changed.
- **Threads** may call at once on different columns, since the library keeps no state and starts no threads. The
  answers have the same bits however the columns are shared out.

## The rounding bound
A quantity's total is the sum of thickness × value. If V is its largest magnitude in the column, then

    |new total − old total| ≤ (16 N ε + 2 t) H V

If the quantity doesn't change sign, the bound also holds with |old total| ÷ (the thickest new layer) for V. So a tracer
that's all in one thin layer is conserved relative to its own mass. Underflow can add 1e-300 H (1 + the largest
magnitude). On random columns of 72 layers with no tolerance, the worst change seen was under 1e-15 of the sum of
thickness × |value|.

**This bound and the one on a family's sum are for one call, and rounding can add up over many.** A constant sum was
6e-13 out after 30,000 round trips.

## A column at rest
A column is at rest if its two layerings have the same number of layers, each new thickness is within 4 ε H of the old
one, and no layer with no air gains any. The tolerance plays no part. Identical layerings are the simplest case. In any
other column, every quantity is moved.

A column at rest is checked like any other, and then its quantities **stay,** which means that they keep their bits,
even in layers with no air. But 4 ε H can be most of a very thin layer, so in two cases a quantity is moved after all,
and gets the bits that it would in any other column.

1. It doesn't change sign, and staying would change its total by over 15/16 of its bound, with t = 0. That can happen
   on ordinary levels, to a tracer that's all in a thin top layer.
2. It's in a family whose sum, with only such members moved, would in some layer be outside the old sums of that layer
   and its neighbors with air, by over 15/16 of the bound on a sum. Then all of the members are moved.

Neither happens in a **still** column, which is one at rest in which no layer changes by over 8 N ε of its own
thickness. With 72 layers, that's 2.6e-13. Any other column at rest is **nearly still.**

## Quantities in separate arrays
**All of a column's quantities have to go in one call.** Otherwise a bad value, or running out of memory, could hold
the column back in one call and not in the others, and leave it on two layerings. So if they're in separate arrays, copy
them into one, make one call, and copy them back.

```c
#include <fenv.h>
#include <string.h>

// Each of the `count` arrays is [column][layer], with room for the longer layering. `work` has room for them all.
static air_RefusalListOrBadLayout remap_arrays(const air_Layering *before, const air_Layering *after, size_t columns,
                                               double *const arrays[], size_t count, double *work) {
  size_t layers = before->layers > after->layers ? before->layers : after->layers, size = columns * layers;
  air_Layout layout = {
    .columns = columns, .quantities = count, .column_stride = layers, .quantity_stride = size, .layer_stride = 1,
  };
  for (size_t i = 0; i < count; i++) memcpy(work + i * size, arrays[i], size * sizeof *work);

  fenv_t saved;
  fegetenv(&saved);
  air_RefusalListOrBadLayout result = air_remap(before, after, (air_MutableF64Slice){work, count * size}, &layout);
  fesetenv(&saved);

  for (size_t i = 0; i < count; i++) memcpy(arrays[i], work + i * size, size * sizeof *work);
  return result;
}
```

A column that's listed keeps its bits in every array, so keep its old thicknesses, and give the other columns their
new ones. If the call fails, none has been moved. To make do with a small `work`, pass a block of columns at a time.

## Floating-point flags
A call works in the default floating-point mode, and gives the model its own mode back. But **it can't keep the model's
exception flags.** If the model uses flush-to-zero, another rounding mode or a trap, then on x86-64 the wrapper that
Stet generates clears them. In the default mode they're kept, but even a sound call may raise others.

So put `fegetenv` before each call and `fesetenv` after it, in the thread that makes it, and link with `-lm`. Both go
outside any `air_TRY`, since a call that stops skips the rest of that.

```c
#include <fenv.h>

static air_TryStatus try_remap(air_Heap *heap, const air_Grid *grid, air_FamilySlice families,
                               air_MutableF64Slice array, air_RefusalListOrBadLayout *result) {
  fenv_t saved;
  fegetenv(&saved);
  air_TryStatus status = air_TRY(heap, *result = air_remap_families(grid, families, array));
  fesetenv(&saved);
  return status;
}
```

## Freeing a list with its heap
`air_TRY` takes a heap, which can cap a call's memory, or NULL. **A list that was made with a heap must be freed with
that heap.** Freeing it as the first sample does aborts the process, unless the heap was NULL.

```c
air_Heap heap = {.limit = 1 << 30};
air_RefusalListOrBadLayout result;
air_TryStatus status = try_remap(&heap, &grid, families, array, &result);
if (status == air_RETURNED && result.kind == air_RefusalListOrBadLayout_ok) {
  for (size_t i = 0; i < result.ok.size; i++) report(result.ok.data[i]);  // This is the model's own function.
}
air_free_heap(&heap);  // This frees the list too, so don't call air_drop_RefusalList.
```

## Thicknesses among the values
If the thicknesses lie in the array of values, even just in the gaps between its strides, `air_remap` aborts. Give
`air_remap_grid` the model's array instead, and say that each layering is either `among_values`, from an index in that
array, or `apart`, in an array of its own.

```c
struct { double drifted[2], values[2]; } state[2] = {{{1, 3}, {8, 4}}, {{3, 1}, {8, 4}}};
double standard[] = {2, 2};

air_Grid grid = {
  .before = {{air_Place_among_values, .among_values = 0}, .layers = 2, .column_stride = 4, .layer_stride = 1},
  .after = {{air_Place_apart, .apart = {standard, 2}}, .layers = 2, .layer_stride = 1},
  .first_value = 2,
  .layout = {.columns = 2, .quantities = 1, .column_stride = 4, .layer_stride = 1},
};
fenv_t saved;
fegetenv(&saved);
air_RefusalListOrBadLayout result = air_remap_grid(&grid, (air_MutableF64Slice){(double *)state, 8});
fesetenv(&saved);
```

The thicknesses may lie before the values, after them or in their gaps, and old and new ones may share places. They're
never changed. It's a bad layout if a thickness is outside the array, or in a place that the layout gives to a value,
counting the layers of the longer layering.

## A tolerance for the thickness totals
If the thicknesses are less exact than sums of doubles, set the grid's `tolerance`, t, to how far a column's totals may
differ, as a fraction of the old one. It may be from 0 to 0.1 ÷ (the number of new layers), and any other fails the call.

- **For single precision, give 1e-6.** That covers thicknesses that were rounded to floats, and a whole atmosphere's
  that are differences of pressures held in floats.
- **If the surface pressure is added up in floats, 1e-6 is too small.** It listed 396 of 1,000 such columns of 137 even
  layers. Give the number of layers × `FLT_EPSILON`, which listed none, and is allowed for up to 915 layers.
- **For a shallow column,** whose layers are differences of pressures up to p, give 3 × `FLT_EPSILON` × p ÷ H, or
  3 ε p ÷ H if they were worked out in doubles.

A column that would be moved without t gets the same bits with it. The thickest new layer takes up the difference, and
values are never scaled to make up for it. **If new layers tie for the thickest, the first takes it up.** So with a
tolerance a column can get other answers upside down, though both are within the bound.

## Families of tracers
Each quantity is flattened by itself, so shares stop adding up to 1, and a part can come to exceed its whole. To prevent
that, give `air_remap_families` a list of families. A family is any of the call's quantities, each with a weight, and
its sum is that of weight × value. Below, M is the number of its members, and W adds up each one's |weight| × its
largest magnitude in the column's layers with air.

```c
double drifted[] = {2, 2, 2}, standard[] = {3, 3};
double state[2][3] = {{30, 30, 90}, {0, 30, 90}};  // Total water and cloud water, by layer.

air_Grid grid = {
  .before = {{air_Place_apart, .apart = {drifted, 3}}, .layers = 3, .layer_stride = 1},
  .after = {{air_Place_apart, .apart = {standard, 2}}, .layers = 2, .layer_stride = 1},
  .layout = {.columns = 1, .quantities = 2, .quantity_stride = 3, .layer_stride = 1},
};
air_Member vapor[] = {{.quantity = 0, .weight = 1}, {.quantity = 1, .weight = -1}};
air_Family families[] = {{.members = {vapor, 2}}};
fenv_t saved;
fegetenv(&saved);
air_RefusalListOrBadLayout result =
    air_remap_families(&grid, (air_FamilySlice){families, 1}, (air_MutableF64Slice){state[0], 6});
fesetenv(&saved);
// Total water is now 30, 70, and cloud water 10, 70. By itself, it would be 6.25, 73.75.
```

- **The sum makes no new extremes.** In every new layer it's in the range that it had in the old layers with air,
  within 16 (N + M) ε W, whatever the tolerance. Underflow can add 1e-310 × the sum of |weight|. So a part may still
  exceed its whole by that much. At rest, this leaves out layers that have no air and had none.
- **It gains no wiggles.** Within an old layer, it runs one way between its neighbors' sums, within the same bound.
- **Members keep their own rules,** which are the bound on each total, the exact range, and no overshoot.
- **They give way only where the sum would overshoot or turn back.** There, at each edge of the layer, the members that
  slope the offending way all lose the same fraction of their slope, and the rest keep theirs.
- **Noise is let pass up to a limit,** since a call can't tell the rounding of earlier calls from a real wiggle. No
  member gives way where the sum's slope is off by at most 4 (K + M) ε W over half of the layer. Here K is the number of
  old layers with air, and W counts just that layer and its neighbors. Past that they give way gradually, and in full
  from twice the limit. In two shares of 72 layers, a trace that peaks at 1e-13 or 1e-12 gets the bits that it would
  by itself through 10,000 round trips. But noise can outgrow the limit, and sooner with few layers. With a peak of
  1e-9, it did after about 1,000.
- **A tiny member disturbs the others by about its own weighted size,** or by rounding. But at rest it may decide
  whether its family is moved, which can change the others by a lot in a very thin layer.
- **A quantity in no family, or alone in one,** gets the bits that it would with no families. An empty family does
  nothing, and families never change which columns are listed.
- **The call fails,** even with no columns, if a member isn't one of its quantities, which count from 0, or a quantity
  is named twice, in one family or in two. It also fails if a weight is a NaN, or its magnitude is outside 1e-9 to 1e9.

Families cost some accuracy, since where one member is flattened others may have to be. Three smooth shares in 72
layers, moved by a quarter of a layer and back 100 times, end up at most 0.0043 from where they began, on average over
the layers. By themselves that's 0.003, with a sum that's 0.03 off, and with flat layers it would be 0.077.

## Speed and memory
[hosts/c/bench.c](hosts/c/bench.c) remaps a one-degree globe of 64,800 columns, 72 layers and 40 quantities in 0.5 to
0.7 s on one core of an AMD EPYC, which is about 3 ns a value. Quantities go eight at a time, so one alone takes 0.14 s.
These other times are from an Intel Xeon, where that globe took 0.6 to 0.9 s.

- Having both layerings among the values adds about 0.04 s.
- A member of a family costs about three times what it would by itself. A call with no families pays nothing for them.
- A still column takes a quarter to a half of the time of one that's moved. One that's nearly still takes at most about
  twice as long as moving it, and [slow/resting.sh](slow/resting.sh) measured 1.2 times, or up to 1.6 with families.
- Values near 1e-305 take about four times as long, and subnormal ones over ten times. A call ignores the model's
  flush-to-zero mode, so set tracers that have faded below 1e-300 to zero.

A call takes all of its memory at the start. It needs copies of up to 16 columns, and of one more if the layerings have
as many layers, each with its quantities rounded up to a multiple of eight. It also needs about 400 bytes a layer, and
16 bytes a column for the list. Families take the room of three more columns, a byte for each quantity and a few words
for each member.

## What's proved
[method/](method/column.stet) says how to move one quantity or one family in one column, in any arithmetic. The library
is proved to give the bits that this method gives in doubles, and the method's laws are proved in exact fractions. The
claims are on the three calls in [air.stet](air.stet), and the laws are in [proved.stet](proved.stet).

### Of every call, in floating point as it's really done
These hold for any tolerance, wherever the thicknesses lie, and in families too unless they say otherwise. Whether a
column is at rest, or its totals disagree, is worked out in doubles, with sums from the first layer on. So just at a
limit, exact arithmetic might decide otherwise.
- In a column that isn't at rest or listed, each new value has the bits that the method gives.
- A still column keeps its bits, and identical layerings are still.
- In a column that's nearly still and isn't listed, each quantity either stays or gets the method's bits. The checks in
  [method/rest.stet](method/rest.stet) decide which. That they pick out just the two cases above is only tested.
- In a column that isn't listed, no new value is a NaN, or outside the range that its quantity had in the layers with
  air. That holds because each rounded average is finally limited to that range. The exception is a layer at rest that
  has no air and had none, which may keep what it held.
- An answer depends on nothing but its column's thicknesses and that quantity's values in it, or for a member, its
  family's values, weights and order. Two calls that agree on those give the same bits, unless one refuses the column.
  In a new layer with air, they do so even if their old layers with no air held different values.
- A call with families lists the same columns as one without, for the same reasons. A quantity that's in no family, or
  alone in one, gets the same bits.
- A call with no families that succeeds lists the same columns, and gives the same bits, as one with its thicknesses
  copied out.
- With no families, a column that's accepted with no tolerance is accepted with any that's allowed, and gets the same bits.
- From its mean to either edge, a parabola changes toward that neighbor's mean, by no more than the difference of the
  two means. Neither change is over twice the other, which keeps it from turning back.
- A column is listed exactly when [the table of reasons](#using-any-of-the-calls) says so, once, in order and with that
  reason. It keeps its bits.
- A call fails exactly when its layout, tolerance or families have one of the faults that air.h lists, and it names one
  that they have. An ordinary three-dimensional array of values, with the thicknesses apart, is a sound layout.
- Nothing in the array changes but the columns' new layers, so no thickness does. A call that fails changes nothing.
- A call ends, with no index out of bounds and no integer overflow. That trusts the sizes that C gives, and it can still
  abort if memory runs out or its arguments overlap.

### Of the same method, if nothing were rounded
These laws are about moving a column, and not about what stays at rest. They assume that the two thickness totals are
exactly equal, so they don't cover a column that needs a tolerance, or whose totals differ by rounding. The values may
be any fractions. The thicknesses and weights are whole numbers, as any doubles are in a small enough unit.
- Each quantity's total stays exactly the same, in a family or not, though old or new layers may have no air.
- The pieces that a column is cut into use up each old layer, with no gap or overlap, and fill each new one.
- A parabola keeps its layer's mean, and no part of it is outside the range of that mean and its neighbors'. So the
  final limiting only undoes rounding. A member's profile doesn't overshoot either.
- A family's sum in every new layer, with air or without, is in the range that it had in the old layers with air.
- Within an old layer, the sum's profile runs one way, in the range of that layer's sum and its neighbors'. If the
  members' own parabolas already add up to such a profile, none of them changes.

## What's only tested
- The bounds on a total and on a family's sum are only tested, and so are conservation and a sum's range in doubles or
  with a tolerance. The bounds come from an analysis by hand. They're tested with exact sums on generated columns, with
  layers, values and weights of any size that's allowed, and totals that differ by up to the largest tolerance.
- Exact sums also test that what stays at rest keeps both bounds, and that a quantity is only moved there if it would
  come near breaking a rule. The limit of 4 ε H is tested just at it and just past it.
- Tests cover how far members give way, that a tiny one hardly disturbs the others in a column that isn't at rest, and
  that noise in a constant sum, drawn up to an eighth of the limit, flattens nothing.
- The laws would still hold if every layer were flat, or if a new layer took its air from the wrong depth. So only tests
  show that the method is the textbook's, and is accurate. They compare it with a plain version, in families too, and
  with exact answers for smooth profiles. They also turn columns with no tolerance upside down, and get the same
  answers within rounding.
- Tests show that 4 N ε and the advised tolerances are wide enough, and that the rounded check of the totals is close to
  the exact one, even where thicknesses are subnormal.
- Each allocation is made to fail in turn, to test that a call which runs out of memory has changed nothing.
- Each sample above is run just as it's written. On x86-64 with glibc, each keeps every floating-point flag, in each
  rounding mode, with and without flush-to-zero and traps.
- No proof reaches C, so tests from C cover the wrapper, threads, the caller's rounding mode and traps, NaN payloads, a
  thousand quantities or members and a million layers. They include threads whose columns are interleaved in one array,
  though that's more than air.h's general rule against changing what a call has borrowed allows.

The wrapper checks on every call that no separate array overlaps the array of values, and that a place's `kind` is one
of the two. It aborts the process otherwise.
