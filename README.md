# air

A library for a climate model in C. It moves heat, moisture and tracers from one vertical layering
to another, in place, conserving each column's totals and making no new extremes.

It fits a parabola in each layer (the piecewise parabolic method, for uneven layers), flattens it
where it would overshoot, and averages it over the new layers. That's third-order accurate where a
quantity is smooth, except at its peaks and in the top and bottom layers, which are flat.

## Try it

    stet release air.stet --lib c -o out
    cc -O2 -iquote out hosts/c/model.c out/air_rt.c out/libair.a -pthread -lm -o out/model
    out/model

[hosts/c/model.c](hosts/c/model.c) is a toy model to start from, with a family of tracers. The simplest
call is this:

```c
#include <fenv.h>
#include <stdio.h>
#include "air.h"

int main(void) {
  double drifted[] = {100, 300}, standard[] = {200, 200};  // Thicknesses, in pascals.
  double state[2][2] = {{280, 240}, {8, 4}};               // Heat and moisture, by layer.

  air_Layering before = {.thickness = {drifted, 2}, .layers = 2, .layer_stride = 1};
  air_Layering after = {.thickness = {standard, 2}, .layers = 2, .layer_stride = 1};
  air_Layout layout = {.columns = 1, .quantities = 2, .quantity_stride = 2, .layer_stride = 1};
  fenv_t saved;  // A call can wipe the floating-point flags, so save them and put them back.
  fegetenv(&saved);
  air_RefusalListOrBadLayout result =
      air_remap(&before, &after, (air_MutableF64Slice){&state[0][0], 4}, &layout);
  fesetenv(&saved);
  if (result.kind == air_RefusalListOrBadLayout_failed) return 1;

  for (size_t i = 0; i < result.ok.size; i++) printf("refused %d\n", (int)result.ok.data[i].column);
  air_drop_RefusalList(&result.ok);
  printf("%g %g\n", state[0][0], state[1][0]);  // 260 6
  return 0;
}
```

## The call
- **Values** are amounts per unit of thickness, such as temperatures or mixing ratios. Each is at
  `column * column_stride + quantity * quantity_stride + layer * layer_stride`, counted in doubles.
  The axes may be in any order, with padding. All of a column's quantities go in one call, even if
  they're [in separate arrays](#quantities-in-separate-arrays).
- **The layerings** have their own strides, and may have different numbers of layers, up to a
  million. The values need room for the longer one.
- **A layer may have no air.** The value in such an old layer is ignored, and such a new layer gets
  the profile's value at its depth.
- **A column at rest** is left as it is, though its two layerings differ by rounding (see below).
- **A finite fill value,** such as 9.97e36, in a layer with air is data, and mixes into its neighbors.
- **A refused column** is left untouched, and listed with its index in the call and its reason:

  | `air_Reason_…` | When |
  |-|-|
  | `totals_disagree` | The thickness totals differ, either way, by more than (4 N ε + t) H (see below) |
  | `bad_thickness` | A thickness is negative, a NaN or over 1e300, or neither layering has any air |
  | `bad_value` | A value in a layer with air is a NaN, or its magnitude is over 1e300 |

- **A bad layout, tolerance or family** fails the whole call and changes nothing. air.h lists the cases.
- **Threads** may call at once on different columns, since the library keeps no state and starts no
  threads. The answers have the same bits however the columns are shared out.
- **If the thicknesses lie in the array of values,** even just in the gaps between its strides, call
  `air_remap_grid` instead of `air_remap`, and say where they begin (see below).
- **The process aborts** if memory runs out, or if the array of values overlaps anything else that's
  passed by a pointer, such as an array of thicknesses. Make the call inside `air_TRY` to get a status
  instead, and no value will have changed.
- **A call can wipe the floating-point flags,** so save them around it ([see below](#floating-point-flags)).
- **Memory.** A call takes all that it needs at the start. That's working copies of up to 16 columns, and of
  one more if the layerings have as many layers, each with its quantities rounded up to a multiple of eight.
  It's also about 400 bytes a layer, and 16 bytes a column for the list. Free the list even if it's empty.
  Families take the room of three more columns, a byte for each quantity and a few words for each member.

## Quantities in separate arrays
A call only knows of the array that it's given. So **don't call once for each array,** or share out a column's
quantities among calls in any other way. A bad value would hold back the column in one call and not in the others,
and leave it on two layerings. So would running out of memory partway.

Copy them into one array, make one call, and copy them back. Each column is then moved in all of them or in none.

```c
#include <fenv.h>
#include <string.h>

// Each of the `count` arrays is [column][layer], with room for the longer layering. `work` has room for them all.
static air_RefusalListOrBadLayout remap_arrays(const air_Layering *before, const air_Layering *after, size_t columns,
                                               double *const arrays[], size_t count, double *work) {
  size_t layers = before->layers > after->layers ? before->layers : after->layers, size = columns * layers;
  air_Layout layout = {
    .columns = columns, .quantities = count, .column_stride = layers, .quantity_stride = size, .layer_stride = 1,
  };
  for (size_t i = 0; i < count; i++) memcpy(work + i * size, arrays[i], size * sizeof *work);

  fenv_t saved;
  fegetenv(&saved);
  air_RefusalListOrBadLayout result = air_remap(before, after, (air_MutableF64Slice){work, count * size}, &layout);
  fesetenv(&saved);

  for (size_t i = 0; i < count; i++) memcpy(arrays[i], work + i * size, size * sizeof *work);
  return result;
}
```

A column that's listed keeps its bits in every array, so keep its old thicknesses, and give the other columns their
new ones. If the call fails, none has been moved. To make do with a small `work`, pass a block of columns at a time.

## Floating-point flags
A call works in the default floating-point mode, and gives the model its own mode back. But **it can't keep
the model's exception flags.** If the model uses flush-to-zero, another rounding mode or a trap, then on
x86-64 the wrapper that Stet generates clears them, before any of the library's code runs. In the default
mode they're kept, but even a sound call may raise others, such as `FE_INVALID`.

So put `fegetenv` before each call and `fesetenv` after it, in the thread that makes it, and link with `-lm`.
The flags are then just as they were. Both go outside any `air_TRY`, since a call that stops skips the rest of that.

```c
#include <fenv.h>

static air_TryStatus try_remap(air_Heap *heap, const air_Grid *grid, air_FamilySlice families,
                               air_MutableF64Slice array, air_RefusalListOrBadLayout *result) {
  fenv_t saved;
  fegetenv(&saved);
  air_TryStatus status = air_TRY(heap, *result = air_remap_families(grid, families, array));
  fesetenv(&saved);
  return status;
}
```

## Freeing a list with its heap
`air_TRY` takes a heap, which can cap a call's memory, or NULL. **A list that was made with a heap must be freed
with that heap.** Freeing it as the first sample does aborts the process, unless the heap was NULL.

```c
air_Heap heap = {.limit = 1 << 30};
air_RefusalListOrBadLayout result;
air_TryStatus status = try_remap(&heap, &grid, families, array, &result);
if (status == air_RETURNED && result.kind == air_RefusalListOrBadLayout_ok) {
  for (size_t i = 0; i < result.ok.size; i++) report(result.ok.data[i]);  // This is the model's own function.
}
air_free_heap(&heap);  // This frees the list too, so don't call air_drop_RefusalList.
```

## A column at rest
A column is at rest if its two layerings have the same number of layers, each new thickness is within
4 ε H of the old one, either way, and no layer with no air gains any. Here ε is 2⁻⁵², and H is the
column's old total thickness. Identical layerings are the simplest case. This goes for every call, and
the tolerance plays no part.

- **Its quantities keep their bits,** in a family or not, even in layers with no air, and it isn't
  listed. It's still checked first, so a bad thickness or value gets it listed.
- **If even one layer differs by more, or an empty one gains air,** the whole column is moved.
- **What would break its total or a sum is moved all the same,** since 4 ε H can be most of a very
  thin layer. It gets the bits that it would in any other column, and the rest stay. The cases are:
  1. A quantity doesn't change sign, and its total would change by over 15/16 of
     [its bound](#the-rounding-bound), with t = 0. Say it's all in a layer of 1e-18 H, which doubles.
  2. With just such members moved, a family's sum in some layer would be outside the old sums of that
     layer and its neighbors with air, by over 15/16 of the bound on a sum. The whole family is moved.

  Neither happens unless some layer changes by over 8 N ε of its own thickness, where N counts the
  old and new layers. With 72 layers, that's 2.6e-13.

## Thicknesses among the values
`air_remap_grid` takes the model's whole array. Each layering is either `among_values`, from an index
in that array, or `apart`, in an array of its own.

```c
struct { double drifted[2], values[2]; } state[2] = {{{1, 3}, {8, 4}}, {{3, 1}, {8, 4}}};
double standard[] = {2, 2};

air_Grid grid = {
  .before = {{air_Place_among_values, .among_values = 0}, .layers = 2, .column_stride = 4, .layer_stride = 1},
  .after = {{air_Place_apart, .apart = {standard, 2}}, .layers = 2, .layer_stride = 1},
  .first_value = 2,
  .layout = {.columns = 2, .quantities = 1, .column_stride = 4, .layer_stride = 1},
};
fenv_t saved;
fegetenv(&saved);
air_RefusalListOrBadLayout result = air_remap_grid(&grid, (air_MutableF64Slice){(double *)state, 8});
fesetenv(&saved);
```

The thicknesses may lie before the values, after them or in their gaps, with their own strides, and
old and new ones may share places. They're read where they lie, and never changed. All else is as for
`air_remap`. It's a bad layout if a thickness is outside the array, or in a place that the layout gives
to a value, counting the layers of the longer layering.

## A tolerance for the thickness totals
If the thicknesses are less exact than sums of doubles, call `air_remap_grid` and set the grid's
`tolerance`, t, to how far a column's totals may differ, as a fraction of the old one. The thicknesses
may be apart or among the values. Leaving it out, or calling `air_remap`, gives t = 0.

- **For single precision, give t = 1e-6.** That covers thicknesses that were rounded to floats, and a
  whole atmosphere's that are differences of pressures held in floats.
- **If the surface pressure is added up in floats,** 1e-6 is too small. Give the number of layers × `FLT_EPSILON`.
- **For a shallow column** of thickness H, whose layers are differences of pressures up to p, give
  3 × `FLT_EPSILON` × p ÷ H, or 3 × `DBL_EPSILON` × p ÷ H if they were worked out in doubles.
- **It may be from 0 to 0.1 ÷ (the number of new layers).** Any other t, or a NaN, fails the call with
  `air_BadLayout_bad_tolerance`.

The thickest new layer takes up the difference, and values are never scaled to make up for it. A column
that would be moved without t gets the same bits with it.

## Families of tracers
Each quantity is flattened by itself, so shares stop adding up to 1, and a part can come to exceed its
whole. To prevent that, call `air_remap_families`, which is `air_remap_grid` with a list of families. A
family is any of the call's quantities, each with a weight, and its sum is that of weight × value.

```c
double drifted[] = {2, 2, 2}, standard[] = {3, 3};
double state[2][3] = {{30, 30, 90}, {0, 30, 90}};  // Total water and cloud water, by layer.

air_Grid grid = {
  .before = {{air_Place_apart, .apart = {drifted, 3}}, .layers = 3, .layer_stride = 1},
  .after = {{air_Place_apart, .apart = {standard, 2}}, .layers = 2, .layer_stride = 1},
  .layout = {.columns = 1, .quantities = 2, .quantity_stride = 3, .layer_stride = 1},
};
air_Member vapor[] = {{.quantity = 0, .weight = 1}, {.quantity = 1, .weight = -1}};
air_Family families[] = {{.members = {vapor, 2}}};
fenv_t saved;
fegetenv(&saved);
air_RefusalListOrBadLayout result =
    air_remap_families(&grid, (air_FamilySlice){families, 1}, (air_MutableF64Slice){state[0], 6});
fesetenv(&saved);
// Total water is now 30, 70, and cloud water 10, 70. By itself, it would be 6.25, 73.75.
```

- **The sum makes no new extremes.** In every new layer it's in the range that it had in the old layers
  with air, so a constant sum stays constant. Whatever the tolerance, that holds within

      16 (N + M) ε W

  where N and ε are as below, M is the number of members, and W adds up each one's |weight| × its
  largest magnitude in the column's layers with air. Underflow can add 1e-310 × the sum of |weight|.
  Unlike a quantity's own range this isn't exact, so a part may still exceed its whole by that much.
  At rest, it leaves out layers that have no air and had none, which may keep whatever they held.
- **It gains no wiggles.** Within an old layer, its profile runs one way between its neighbors' sums,
  within the same bound.
- **Members keep their own rules:** the bound on each total, the exact range, and no overshoot.
- **They give way only in layers where the sum would overshoot or turn back** by more than noise.
  There, at each edge, the members that slope the offending way all lose the same fraction of their
  slope, and the rest keep theirs.
- **Noise is let pass up to a limit,** since a call can't tell the rounding of earlier calls from a real
  wiggle. No member gives way at an edge where the sum's slope is off by so little that, over half of the
  layer, it would come to at most

      4 (K + M) ε W

  where K is the number of old layers with air, and W counts just that layer and its neighbors. Past that they
  give way gradually, and in full from twice the limit, so no more than the limit is ever let pass. It's under a
  quarter of the bound above. For two shares in 72 layers it's about 7e-14, and a trace that peaks at 1e-13 or
  1e-12 gets the bits that it would by itself through 10,000 round trips. But noise can outgrow the limit in a
  long run, and sooner with few layers. With a peak of 1e-9, it did after about 1,000 round trips.
- **A tiny member disturbs the others by about its own weighted size,** or by rounding. But at rest it may
  decide whether its whole family is moved, which can change the others by a lot in a very thin layer. Say
  thicknesses of 1, 1e-18, 1 become 1, 2e-18, 1, and three shares are 0.2, 0.9, 0.2, then 0.8, 0.1 − z, 0.8,
  then 0, z, 0. With z = 0 they all stay, and with z = 1e-10 the 0.9 becomes 0.55.
- **A quantity in no family, or alone in one,** gets the bits that it would with no families. An empty
  family does nothing, and families never change which columns are listed.
- **The call fails,** even with no columns, and changes nothing, if a family has one of these faults:

  | `air_BadLayout_…` | When |
  |-|-|
  | `no_such_quantity` | A member isn't one of the call's quantities, which count from 0 |
  | `quantity_named_twice` | A quantity is named twice, in one family or in two |
  | `bad_weight` | A weight is a NaN, or its magnitude is outside 1e-9 to 1e9 |

**The cost in accuracy** is that where one member is flattened, as at its peak, others may have to be
too. Three smooth shares in 72 layers, moved by a quarter of a layer and back 100 times, end up at most
0.0043 from where they began, on average over the layers. By themselves that's 0.003, with a sum that's
0.03 off, and with flat layers it would be 0.077. For the cost in time, see [Speed](#speed).

## The rounding bound
Let N be the number of old layers plus new layers, ε be 2⁻⁵², H be the column's old total thickness,
and t be the tolerance. A quantity's total is the sum of thickness × value, and V is its largest
magnitude in the column.

    |new total − old total| ≤ (16 N ε + 2 t) H V

If the quantity doesn't change sign, the bound also holds with |old total| ÷ (the thickest new layer)
for V. So a tracer that's all in one thin layer is conserved relative to its own mass. Underflow can
add 1e-300 H (1 + the largest magnitude).

The bound allows for thickness totals that differ by all that's allowed. On random columns of 72 layers
with no tolerance, the worst change seen was under 1e-15 of the sum of thickness × |value|.

## What's proved
**Proved as the library runs:** no layer with air gets a value outside its quantity's range, identical
layerings keep their bits, and just the faulty columns are listed and left untouched.

**Proved only as if nothing were rounded:** totals are conserved, and a family's sum stays in range. So
the rounding bounds on those two are only tested.

[method/](method/column.stet) links the two. It says how to move one quantity or one family in one column,
in any arithmetic. The library is proved to give the bits that this method gives in doubles.

### Of every call, in floating point as it's really done
The claims are on the three calls in [air.stet](air.stet), and the laws that follow are in
[proved.stet](proved.stet). They hold for any tolerance, wherever the thicknesses lie, and in families
too unless they say otherwise. Whether a column is at rest, or its totals disagree, is worked out in
doubles, with sums from the first layer on. So just at a limit, exact arithmetic might decide otherwise.
- In a column that isn't at rest or listed, each new value has the bits that the method gives.
- Identical layerings keep their bits. So does any column at rest in which no layer changes by over
  8 N ε of its own thickness.
- In any other column at rest that isn't listed, each quantity either keeps its bits or gets the
  method's. The checks in [method/rest.stet](method/rest.stet) decide which. That they pick out just the
  [two cases above](#a-column-at-rest) is only tested.
- An answer depends on nothing but its column's thicknesses and that quantity's values in it, or
  for a member, its family's values, weights and order. Two calls that agree on those give the same
  bits, in any layouts and whatever their other families, unless one refuses the column.
- In a new layer with air, they give the same bits even if their old layers with no air held different
  values, at rest or not.
- A call with families lists the same columns as one without, for the same reasons. A quantity that's
  in no family, or alone in one, gets the same bits.
- A call with no families that succeeds lists the same columns, and gives the same bits, as one with
  its thicknesses copied out.
- With no families, a column that's accepted with no tolerance is accepted with any that's allowed, and gets
  the same bits.
- In a column that isn't listed, no new value is a NaN, or outside the range that its quantity had in
  the layers with air. That holds because each rounded average is finally limited to that range, and
  a layer with air only keeps its value if it had air before. The exception is a layer at rest that has no
  air and had none, which may keep what it held.
- From its mean to either edge, a parabola changes toward that neighbor's mean, by no more than the
  difference of the two means. Neither change is over twice the other, which keeps it from turning back.
- A column is listed exactly when [the table of reasons](#the-call) says so, once, in order and with that
  reason. It keeps its bits.
- A call fails exactly when its layout, tolerance or families have one of the faults that air.h
  lists, and it names one that they have. An ordinary three-dimensional array of values, with the
  thicknesses apart, is a sound layout, with its axes in any order and any padding.
- Nothing in the array changes but the columns' new layers, so no thickness does. A call that fails
  changes nothing.
- A call ends, with no index out of bounds and no integer overflow. That trusts the sizes that C gives,
  and it can still abort if memory runs out or its arguments overlap.

### Of the same method, if nothing were rounded
These laws, in proved.stet, are about moving a column, and not about what's left as it is at rest. They
assume that the two thickness totals are exactly equal, so they don't cover a column that needs a
tolerance, or whose totals differ by rounding. The values may be any fractions. The thicknesses and
weights are whole numbers, as any doubles are in a small enough unit.
- Each quantity's total stays exactly the same, in a family or not, though old or new layers may have
  no air.
- The pieces that a column is cut into use up each old layer, with no gap or overlap, and fill each
  new one.
- A parabola keeps its layer's mean.
- The profile doesn't overshoot: no part of a parabola is outside the range of its own layer's mean
  and its neighbors'. So the final limiting changes nothing, and is only there to undo rounding.
- A member's profile doesn't overshoot either.
- A family's sum in every new layer, with air or without, is in the range that it had in the old layers
  with air.
- Within an old layer, the sum's profile runs one way, in the range of that layer's sum and its
  neighbors'.
- In a layer where the members' own parabolas already add up to such a profile, none of them changes.

## What's only tested
- The rounding bound, and so conservation in doubles or with a tolerance. It comes from an analysis by
  hand. It's tested with exact sums on generated columns, with layers of any size that's allowed, and
  with thickness totals that differ by all that's allowed, up to the largest tolerance.
- The bound on a family's sum, and so its range in doubles or with a tolerance. It's tested with exact
  sums, on generated families with values and weights of any size that's allowed.
- That what stays in a column at rest keeps both of those bounds, and that a quantity is only moved
  there if it would come near breaking a rule. Both are tested with exact sums. That the limit in
  doubles is 4 ε H is tested just at it and just past it.
- How far members give way when they have to, that a tiny one disturbs the others by about its own
  size in a column that isn't at rest, and that noise in a constant sum, drawn up to an eighth of the
  limit, flattens nothing. Families are compared with the plain version too.
- That the rounded test of the totals is close to the exact one, even where thicknesses are subnormal.
- That the method is the textbook's, and is accurate. The laws would still hold if every layer were
  flat, or if a new layer took its air from the wrong depth. The answers are compared with a plain
  version that works out depths and edge values exactly, on columns of up to 140 layers, some very
  thin or empty, and with exact answers for smooth profiles.
- That layers which run from the ground up get the same answers, within rounding. That's tested with no
  tolerance. With one, they can differ if new layers tie for the thickest.
- That 4 N ε is wide enough for the rounding in sums of thicknesses, and that the tolerances which are
  advised above are wide enough.
- That a call which runs out of memory has changed nothing. Each allocation is made to fail in turn.
- Each sample above, just as it's written here. On x86-64 with glibc, each keeps every floating-point flag,
  in each rounding mode, with and without flush-to-zero and traps. The one for separate arrays is tried with
  faults anywhere, and with memory that runs out.
- From C, where no proof reaches: the wrapper, threads, the caller's rounding mode and traps, NaN
  payloads, a thousand quantities or members and a million layers. Threads whose columns are
  interleaved in one array are tested too, with the thicknesses apart or among them, though that's more
  than air.h's general rule against changing what a call has borrowed allows.

That no separate array of thicknesses, families or members overlaps the array of values is checked at
run time, by the wrapper. So is a place's `kind`, and the process aborts if it's neither of the two.

## Speed
[hosts/c/bench.c](hosts/c/bench.c) remaps a one-degree globe of 64,800 columns, 72 layers and 40
quantities in 0.5 to 0.7 s on one core of an AMD EPYC, depending on the layout. That's about 3 ns a
value. Quantities share their column's geometry and go eight at a time, so pass them together: one
quantity alone takes 0.14 s. With both layerings among the values, which are checked to be clear of
them, that globe took about 0.04 s longer on an Intel Xeon.

Families cost more. On an Intel Xeon where that globe took 0.6 to 0.9 s, it took 0.9 to 1.3 s with one
family of three, and 1.6 to 2.2 s with all 40 quantities in families of two or four. So a member costs
about three times what it would by itself. A call that names no families pays nothing for them.

A column at rest takes a quarter to a half of the time of one that's moved. But if some layer changes by
over 8 N ε of its own thickness, it's moved first, and then what can stay is put back. That takes at most about
twice as long as moving it, in any order of the axes. On an Intel Xeon, [slow/resting.sh](slow/resting.sh) measured
about 1.2 times with no families, and up to 1.6 with them.

Subnormal values, under about 2e-308, took over ten times as long on an Intel Xeon. A call ignores the
model's flush-to-zero mode, so set tracers that have faded that far to zero.
