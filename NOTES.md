# Notes

## Open questions
None.

## What must always hold
README.md gives the bounds and the limits that these speak of.

1. A column's total of each quantity stays the same, within its bound, whatever the tolerance, in a
   family or not. So no amount passes from one member to another.
2. No value leaves the range that its quantity had in its column. Nor does a family's sum, within its
   bound, and within an old layer the sum's profile keeps to the range of that layer's sum and its
   neighbors'.
3. Identical layerings give back identical bits, and so does a column at rest, however often it's
   remapped. But rules 1 and 2 come first, so a quantity whose old values would break one is moved as in
   any other column. In a column that isn't at rest, every quantity is moved.
4. A column whose thickness totals differ by more than rounding and the tolerance allow is left untouched
   and is listed. A sound column is never listed, and families have no say in which are, or why.
5. A quantity's answer depends on nothing but its column's thicknesses, and on its own values there or
   its family's. So layouts, places of thicknesses, ways of splitting up the columns and other families,
   in any order, change no bit, and a family of one is as good as none. A tolerance, or a bad value in
   another quantity, only decides whether the column is refused. What an old layer with no air held
   reaches no layer with air, at rest or not.
6. Members give way only as the sum needs, and noise in it flattens nothing, up to its limit. A tiny member
   disturbs the others by about its own size, though at rest it may decide whether its family is moved.
7. Nothing in the model's memory changes but the columns' new layers. A call that fails or runs out of
   memory has changed nothing, so it's safe to make it again.
8. No count, stride or number crashes the model, unless memory runs out. Wherever a grid's thicknesses
   lie, it has a call that doesn't abort.
9. A model that follows README.md loses no floating-point flag, in any mode, and never has a column on
   two layerings.
10. The C types gain no fields, and new failures go at the end of `BadLayout`, so that callers go on
    compiling. A call that names no families spends no time on them.

## Other rules
- A column with several faults is listed once. A bad thickness comes first, then totals that
  disagree, and then a bad value.
- A call with several faults names a fault of its grid before any of its families'.
- A negative starting index is a bad layout even in a call with no columns, as a negative stride is.
  An index beyond the array only matters if the call uses something there.
- The tolerance is checked even in a call with no columns. A tolerance of −0 is 0.
- A family of one is checked like any other, so its weight has to be allowed though it's never used.
- Neither end of a column is special, except in a tie. If new layers tie for the thickest, the first takes
  up the difference in the totals. A new layer with no air that lies just on a jump in the profile gets the
  value from one side of it.
